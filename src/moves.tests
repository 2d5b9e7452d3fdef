import ./helpers { dropped, pearl_at, played, warning }
import ./records { Listed, Special }

const opener = played(1, :a, 10, :last_boat)

// Why Pearl, who danced to crew A's opener at door 10, moves in the second round.
fn reason_after_opener(plays: [Play]) -> Reason? {
  move_of(pearl_at(10).after([opener]), plays)?.reason
}

test "a dancer who stays put, or keeps wandering, makes no move" {
  expect reason_after_opener([played(2, :a, 10, :slip_away)]) is none
  expect move_of(pearl_at(10), []) is none
}

test "a wanderer is drawn in by a style, a riddim or just a good tune" {
  (record, reason) = each(
    (Listed.rent_day, Reason.loves_style(:listed(:rent_day))),
    (Listed.leaky_heart, Reason.loves_riddim(:listed(:leaky_heart))),
    (Listed.last_boat, Reason.good_tune(:listed(:last_boat))),
  )
  expect move_of(pearl_at(10), [played(1, :c, 10, record)])
    == Move { name: "Pearl", from: none, to: :c, reason }
}

test "a dancer switches crews for the weightiest reason" {
  (own, rival, reason) = each(
    (Listed.slip_away, Listed.deep_crossing, Reason.answered(opener)),
    (Listed.last_boat, Listed.bitter_season, Reason.heard_before(:listed(:last_boat))),
    (Listed.quick_foot, Listed.bitter_season, Reason.loves_style(:listed(:bitter_season))),
    (Listed.fowl_coop, Listed.slip_away, Reason.dislikes_style(:listed(:fowl_coop))),
    (Listed.moth_echo, Listed.slip_away, Reason.stronger(:listed(:slip_away), :listed(:moth_echo))),
  )
  expect reason_after_opener([played(2, :a, 10, own), played(2, :b, 12, rival)]) == reason
}

test "a dancer walks off from silence, a repeat or a style that they dislike" {
  expect reason_after_opener([]) == :lost_the_sound
  expect reason_after_opener([played(2, :a, 30, :slip_away)]) == :lost_the_sound
  expect reason_after_opener([played(2, :a, 10, :last_boat)]) == :heard_before(:listed(:last_boat))
  expect reason_after_opener([played(2, :a, 10, :tamarind_jump)])
    == :dislikes_style(:listed(:tamarind_jump))
}

test "a dancer who can't hear their crew, and goes to an answer, went for the answer" {
  own: List<Play> = each([], [played(2, :a, 30, :slip_away)])
  expect reason_after_opener(own + [played(2, :b, 12, :wave_to_me)]) == :answered(opener)
  expect reason_after_opener(own + [played(2, :b, 12, :rent_day)]) == :lost_the_sound
}

test "a call-out is the reason unless it's also an answer, whatever their own crew does" {
  own: List<Play> = each([], [played(2, :a, 10, :last_boat)], [played(2, :a, 10, :slip_away)])
  call_out = dropped(2, 12, Special { ..warning, riddim: :zinc, style: :roots })
  expect reason_after_opener(own + [call_out]) == :called_out(:a)
  expect reason_after_opener(own + [dropped(2, 12, warning)]) == :answered(opener)
}

test "a call-out that's an answer is reported as one, even if their own crew answers too" {
  original = played(1, :c, 14, :bilge_water)
  pearl = pearl_at(10).after([played(1, :a, 10, :slip_away), original])
  expect move_of(pearl, [played(2, :a, 10, :last_boat), dropped(2, 12, warning)])?.reason
    == :answered(original)
}

test "a special that names another crew draws a dancer like any record" {
  special = dropped(2, 12, Special { ..warning, riddim: :almond, rival: :c })
  expect reason_after_opener([played(2, :a, 10, :moth_echo), special])
    == :stronger(special.record, :listed(:moth_echo))
}

test "a dancer tires of one crew in the end" {
  var pearl = pearl_at(10)
  for round, record in [Listed.last_boat, :slip_away, :switch_dem, :hard_shell] {
    pearl = pearl.after([played(round + 1, :a, 10, record)])
  }

  expect move_of(pearl, [played(5, :a, 10, :too_bright)])?.reason == :restless
  expect move_of(pearl, [played(5, :a, 10, :moth_echo)])?.reason == :too_weak(:listed(:moth_echo))
}
