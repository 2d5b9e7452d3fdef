import ./helpers { pearl_at }

test "six crews fit on the street, each with its own name and crate" {
  var night = Night.new([])
  for number in 0..6 { _ = night.join("Crew{number}") }
  expect night.crews.map((_, own) => Int(own.stack.door)) == [18, 10, 26, 2, 34, 14]
  expect Set.of(night.crews.map((_, own) => own.crate)).size == 6
  expect night.join("CREW1") fails :name_taken
  expect night.join("Seventh") fails :street_full

  night.withdraw(:c)
  expect night.join("Seventh") == :c
}

test "stacks keep their distance, wherever the earlier crews stand" (doors: [Door; 6]) {
  var night = Night.new([])
  for number, door in doors {
    letter = night.join("Crew{number}")
    night.obey(letter, :stack(door)) catch :too_close(_) {}
  }

  placed = night.crews.map((_, own) => Int(own.stack.door)).sorted()
  for at in 1..6 { expect placed[at] - placed[at - 1] >= 3 }
}

test "an answer wins the dancers who heard the original, and their dollars" {
  var night = Night.new([pearl_at(18), pearl_at(19), pearl_at(36)])
  (first, second) = (night.join("Lion"), night.join("Thunder"))
  night.obey(first, :queue([:listed(:last_boat), :listed(:slip_away)]))
  night.play_round()
  expect night.crowd_of(first) == 2 and night.crowd_of(none) == 1

  night.obey(second, :aim(:east))
  night.obey(second, :next(:listed(:wave_to_me)))
  night.play_round()
  expect night.crowd_of(second) == 2
  expect night.reports[1].moves.map(move => move.reason)
    == List.filled(2, moves.Reason.answered(night.reports[0].plays[0]))
  expect night.crews[first].takings == 2 and night.crews[second].takings == 2
}

test "the last four rounds count double, and dawn comes after the sixteenth" {
  var night = Night.new([pearl_at(18)])
  letter = night.join("Lion")
  night.obey(letter, :crate(:heavy))
  for _ in 0..11 { night.play_round() }
  night.obey(letter, :stack(night.dancers[0].door))
  night.obey(letter, :queue([:listed(:rent_day), :listed(:deep_crossing)]))
  for _ in 11..16 { night.play_round() }
  expect night.crews[letter].takings == 2 and night.crews[letter].points == 3
  expect night.next_round() is none
}

// After `rounds`, Lion, Thunder and then Echo each have that many dollars, and as many points. Only
// those that `takings` has a number for are on the street.
fn night_with_takings(takings: [Int], rounds: Round = 1) -> Night {
  (names, doors) = (["Lion", "Thunder", "Echo"], [18, 10, 26])
  var dancers = List<Dancer>()
  for at, dollars in takings { dancers.grow_by(dollars, pearl_at(doors[at])) }

  var night = Night.new(dancers)
  for name in names[..takings.size] {
    letter = night.join("{name}")
    night.obey(letter, :crate(:heavy))
    night.obey(letter, :next(:listed(:rent_day)))
  }

  for _ in 0..rounds { night.play_round() }
  night
}

test "an exclusive is sold once, and only its buyer can play it" {
  var night = night_with_takings([40, 40])
  expect night.obey(:a, :next(:listed(:oil_run_out))) fails :not_yours(:oil_run_out)
  night.obey(:a, :buy(:oil_run_out))
  expect night.crews[:a].cash == 0 and night.crews[:a].points == 40
  expect night.obey(:a, :buy(:oil_run_out)) fails :sold(:oil_run_out, "Lion")
  expect night.obey(:b, :buy(:oil_run_out)) fails :sold(:oil_run_out, "Lion")
  expect night.obey(:b, :next(:listed(:oil_run_out))) fails :not_yours(:oil_run_out)

  night.obey(:a, :next(:listed(:oil_run_out)))
  night.play_round()
  expect night.reports[1].plays.map(play => play.record) == [:listed(:oil_run_out)]
}

test "the studio gives no credit, and sells only exclusives" {
  var night = night_with_takings([40, 40])
  expect night.obey(:a, :buy(:overboard)) fails :too_dear(:overboard)
  expect night.obey(:a, :buy(:last_boat)) fails :not_for_sale(:last_boat)
  expect night.crews[:a].cash == 40
}

test "a crew cuts three specials after round 14 and no more, and after round 15 it's too late" {
  var night = night_with_takings([200, 200, 201], rounds: 14)
  for cash in [180, 140, 80] {
    night.obey(:a, :cut(:ferry, :dub, "Echo"))
    expect night.crews[:a].cash == cash and night.crews[:a].points == 200
  }

  specials = night.crews[:a].records()[12..].map(record => record.selection())
  expect specials.map(special => special.number()) == [49, 50, 51]
  expect night.obey(:a, :cut(:ferry, :dub, "Echo")) fails :no_cuts_left
  expect night.obey(:a, :queue(specials)) fails :being_pressed(:first)

  night.play_round()
  night.obey(:a, :queue(specials))
  expect night.crews[:a].queued() == specials
  expect night.obey(:b, :cut(:ferry, :dub, "Echo")) fails :too_late_to_cut
  expect night.crews[:b].cash == 200
}

test "a special names another crew with more points, and the studio gives no credit for one" {
  var night = night_with_takings([20, 20, 21]), poorer = night_with_takings([19, 19, 20])
  expect night.obey(:a, :cut(:ferry, :dub, "Nobody")) fails :no_such_crew
  expect night.obey(:a, :cut(:ferry, :dub, "Lion")) fails :own_crew
  expect night.obey(:a, :cut(:ferry, :dub, "Thunder")) fails :not_ahead("Thunder")
  expect night.obey(:c, :cut(:ferry, :dub, "Lion")) fails :not_ahead("Lion")
  expect poorer.obey(:a, :cut(:ferry, :dub, "Echo")) fails :cut_too_dear(:first)
  night.obey(:a, :cut(:ferry, :dub, "ECHO"))
  expect night.crews[:a].cash == 0
}

test "each special takes its own round to press, and only its crew can play it" {
  var night = night_with_takings([60, 60, 61])
  night.obey(:a, :cut(:ferry, :dub, "Echo"))
  night.play_round()
  night.obey(:a, :cut(:zinc, :ska, "Echo"))
  expect night.obey(:a, :next(:special(:second))) fails :being_pressed(:second)
  expect night.obey(:a, :next(:special(:third))) fails :not_cut(:third)
  expect night.obey(:b, :next(:special(:first))) fails :not_cut(:first)

  night.obey(:a, :next(:special(:first)))
  night.play_round()
  expect night.reports[2].plays.map(play => play.record)
    == [:special(Special { crew: :a, cut: :first, riddim: :ferry, style: :dub, rival: :c })]
}
