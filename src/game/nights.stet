// Setting up a night, and when the next one may take its place.
part of game

// How long after dawn the players have with the night's reports, before a newcomer can end them.
const reading_period = 2m

fn new_night(edit rng: random.Rng, residents: Residents) -> Night {
  var night = Night.new(crowd.gather(rng.below(1 << 48)))
  for name in resident.names[..residents] {
    letter = night.join(name) catch _ { panic("the residents fit on an empty street") }
    night.obey(letter, :crate(Crate.all[rng.below(Crate.all.size)])) catch _ {
      panic("a new crew may choose any crate")
    }
  }

  night
}

// Another night would end the reports, which a player may not have had time to read.
fn Game.check_nobody_is_reading(self, now: MonotonicTime) fails Refusal {
  claim fails == @is_being_read(now)

  end = (@dawn else return) + reading_period
  if now < end and @seats.any((_, seat) => seat.visitor is not none) {
    fail Refusal.still_reading(end - now)
  }
}

// Another night would end the crew of a player who may still come back to this one.
fn Game.check_nobody_is_awaited(self, now: MonotonicTime) fails Refusal {
  claim succeeds == every _, seat in @seats { seat.awaited_until is none }

  last_end = @wait_ends().max() else return
  names = @awaited().map(letter => @night.crews[letter].name)
  fail Refusal.awaiting(names, last_end - now)
}

// The players who are still here keep their crews' names, and start afresh with a new crowd.
fn Game.start_another_night(edit self, now: MonotonicTime) {
  proved require @may_end()

  claim not @night.has_begun()

  // Nobody gains a seat, and no player who's still here loses theirs, or its key or its name.
  claim every _, seat in @seats {
    any _, was in old @seats { was == seat }
  }

  claim every letter, was in old @seats {
    was.visitor is none or any new_letter, seat in @seats {
      seat == was and @night.crews[new_letter].name == (old @night).crews[letter].name
    }
  }

  last_night = replace(edit @night, new_night(edit @nights_rng, @settings.residents))
  last_seats = replace(edit @seats, Map())
  @dawn = none
  for letter, seat in last_seats {
    invariant every each, _ in @seats { @night.crews.has(each) }
    invariant every _, kept in @seats {
      kept.visitor is not none
        and any each, was in last_seats { not _rest.has(each) and was == kept }
    }

    invariant every each, kept in @seats {
      every other, rival in @seats { other == each or rival.visitor != kept.visitor }
    }

    invariant every each, was in last_seats {
      _rest.has(each) or was.visitor is none or any new_letter, kept in @seats {
        kept == was and @night.crews[new_letter].name == last_night.crews[each].name
      }
    }

    if seat.visitor is none { continue }
    new_letter = @night.join(last_night.crews[letter].name) catch _ {
      panic("crews that shared one night can share the next")
    }

    @seats[new_letter] = seat
  }

  @announce("\n=== A new night, and a new crowd. ===\n")
  @show_street(now)
}
