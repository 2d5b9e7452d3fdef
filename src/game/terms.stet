// Terms for the game's claims. None of this runs.
part of game

spec fn Game.rounds_played(self) -> Int { @night.reports.size }

// This is kept apart from `Seat.counts`, so that a slip there shows.
spec fn Seat.has_a_say(self) -> Bool { not (@visitor is none and @awaited_until is none) }

// Whether the sun is up, and nobody is awaited.
spec fn Game.may_end(self) -> Bool {
  @night.is_over() and every _, seat in @seats { seat.awaited_until is none }
}

// Whether the sun has been up for less than two minutes, and a player is connected.
spec fn Game.is_being_read(self, now: MonotonicTime) -> Bool {
  @dawn is some(dawn) and now < dawn + 2m and any _, seat in @seats { seat.visitor is not none }
}

// Whether a ready player is kept waiting, though everyone who has a say is ready.
spec fn Game.is_held_up(self) -> Bool {
  (any _, seat in @seats { seat.has_a_say() and seat.is_ready })
    and every _, seat in @seats { seat.is_ready or not seat.has_a_say() }
}

// Whether each crew that had played `before`, resident or not, is still on the street.
spec fn Game.has_kept_played_crews(self, before: Game) -> Bool {
  every letter, was in before.night.crews {
    not was.has_played
      or @night.crews.get(letter) is some(own) and own.has_played and own.name == was.name
  }
}

// Whether a crew is just as it was `before`, or has played one round as it was set up then.
spec fn Game.has_left_alone(self, before: Game, letter: Letter) -> Bool {
  before.night.crews.get(letter) is some(was)
    and @night.crews.get(letter) is some(own)
    and if @rounds_played() == before.rounds_played() {
      own == was
    } else {
      @rounds_played() == before.rounds_played() + 1 and own.has_played_on_from(was)
    }
}

// Whether a seat has the same key, the same holder and the same wait as `before`.
spec fn Game.has_kept_seat(self, before: Game, letter: Letter) -> Bool {
  before.seats.get(letter) is some(was)
    and @seats.get(letter) is some(seat)
    and seat.key == was.key
    and seat.visitor == was.visitor
    and seat.awaited_until == was.awaited_until
}

spec fn Game.has_kept_every_seat(self, before: Game) -> Bool {
  every letter: Letter {
    if before.seats.has(letter) { @has_kept_seat(before, letter) } else { not @seats.has(letter) }
  }
}

// Whether a player who wasn't ready `before` still isn't, and has had no round played while they
// had a say.
spec fn Game.has_waited_for(self, before: Game, letter: Letter) -> Bool {
  before.seats.get(letter) is some(was)
    and @seats.get(letter) is some(seat)
    and (was.is_ready
      or not seat.is_ready and (@rounds_played() == before.rounds_played() or not was.has_a_say()))
}

// Whether the clock, if it ran `before` and runs still for the same round, has the same deadline.
spec fn Game.has_kept_the_deadline(self, before: Game) -> Bool {
  @rounds_played() != before.rounds_played()
    or before.deadline is none
    or @deadline is none
    or @deadline == before.deadline
}

// Whether the record of when the clock played is as it was `before`, or a round has played early.
spec fn Game.has_played_no_timed_round(self, before: Game) -> Bool {
  @clock_played_at
    == if @rounds_played() == before.rounds_played() { before.clock_played_at } else { none }
}

// Whether dawn is put at `now` if it has come since `before`, and otherwise hasn't been moved.
spec fn Game.has_noted_dawn(self, before: Game, now: MonotonicTime) -> Bool {
  not @night.is_over() or @dawn == (before.dawn else now)
}

// Whether what `visitor` did has left every other player's crew alone, and hasn't hurried any
// of them or held them up.
spec fn Game.has_respected_others(self, before: Game, visitor: VisitorId) -> Bool {
  @has_kept_the_deadline(before) and every letter, seat in before.seats {
    seat.visitor == visitor or @has_left_alone(before, letter) and @has_waited_for(before, letter)
  }
}

// Whether nothing but the messages has changed.
spec fn Game.is_same_but_for_messages(self, before: Game) -> Bool {
  identical(self, Game { ..before, messages: @messages })
}

// Whether the only change, if any, is one more message, which is for `visitor` alone.
spec fn Game.has_at_most_replied(self, before: Game, visitor: VisitorId) -> Bool {
  @is_same_but_for_messages(before)
    and (@messages == before.messages
      or @messages.last() is some(last)
        and last.to == :only(visitor)
        and @messages == before.messages + [last])
}

// Whether nothing has changed but the messages, and how much more may be said.
spec fn Game.has_only_used_the_mike(self, before: Game) -> Bool {
  identical(self, Game { ..before, messages: @messages, mike: @mike })
}

// Whether there's just one more message, which gives everyone `words` under the name of the crew
// whose seat `visitor` holds.
spec fn Game.has_said(self, before: Game, visitor: VisitorId, words: Words) -> Bool {
  @messages.last() is some(sent)
    and @messages == before.messages + [sent]
    and sent.to is :everyone
    and not sent.is_last
    and any letter, seat in before.seats {
      seat.visitor == visitor
        and sent.text == "{before.night.crews[letter].name} on the mike: {words}\n"
    }
}

spec fn is_one_plain_line(bytes: [u8]) -> Bool {
  bytes.last() == '\n' and every at in 0..bytes.size - 1 { ' ' <= bytes[at] <= '~' }
}

spec fn Game.is_run_by(self, own: Crew, visitor: VisitorId) -> Bool {
  any letter, seat in @seats { seat.visitor == visitor and @night.crews.get(letter) == own }
}
