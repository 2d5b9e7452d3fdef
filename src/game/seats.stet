// Who runs which crew, as players join, leave and come back.
part of game

// How long the street waits for a player who has lost their connection.
const grace_period = 2m

// A player's hold on a crew. `visitor` is none while the player is away, and `key` lets them back
// in.
data Seat {
  key: Text,
  visitor: VisitorId?,
  is_ready: Bool = false,
  awaited_until: MonotonicTime? = none,  // Set while the street waits for them to come back.
}

// A connection is `lost` if it ends in any way but `quit`.
pub type Departure = quit | lost

fn Game.letter_of(self, visitor: VisitorId) -> Letter? {
  claim match result {
    some(letter) => @seats.get(letter) is some(seat) and seat.visitor == visitor
    none => every _, seat in @seats { seat.visitor != visitor }
  }

  Letter.all.first_where(letter => @seats.get(letter) is some(seat) and seat.visitor == visitor)
}

fn Game.own_letter(self, visitor: VisitorId) -> Letter fails Refusal {
  @letter_of(visitor) else fail Refusal.no_crew
}

fn Game.join(edit self, visitor: VisitorId, name: Name, now: MonotonicTime) fails Refusal {
  if @letter_of(visitor) is not none { fail Refusal.already_joined }
  if not @night.is_over() { return @add_crew(visitor, name, now) }

  @check_nobody_is_reading(now)
  @check_nobody_is_awaited(now)

  // The next night may have no room, or a crew of that name, and then this one has to stay.
  var next = copy self
  next.start_another_night(now)
  next.add_crew(visitor, name, now)
  self = next
}

fn Game.add_crew(edit self, visitor: VisitorId, name: Name, now: MonotonicTime) fails Refusal {
  proved require every _, seat in @seats { seat.visitor != visitor }

  claim if fails { identical(self, old self) }
  claim @night.reports == (old @night).reports
  claim @clock_played_at == old @clock_played_at and @dawn == old @dawn
  claim @has_kept_played_crews(old self)
  claim every letter, seat in old @seats {
    @seats.get(letter) == seat and @night.crews.get(letter) == (old @night).crews.get(letter)
  }

  letter = @night.join(name)
  key = codec.hex(Random.bytes(16))
  @seats[letter] = Seat { key, visitor }
  @mention(visitor, "{name} rolls up as crew {letter.mark()}.\n", now)
  @show_seat(visitor, now)
  @tell(visitor, views.first_steps(key))
}

// A player may come back before the server has noticed that their old connection is dead, so the
// key takes the seat from whoever has it.
fn Game.resume(edit self, visitor: VisitorId, key: Str, now: MonotonicTime) fails Refusal {
  // A seat changes hands only for its own key.
  claim every letter, seat in old @seats { seat.key == key or @seats.get(letter) == seat }
  claim (any _, seat in old @seats { seat.key == key }) or @is_same_but_for_messages(old self)
  claim identical(@night, old @night) and @has_respected_others(old self, visitor)
  claim if fails { identical(self, old self) }

  if @letter_of(visitor) is not none { fail Refusal.already_joined }
  letter = @seats.keys().first_where(each => sha256.constant_time_eq(@seats[each].key, key)) else {
    // Hanging up makes each guess cost a connection.
    @messages.push(Message { to: :only(visitor), text: "No crew has that key.\n", is_last: true })
    return
  }

  if @seats[letter].visitor is some(former) {
    @tell(former, "Your crew has been resumed from another connection. You're now watching.\n")
  }

  @seats[letter] = Seat { key: @seats[letter].key, visitor }
  stop_first_clock_if_nobody_is_ready(edit @deadline, @night, @seats)
  @mention(visitor, "{@night.crews[letter].name}'s selector is back.\n", now)
  @show_seat(visitor, now)
}

// A crew that hasn't played tonight leaves with its player. One that has plays on without them.
pub fn Game.depart(edit self, visitor: VisitorId, departure: Departure, now: MonotonicTime) {
  claim @has_respected_others(old self, visitor)
  claim every letter, seat in old @seats {
    seat.visitor == visitor or @has_kept_seat(old self, letter)
  }

  claim @has_kept_played_crews(old self)
  claim @has_played_no_timed_round(old self) and @has_noted_dawn(old self, now)
  claim not @is_held_up() or (old self).letter_of(visitor) is none

  // Their own crew stays just if it has played.
  claim if (old self).letter_of(visitor) is some(own) {
    @night.crews.has(own) == (old @night).crews[own].has_played
  }

  // If they were lost in the night, it isn't rushed, and they're awaited for two minutes.
  // Otherwise nobody waits for them.
  claim every letter, was in old @seats {
    if was.visitor == visitor and (old @night).crews[letter].has_played {
      @seats.get(letter) is some(seat)
        and seat.key == was.key
        and if departure is :lost and not (old @night).is_over() {
          @has_waited_for(old self, letter) and seat.awaited_until == now + 2m
        } else {
          seat.awaited_until is none
        }
    }
  }

  // Mail for a visitor who has gone would have nowhere to go.
  claim every _, seat in @seats { seat.visitor != visitor }

  letter = @letter_of(visitor) else return
  name = @night.crews[letter].name
  if @night.crews[letter].has_played {
    @seats[letter].visitor = none
    if departure is :lost and not @night.is_over() {
      @seats[letter].awaited_until = now + grace_period
    }

    @mention(visitor, "{name}'s selector has stepped away.\n", now)
  } else {
    @seats.retain((each, _) => each != letter)
    @night.withdraw(letter)
    prove every each, seat in @seats { each != letter and (old @seats).get(each) == seat }
    stop_first_clock_if_nobody_is_ready(edit @deadline, @night, @seats)
    @mention(visitor, "{name} packs up and leaves.\n", now)
  }

  @play_if_all_are_ready(now)
}

fn Game.awaited(self) -> List<Letter> {
  @seats.keys().filter(letter => @seats[letter].awaited_until is not none)
}

fn Game.wait_ends(self) -> List<MonotonicTime> {
  @seats.filter_map((_, seat) => seat.awaited_until)
}
