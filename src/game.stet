// Who runs which crew, and what each visitor is told.
import codec
import random
import rate_limit { Bucket, BucketLimit }
import sha256
import ./command { Command }
import ./crew { Crew, Name, Refusal }
import ./crowd
import ./mail { VisitorId }
import ./mike { Mike, Words }
import ./night { Night, Order }
import ./records { Crate }
import ./report
import ./resident
import ./scene
import ./sound { Letter }
import ./views

part game/rounds, game/nights, game/messages, game/terms

// How long the street waits for a player who has lost their connection.
const grace_period = 2m

// A player's hold on a crew. `visitor` is none while the player is away, and `key` lets them back
// in.
data Seat {
  key: Text,
  visitor: VisitorId?,
  is_ready: Bool = false,
  awaited_until: MonotonicTime? = none,  // Set while the street waits for them to come back.
}

// A connection is `lost` if it ends in any way but `quit`.
pub type Departure = quit | lost

// There's always room for at least one player.
pub type Residents = Int where 0 <= it <= 5

pub data Settings { round_time: Duration, residents: Residents }

// A crew that has no seat is a resident. The game never reads the clock, and is given `now`
// instead.
pub type Game {
  settings: Settings,
  nights_rng: random.Rng,  // Only for new nights, so that play can't change a seed's crowds.
  residents_rng: random.Rng,
  night: Night,
  seats: Map<Letter, Seat> = Map(),
  deadline: MonotonicTime? = none,         // When the round plays, ready or not.
  clock_played_at: MonotonicTime? = none,  // When the latest round played, unless that was early.
  dawn: MonotonicTime? = none,
  messages: List<Message> = [],
  mentions: Bucket,
  mike: Mike,
}
  // Each seat has its crew, and no visitor holds two seats.
  claim every letter, _ in @seats { @night.crews.has(letter) }
  claim every letter, seat in @seats {
    every other, rival in @seats {
      other == letter or seat.visitor is none or rival.visitor != seat.visitor
    }
  }

  // No place is held for a player who's away, unless their crew has played tonight.
  claim every letter, seat in @seats { seat.visitor is not none or @night.crews[letter].has_played }

  // Only a player who's away is awaited.
  claim every _, seat in @seats { seat.visitor is none or seat.awaited_until is none }

  // Before the first round, the clock runs just while a player is ready. Then it runs until dawn,
  // when there's nothing left to be ready for.
  claim @night.has_begun() or (@deadline is none) == every _, seat in @seats { not seat.is_ready }
  claim not @night.has_begun() or (@deadline is none) == @night.is_over()
  claim not @night.is_over() or every _, seat in @seats { not seat.is_ready }

  // A `ready` can be too late only between two rounds of one night.
  claim @clock_played_at is none or @night.has_begun() and not @night.is_over()

  // Dawn's time is kept until the next night begins.
  claim (@dawn is not none) == @night.is_over()

pub fn Game.new(seed: Int, settings: Settings, now: MonotonicTime) -> Game {
  var nights_rng = random.stream(seed, 0)
  night = new_night(edit nights_rng, settings.residents)
  residents_rng = random.stream(seed, 1)
  mentions = Bucket.full(mention_limit, now)
  Game { settings, nights_rng, residents_rng, night, mentions, mike: Mike.new(now) }
}

fn Game.say(edit self, visitor: VisitorId, words: Words, now: MonotonicTime) fails Refusal {
  claim @has_only_used_the_mike(old self)
  claim if fails { identical(self, old self) } else { @has_said(old self, visitor, words) }

  // A player is refused only for talking too much.
  claim if (old self).letter_of(visitor) is not none { succeeds or fails :too_much_talk(_) }

  // What goes out is one line, with nothing in it that could disturb a terminal.
  claim if succeeds {
    @messages.last() is some(sent) and is_one_plain_line(sent.text.bytes)
  }

  letter = @own_letter(visitor)
  @mike = @mike.after_line(letter, now)
  @announce("{@night.crews[letter].name} on the mike: {words}\n")
}

pub fn Game.handle(edit self, visitor: VisitorId, line: Str, now: MonotonicTime) {
  claim (old self).may_end()
    or @has_respected_others(old self, visitor) and @has_kept_played_crews(old self)

  // A line that isn't a command, or is refused, changes nothing, and only its sender hears of it.
  claim command.parse(line) returns _ or @has_at_most_replied(old self, visitor)
  claim if Game.run failed _ { @has_at_most_replied(old self, visitor) }

  // Talk changes nothing about the night, and goes out only under the speaker's own name.
  claim if command.parse(line) returns :say(words) {
    @has_only_used_the_mike(old self)
      and (@has_said(old self, visitor, words) or @has_at_most_replied(old self, visitor))
  }

  parsed = command.parse(line) catch e { return @tell(visitor, "{e.advice}\n") }
  @run(visitor, parsed, now) catch refusal { @tell(visitor, "{views.refusal(@night, refusal)}\n") }
}

fn Game.run(edit self, visitor: VisitorId, parsed: Command, now: MonotonicTime) fails Refusal {
  // A command that's refused changes nothing, and tells nobody anything.
  claim if fails { identical(self, old self) }

  // Only a player's `again` or a newcomer starts another night, and only once this one may end.
  spec may_start_afresh = (old self).may_end()
    and (parsed is :join(_) or parsed is :again and (old self).letter_of(visitor) is not none)
  claim may_start_afresh or not (old @night).is_over() or identical(@night, old @night)

  // A visitor with no crew can't take the reports from a player within two minutes of dawn.
  claim if (old self).letter_of(visitor) is none and (old self).is_being_read(now) {
    identical(@night, old @night)
  }

  // Unless a night starts, nobody can touch another player's crew, or take their seat without its
  // key.
  claim may_start_afresh or @has_respected_others(old self, visitor)
  claim may_start_afresh or @has_kept_played_crews(old self)
  claim may_start_afresh or every letter, seat in old @seats {
    parsed == :resume(seat.key) or @has_kept_seat(old self, letter)
  }

  // Even then, each player who's still here keeps a seat.
  claim if may_start_afresh {
    every _, was in old @seats {
      was.visitor is none or any _, seat in @seats { seat == was }
    }
  }

  // No command can shift the two seconds after a timed round, or the two minutes after dawn.
  claim @has_played_no_timed_round(old self)
  claim @has_noted_dawn(old self, now)

  // Talk adds its one line, and changes nothing about the night.
  claim if parsed is :say(words) {
    @has_only_used_the_mike(old self) and (fails or @has_said(old self, visitor, words))
  }

  // Whenever a player talks, they're refused only for talking too much.
  claim if parsed is :say(_) and (old self).letter_of(visitor) is not none {
    succeeds or fails :too_much_talk(_)
  }

  match parsed {
    :help => @tell(visitor, views.help)
    :crates => @tell(visitor, views.crates())
    :crate(crate) => @tell(visitor, views.crate(crate))
    :join(name) => @join(visitor, name, now)
    :resume(key) => @resume(visitor, key, now)
    :records => {
      _ = @own_letter(visitor)
      @show_own(visitor, :records)
      @show_status(visitor)
    }
    :studio => @tell(visitor, views.studio(@night))
    :order(order) => {
      letter = @give_order(visitor, order)
      if order is :buy(record) { @announce(views.purchase(@night, letter, record)) }
      if order is :cut(_, _, _) { @show_own(visitor, :newest_special) }
      @show_status(visitor)
    }
    :ready => @get_ready(visitor, now)
    :again => {
      _ = @own_letter(visitor)
      if not @night.is_over() { fail Refusal.night_is_not_over }
      @check_nobody_is_awaited(now)
      @start_another_night(now)
    }
    :say(words) => @say(visitor, words, now)
    :look => @tell(visitor, @look(now))
    :crowd => @tell(visitor, scene.tastes(@night))
    :dancers => @tell(visitor, scene.dancers(@night))
    :dancer(name) => {
      person = @night.dancers.first_where(each => each.name.equals_no_case_ascii(name))
        else fail Refusal.no_such_dancer
      @tell(visitor, scene.story(@night, person))
    }
    :report(round) => {
      at = (round else @night.reports.size) - 1
      chosen = @night.reports.get(at) else fail Refusal.not_played_yet
      @tell(visitor, report.full(@night, chosen))
    }
  }
}

fn Game.letter_of(self, visitor: VisitorId) -> Letter? {
  claim match result {
    some(letter) => @seats.get(letter) is some(seat) and seat.visitor == visitor
    none => every _, seat in @seats { seat.visitor != visitor }
  }

  Letter.all.first_where(letter => @seats.get(letter) is some(seat) and seat.visitor == visitor)
}

fn Game.own_letter(self, visitor: VisitorId) -> Letter fails Refusal {
  @letter_of(visitor) else fail Refusal.no_crew
}

fn Game.join(edit self, visitor: VisitorId, name: Name, now: MonotonicTime) fails Refusal {
  if @letter_of(visitor) is not none { fail Refusal.already_joined }
  if not @night.is_over() { return @add_crew(visitor, name, now) }

  @check_nobody_is_reading(now)
  @check_nobody_is_awaited(now)

  // The next night may have no room, or a crew of that name, and then this one has to stay.
  var next = copy self
  next.start_another_night(now)
  next.add_crew(visitor, name, now)
  self = next
}

fn Game.add_crew(edit self, visitor: VisitorId, name: Name, now: MonotonicTime) fails Refusal {
  proved require every _, seat in @seats { seat.visitor != visitor }

  claim if fails { identical(self, old self) }
  claim @night.reports == (old @night).reports
  claim @clock_played_at == old @clock_played_at and @dawn == old @dawn
  claim @has_kept_played_crews(old self)
  claim every letter, seat in old @seats {
    @seats.get(letter) == seat and @night.crews.get(letter) == (old @night).crews.get(letter)
  }

  letter = @night.join(name)
  key = codec.hex(Random.bytes(16))
  @seats[letter] = Seat { key, visitor }
  @mention(visitor, "{name} rolls up as crew {letter.mark()}.\n", now)
  @show_seat(visitor, now)
  @tell(visitor, views.first_steps(key))
}

// A player may come back before the server has noticed that their old connection is dead, so the
// key takes the seat from whoever has it.
fn Game.resume(edit self, visitor: VisitorId, key: Str, now: MonotonicTime) fails Refusal {
  // A seat changes hands only for its own key.
  claim every letter, seat in old @seats { seat.key == key or @seats.get(letter) == seat }
  claim (any _, seat in old @seats { seat.key == key }) or @is_same_but_for_messages(old self)
  claim identical(@night, old @night) and @has_respected_others(old self, visitor)
  claim if fails { identical(self, old self) }

  if @letter_of(visitor) is not none { fail Refusal.already_joined }
  letter = @seats.keys().first_where(each => sha256.constant_time_eq(@seats[each].key, key)) else {
    // Hanging up makes each guess cost a connection.
    @messages.push(Message { to: :only(visitor), text: "No crew has that key.\n", is_last: true })
    return
  }

  if @seats[letter].visitor is some(former) {
    @tell(former, "Your crew has been resumed from another connection. You're now watching.\n")
  }

  @seats[letter] = Seat { key: @seats[letter].key, visitor }
  stop_first_clock_if_nobody_is_ready(edit @deadline, @night, @seats)
  @mention(visitor, "{@night.crews[letter].name}'s selector is back.\n", now)
  @show_seat(visitor, now)
}

// Returns the crew that took the order.
fn Game.give_order(edit self, visitor: VisitorId, order: Order) -> Letter fails Refusal {
  // A visitor's order changes no crew but the one whose seat they hold.
  claim every letter: Letter {
    (old @seats).get(letter) is some(seat) and seat.visitor == visitor
      or @night.crews.get(letter) == (old @night).crews.get(letter)
  }

  own = @own_letter(visitor)
  @night.obey(own, order)
  own
}

// A crew that hasn't played tonight leaves with its player. One that has plays on without them.
pub fn Game.depart(edit self, visitor: VisitorId, departure: Departure, now: MonotonicTime) {
  claim @has_respected_others(old self, visitor)
  claim every letter, seat in old @seats {
    seat.visitor == visitor or @has_kept_seat(old self, letter)
  }

  claim @has_kept_played_crews(old self)
  claim @has_played_no_timed_round(old self) and @has_noted_dawn(old self, now)
  claim not @is_held_up() or (old self).letter_of(visitor) is none

  // Their own crew stays just if it has played.
  claim if (old self).letter_of(visitor) is some(own) {
    @night.crews.has(own) == (old @night).crews[own].has_played
  }

  // If they were lost in the night, it isn't rushed, and they're awaited for two minutes.
  // Otherwise nobody waits for them.
  claim every letter, was in old @seats {
    if was.visitor == visitor and (old @night).crews[letter].has_played {
      @seats.get(letter) is some(seat)
        and seat.key == was.key
        and if departure is :lost and not (old @night).is_over() {
          @has_waited_for(old self, letter) and seat.awaited_until == now + 2m
        } else {
          seat.awaited_until is none
        }
    }
  }

  // Mail for a visitor who has gone would have nowhere to go.
  claim every _, seat in @seats { seat.visitor != visitor }

  letter = @letter_of(visitor) else return
  name = @night.crews[letter].name
  if @night.crews[letter].has_played {
    @seats[letter].visitor = none
    if departure is :lost and not @night.is_over() {
      @seats[letter].awaited_until = now + grace_period
    }

    @mention(visitor, "{name}'s selector has stepped away.\n", now)
  } else {
    @seats.retain((each, _) => each != letter)
    @night.withdraw(letter)
    prove every each, seat in @seats { each != letter and (old @seats).get(each) == seat }
    stop_first_clock_if_nobody_is_ready(edit @deadline, @night, @seats)
    @mention(visitor, "{name} packs up and leaves.\n", now)
  }

  @play_if_all_are_ready(now)
}

fn Game.awaited(self) -> List<Letter> {
  @seats.keys().filter(letter => @seats[letter].awaited_until is not none)
}

fn Game.wait_ends(self) -> List<MonotonicTime> {
  @seats.filter_map((_, seat) => seat.awaited_until)
}
