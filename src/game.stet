// Who runs which crew, and what each visitor is told.
import codec
import random
import rate_limit { Bucket, BucketLimit }
import sha256
import ./command { Command }
import ./crew { Crew, Name, Refusal }
import ./crowd
import ./mail { VisitorId }
import ./mike { Mike, Words }
import ./night { Night, Order }
import ./records { Crate }
import ./report
import ./resident
import ./scene
import ./sound { Letter }
import ./views

part game/messages, game/terms

// How long the street waits for a player who has lost their connection.
const grace_period = 2m

// A `ready` that comes this soon after the clock played a round was meant for that round.
const late_ready_period = 2s

// How long after dawn the players have with the night's reports, before a newcomer can end them.
const reading_period = 2m

// A player's hold on a crew. `visitor` is none while the player is away, and `key` lets them back
// in.
data Seat {
  key: Text,
  visitor: VisitorId?,
  is_ready: Bool = false,
  awaited_until: MonotonicTime? = none,  // Set while the street waits for them to come back.
}

// Whether the player has a say in when a round plays.
fn Seat.counts(self) -> Bool { @visitor is not none or @awaited_until is not none }

// When they'll stop having a say, if they neither come nor go.
fn Seat.counts_until(self) -> MonotonicTime {
  if @visitor is not none { return MonotonicTime.distant_future() }
  @awaited_until else MonotonicTime.distant_past()
}

// A connection is `lost` if it ends in any way but `quit`.
pub type Departure = quit | lost

// There's always room for at least one player.
pub type Residents = Int where 0 <= it <= 5

pub data Settings { round_time: Duration, residents: Residents }

// A crew that has no seat is a resident. The game never reads the clock, and is given `now`
// instead.
pub type Game {
  settings: Settings,
  nights_rng: random.Rng,  // Only for new nights, so that play can't change a seed's crowds.
  residents_rng: random.Rng,
  night: Night,
  seats: Map<Letter, Seat> = Map(),
  deadline: MonotonicTime? = none,         // When the round plays, ready or not.
  clock_played_at: MonotonicTime? = none,  // When the latest round played, unless that was early.
  dawn: MonotonicTime? = none,
  messages: List<Message> = [],
  mentions: Bucket,
  mike: Mike,
}
  // Each seat has its crew, and no visitor holds two seats.
  claim every letter, _ in @seats { @night.crews.has(letter) }
  claim every letter, seat in @seats {
    every other, rival in @seats {
      other == letter or seat.visitor is none or rival.visitor != seat.visitor
    }
  }

  // No place is held for a player who's away, unless their crew has played tonight.
  claim every letter, seat in @seats { seat.visitor is not none or @night.crews[letter].has_played }

  // Only a player who's away is awaited.
  claim every _, seat in @seats { seat.visitor is none or seat.awaited_until is none }

  // Before the first round, the clock runs just while a player is ready. Then it runs until dawn,
  // when there's nothing left to be ready for.
  claim @night.has_begun() or (@deadline is none) == every _, seat in @seats { not seat.is_ready }
  claim not @night.has_begun() or (@deadline is none) == @night.is_over()
  claim not @night.is_over() or every _, seat in @seats { not seat.is_ready }

  // A `ready` can be too late only between two rounds of one night.
  claim @clock_played_at is none or @night.has_begun() and not @night.is_over()

  // Dawn's time is kept until the next night begins.
  claim (@dawn is not none) == @night.is_over()

pub fn Game.new(seed: Int, settings: Settings, now: MonotonicTime) -> Game {
  var nights_rng = random.stream(seed, 0)
  night = new_night(edit nights_rng, settings.residents)
  residents_rng = random.stream(seed, 1)
  mentions = Bucket.full(mention_limit, now)
  Game { settings, nights_rng, residents_rng, night, mentions, mike: Mike.new(now) }
}

fn new_night(edit rng: random.Rng, residents: Residents) -> Night {
  var night = Night.new(crowd.gather(rng.below(1 << 48)))
  for name in resident.names[..residents] {
    letter = night.join(name) catch _ { panic("the residents fit on an empty street") }
    night.obey(letter, :crate(Crate.all[rng.below(Crate.all.size)])) catch _ {
      panic("a new crew may choose any crate")
    }
  }

  night
}

fn Game.say(edit self, visitor: VisitorId, words: Words, now: MonotonicTime) fails Refusal {
  claim @has_only_used_the_mike(old self)
  claim if fails { identical(self, old self) } else { @has_said(old self, visitor, words) }

  // A player is refused only for talking too much.
  claim if (old self).letter_of(visitor) is not none { succeeds or fails :too_much_talk(_) }

  // What goes out is one line, with nothing in it that could disturb a terminal.
  claim if succeeds {
    @messages.last() is some(sent) and is_one_plain_line(sent.text.bytes)
  }

  letter = @own_letter(visitor)
  @mike = @mike.after_line(letter, now)
  @announce("{@night.crews[letter].name} on the mike: {words}\n")
}

pub fn Game.handle(edit self, visitor: VisitorId, line: Str, now: MonotonicTime) {
  claim (old self).may_end()
    or @has_respected_others(old self, visitor) and @has_kept_played_crews(old self)

  // A line that isn't a command, or is refused, changes nothing, and only its sender hears of it.
  claim command.parse(line) returns _ or @has_at_most_replied(old self, visitor)
  claim if Game.run failed _ { @has_at_most_replied(old self, visitor) }

  // Talk changes nothing about the night, and goes out only under the speaker's own name.
  claim if command.parse(line) returns :say(words) {
    @has_only_used_the_mike(old self)
      and (@has_said(old self, visitor, words) or @has_at_most_replied(old self, visitor))
  }

  parsed = command.parse(line) catch e { return @tell(visitor, "{e.advice}\n") }
  @run(visitor, parsed, now) catch refusal { @tell(visitor, "{views.refusal(@night, refusal)}\n") }
}

fn Game.run(edit self, visitor: VisitorId, parsed: Command, now: MonotonicTime) fails Refusal {
  // A command that's refused changes nothing, and tells nobody anything.
  claim if fails { identical(self, old self) }

  // Only a player's `again` or a newcomer starts another night, and only once this one may end.
  spec may_start_afresh = (old self).may_end()
    and (parsed is :join(_) or parsed is :again and (old self).letter_of(visitor) is not none)
  claim may_start_afresh or not (old @night).is_over() or identical(@night, old @night)

  // A visitor with no crew can't take the reports from a player within two minutes of dawn.
  claim if (old self).letter_of(visitor) is none and (old self).is_being_read(now) {
    identical(@night, old @night)
  }

  // Unless a night starts, nobody can touch another player's crew, or take their seat without its
  // key.
  claim may_start_afresh or @has_respected_others(old self, visitor)
  claim may_start_afresh or @has_kept_played_crews(old self)
  claim may_start_afresh or every letter, seat in old @seats {
    parsed == :resume(seat.key) or @has_kept_seat(old self, letter)
  }

  // Even then, each player who's still here keeps a seat.
  claim if may_start_afresh {
    every _, was in old @seats {
      was.visitor is none or any _, seat in @seats { seat == was }
    }
  }

  // No command can shift the two seconds after a timed round, or the two minutes after dawn.
  claim @has_played_no_timed_round(old self)
  claim @has_noted_dawn(old self, now)

  // Talk adds its one line, and changes nothing about the night.
  claim if parsed is :say(words) {
    @has_only_used_the_mike(old self) and (fails or @has_said(old self, visitor, words))
  }

  // Whenever a player talks, they're refused only for talking too much.
  claim if parsed is :say(_) and (old self).letter_of(visitor) is not none {
    succeeds or fails :too_much_talk(_)
  }

  match parsed {
    :help => @tell(visitor, views.help)
    :crates => @tell(visitor, views.crates())
    :crate(crate) => @tell(visitor, views.crate(crate))
    :join(name) => @join(visitor, name, now)
    :resume(key) => @resume(visitor, key, now)
    :records => {
      _ = @own_letter(visitor)
      @show_own(visitor, :records)
      @show_status(visitor)
    }
    :studio => @tell(visitor, views.studio(@night))
    :order(order) => {
      letter = @give_order(visitor, order)
      if order is :buy(record) { @announce(views.purchase(@night, letter, record)) }
      if order is :cut(_, _, _) { @show_own(visitor, :newest_special) }
      @show_status(visitor)
    }
    :ready => @get_ready(visitor, now)
    :again => {
      _ = @own_letter(visitor)
      if not @night.is_over() { fail Refusal.night_is_not_over }
      @check_nobody_is_awaited(now)
      @start_another_night(now)
    }
    :say(words) => @say(visitor, words, now)
    :look => @tell(visitor, @look(now))
    :crowd => @tell(visitor, scene.tastes(@night))
    :dancers => @tell(visitor, scene.dancers(@night))
    :dancer(name) => {
      person = @night.dancers.first_where(each => each.name.equals_no_case_ascii(name))
        else fail Refusal.no_such_dancer
      @tell(visitor, scene.story(@night, person))
    }
    :report(round) => {
      at = (round else @night.reports.size) - 1
      chosen = @night.reports.get(at) else fail Refusal.not_played_yet
      @tell(visitor, report.full(@night, chosen))
    }
  }
}

fn Game.letter_of(self, visitor: VisitorId) -> Letter? {
  claim match result {
    some(letter) => @seats.get(letter) is some(seat) and seat.visitor == visitor
    none => every _, seat in @seats { seat.visitor != visitor }
  }

  Letter.all.first_where(letter => @seats.get(letter) is some(seat) and seat.visitor == visitor)
}

fn Game.own_letter(self, visitor: VisitorId) -> Letter fails Refusal {
  @letter_of(visitor) else fail Refusal.no_crew
}

fn Game.join(edit self, visitor: VisitorId, name: Name, now: MonotonicTime) fails Refusal {
  if @letter_of(visitor) is not none { fail Refusal.already_joined }
  if not @night.is_over() { return @add_crew(visitor, name, now) }

  @check_nobody_is_reading(now)
  @check_nobody_is_awaited(now)

  // The next night may have no room, or a crew of that name, and then this one has to stay.
  var next = copy self
  next.start_another_night(now)
  next.add_crew(visitor, name, now)
  self = next
}

fn Game.add_crew(edit self, visitor: VisitorId, name: Name, now: MonotonicTime) fails Refusal {
  proved require every _, seat in @seats { seat.visitor != visitor }

  claim if fails { identical(self, old self) }
  claim @night.reports == (old @night).reports
  claim @clock_played_at == old @clock_played_at and @dawn == old @dawn
  claim @has_kept_played_crews(old self)
  claim every letter, seat in old @seats {
    @seats.get(letter) == seat and @night.crews.get(letter) == (old @night).crews.get(letter)
  }

  letter = @night.join(name)
  key = codec.hex(Random.bytes(16))
  @seats[letter] = Seat { key, visitor }
  @mention(visitor, "{name} rolls up as crew {letter.mark()}.\n", now)
  @show_seat(visitor, now)
  @tell(visitor, views.first_steps(key))
}

// A player may come back before the server has noticed that their old connection is dead, so the
// key takes the seat from whoever has it.
fn Game.resume(edit self, visitor: VisitorId, key: Str, now: MonotonicTime) fails Refusal {
  // A seat changes hands only for its own key.
  claim every letter, seat in old @seats { seat.key == key or @seats.get(letter) == seat }
  claim (any _, seat in old @seats { seat.key == key }) or @is_same_but_for_messages(old self)
  claim identical(@night, old @night) and @has_respected_others(old self, visitor)
  claim if fails { identical(self, old self) }

  if @letter_of(visitor) is not none { fail Refusal.already_joined }
  letter = @seats.keys().first_where(each => sha256.constant_time_eq(@seats[each].key, key)) else {
    // Hanging up makes each guess cost a connection.
    @messages.push(Message { to: :only(visitor), text: "No crew has that key.\n", is_last: true })
    return
  }

  if @seats[letter].visitor is some(former) {
    @tell(former, "Your crew has been resumed from another connection. You're now watching.\n")
  }

  @seats[letter] = Seat { key: @seats[letter].key, visitor }
  stop_first_clock_if_nobody_is_ready(edit @deadline, @night, @seats)
  @mention(visitor, "{@night.crews[letter].name}'s selector is back.\n", now)
  @show_seat(visitor, now)
}

// Returns the crew that took the order.
fn Game.give_order(edit self, visitor: VisitorId, order: Order) -> Letter fails Refusal {
  // A visitor's order changes no crew but the one whose seat they hold.
  claim every letter: Letter {
    (old @seats).get(letter) is some(seat) and seat.visitor == visitor
      or @night.crews.get(letter) == (old @night).crews.get(letter)
  }

  own = @own_letter(visitor)
  @night.obey(own, order)
  own
}

// A crew that hasn't played tonight leaves with its player. One that has plays on without them.
pub fn Game.depart(edit self, visitor: VisitorId, departure: Departure, now: MonotonicTime) {
  claim @has_respected_others(old self, visitor)
  claim every letter, seat in old @seats {
    seat.visitor == visitor or @has_kept_seat(old self, letter)
  }

  claim @has_kept_played_crews(old self)
  claim @has_played_no_timed_round(old self) and @has_noted_dawn(old self, now)
  claim not @is_held_up() or (old self).letter_of(visitor) is none

  // Their own crew stays just if it has played.
  claim if (old self).letter_of(visitor) is some(own) {
    @night.crews.has(own) == (old @night).crews[own].has_played
  }

  // If they were lost in the night, it isn't rushed, and they're awaited for two minutes.
  // Otherwise nobody waits for them.
  claim every letter, was in old @seats {
    if was.visitor == visitor and (old @night).crews[letter].has_played {
      @seats.get(letter) is some(seat)
        and seat.key == was.key
        and if departure is :lost and not (old @night).is_over() {
          @has_waited_for(old self, letter) and seat.awaited_until == now + 2m
        } else {
          seat.awaited_until is none
        }
    }
  }

  // Mail for a visitor who has gone would have nowhere to go.
  claim every _, seat in @seats { seat.visitor != visitor }

  letter = @letter_of(visitor) else return
  name = @night.crews[letter].name
  if @night.crews[letter].has_played {
    @seats[letter].visitor = none
    if departure is :lost and not @night.is_over() {
      @seats[letter].awaited_until = now + grace_period
    }

    @mention(visitor, "{name}'s selector has stepped away.\n", now)
  } else {
    @seats.retain((each, _) => each != letter)
    @night.withdraw(letter)
    prove every each, seat in @seats { each != letter and (old @seats).get(each) == seat }
    stop_first_clock_if_nobody_is_ready(edit @deadline, @night, @seats)
    @mention(visitor, "{name} packs up and leaves.\n", now)
  }

  @play_if_all_are_ready(now)
}

// Another night would end the reports, which a player may not have had time to read.
fn Game.check_nobody_is_reading(self, now: MonotonicTime) fails Refusal {
  claim fails == @is_being_read(now)

  end = (@dawn else return) + reading_period
  if now < end and @seats.any((_, seat) => seat.visitor is not none) {
    fail Refusal.still_reading(end - now)
  }
}

// Another night would end the crew of a player who may still come back to this one.
fn Game.check_nobody_is_awaited(self, now: MonotonicTime) fails Refusal {
  claim succeeds == every _, seat in @seats { seat.awaited_until is none }

  last_end = @wait_ends().max() else return
  names = @awaited().map(letter => @night.crews[letter].name)
  fail Refusal.awaiting(names, last_end - now)
}

fn Game.awaited(self) -> List<Letter> {
  @seats.keys().filter(letter => @seats[letter].awaited_until is not none)
}

fn Game.wait_ends(self) -> List<MonotonicTime> {
  @seats.filter_map((_, seat) => seat.awaited_until)
}

fn Game.get_ready(edit self, visitor: VisitorId, now: MonotonicTime) fails Refusal {
  claim @has_respected_others(old self, visitor)
  claim @has_kept_every_seat(old self) and @has_kept_played_crews(old self)
  claim @has_played_no_timed_round(old self) and @has_noted_dawn(old self, now)

  spec is_late = old @clock_played_at is some(played) and now < played + 2s
  claim fails == ((old @night).is_over() or (old self).letter_of(visitor) is none or is_late)
  claim if fails { identical(self, old self) }

  letter = @own_letter(visitor)
  if @night.is_over() { fail Refusal.night_is_over }
  if @clock_played_at is some(played) and now < played + late_ready_period {
    fail Refusal.just_played(@night.reports.size)
  }

  if @seats[letter].is_ready { return @tell(visitor, @waiting_text(now)) }

  @seats[letter].is_ready = true
  if @deadline is none { @deadline = now + @settings.round_time }
  @warn_of_silence(visitor)
  if not @unready().is_empty() {
    @mention(visitor, "{@night.crews[letter].name} is ready. {@waiting_text(now)}", now)
  }

  @play_if_all_are_ready(now)
}

// Only round 1's clock can stop. This takes a game's fields since it's called partway through a
// change of seats, when the game's claims don't yet hold.
fn stop_first_clock_if_nobody_is_ready(
  edit deadline: MonotonicTime?,
  tonight: Night,
  seats: Map<Letter, Seat>,
) {
  if not tonight.has_begun() and not seats.any((_, seat) => seat.is_ready) { deadline = none }
}

fn Game.time_left(self, now: MonotonicTime) -> Duration? { @play_time().map(at => at - now) }

// When the round will play if nobody does anything more. That's before its deadline if the waits
// for all who aren't ready run out first, and someone who is ready still counts then.
fn Game.play_time(self) -> MonotonicTime? {
  deadline = try @deadline
  held_until = @unready().map(letter => @seats[letter].counts_until()).max() else return deadline
  is_wanted = @seats.any((_, seat) => seat.is_ready and held_until < seat.counts_until())
  if is_wanted { min(held_until, deadline) } else { deadline }
}

// When `keep_time` next has something to do.
pub fn Game.next_alarm(self) -> MonotonicTime? {
  claim if @deadline is some(deadline) { result is some(alarm) and alarm <= deadline }
  claim every _, seat in @seats {
    if seat.awaited_until is some(end) { result is some(alarm) and alarm <= end }
  }

  var times = @wait_ends()
  if @deadline is some(deadline) { times.push(deadline) }
  times.min()
}

// Ends each wait whose time is up, and plays the round if it's now due.
pub fn Game.keep_time(edit self, now: MonotonicTime) {
  claim every letter, _ in old @seats { @has_left_alone(old self, letter) }
  claim @has_kept_played_crews(old self)
  claim not @is_held_up()
  claim @has_noted_dawn(old self, now)

  // A wait ends just when its time is up, and no seat changes hands.
  claim every letter: Letter { @seats.has(letter) == (old @seats).has(letter) }
  claim every letter, was in old @seats {
    @seats.get(letter) is some(seat)
      and seat.key == was.key
      and seat.visitor == was.visitor
      and seat.awaited_until
        == if was.awaited_until is some(end) and now < end { end } else { none }
  }

  // A round plays if its time is up, and otherwise never before a player who counts is ready.
  claim if old @deadline is some(deadline) and deadline <= now {
    @rounds_played() == (old self).rounds_played() + 1
      and (@night.is_over() or @clock_played_at == now)
  } else {
    @has_kept_the_deadline(old self)
      and @has_played_no_timed_round(old self)
      and every letter, seat in @seats { not seat.has_a_say() or @has_waited_for(old self, letter) }
  }

  for _, edit seat in @seats {
    if seat.awaited_until is some(end) and end <= now { seat.awaited_until = none }
  }

  if @deadline is some(deadline) and deadline <= now {
    @play_round(:time_is_up, now)
  } else {
    @play_if_all_are_ready(now)
  }
}

fn Game.unready(self) -> List<Letter> {
  @seats.keys().filter(letter => @seats[letter].counts() and not @seats[letter].is_ready)
}

fn Game.play_if_all_are_ready(edit self, now: MonotonicTime) {
  claim @has_kept_every_seat(old self) and @has_kept_played_crews(old self)
  claim not @is_held_up()
  claim @rounds_played() != (old self).rounds_played() or @deadline == old @deadline
  claim @has_played_no_timed_round(old self) and @has_noted_dawn(old self, now)
  claim every letter, _ in old @seats {
    @has_left_alone(old self, letter) and @has_waited_for(old self, letter)
  }

  is_wanted = @seats.any((_, seat) => seat.counts() and seat.is_ready)
  if is_wanted and @unready().is_empty() { @play_round(:all_are_ready, now) }
}

// Why a round plays.
type Cue = time_is_up | all_are_ready

fn Game.play_round(edit self, cue: Cue, now: MonotonicTime) {
  claim @rounds_played() == (old self).rounds_played() + 1
  claim @has_noted_dawn(old self, now)
  claim @clock_played_at == if cue is :time_is_up and not @night.is_over() { now } else { none }
  claim every _, seat in @seats { not seat.is_ready }
  claim every letter, _ in old @seats { @has_left_alone(old self, letter) }
  claim @has_kept_every_seat(old self) and @has_kept_played_crews(old self)

  for letter in @night.crews.keys() {
    invariant @has_kept_played_crews(old self)

    // The residents' orders leave each player's crew as it was set up.
    invariant every each, _ in @seats { @night.crews.get(each) == (old @night).crews.get(each) }

    if not @seats.has(letter) { resident.prepare(edit @night, letter, edit @residents_rng) }
  }

  @night.play_round()
  @clock_played_at = if cue is :time_is_up and not @night.is_over() { now } else { none }
  if @night.is_over() { @dawn = now }
  for _, edit seat in @seats { seat.is_ready = false }
  @deadline = if @night.is_over() { none } else { now + @settings.round_time }
  @announce(report.brief(@night, @night.reports[@night.reports.size - 1]))
  @show_street(now)
}

// The players who are still here keep their crews' names, and start afresh with a new crowd.
fn Game.start_another_night(edit self, now: MonotonicTime) {
  proved require @may_end()

  claim not @night.has_begun()

  // Nobody gains a seat, and no player who's still here loses theirs, or its key or its name.
  claim every _, seat in @seats {
    any _, was in old @seats { was == seat }
  }

  claim every letter, was in old @seats {
    was.visitor is none or any new_letter, seat in @seats {
      seat == was and @night.crews[new_letter].name == (old @night).crews[letter].name
    }
  }

  last_night = replace(edit @night, new_night(edit @nights_rng, @settings.residents))
  last_seats = replace(edit @seats, Map())
  @dawn = none
  for letter, seat in last_seats {
    invariant every each, _ in @seats { @night.crews.has(each) }
    invariant every _, kept in @seats {
      kept.visitor is not none
        and any each, was in last_seats { not _rest.has(each) and was == kept }
    }

    invariant every each, kept in @seats {
      every other, rival in @seats { other == each or rival.visitor != kept.visitor }
    }

    invariant every each, was in last_seats {
      _rest.has(each) or was.visitor is none or any new_letter, kept in @seats {
        kept == was and @night.crews[new_letter].name == last_night.crews[each].name
      }
    }

    if seat.visitor is none { continue }
    new_letter = @night.join(last_night.crews[letter].name) catch _ {
      panic("crews that shared one night can share the next")
    }

    @seats[new_letter] = seat
  }

  @announce("\n=== A new night, and a new crowd. ===\n")
  @show_street(now)
}
