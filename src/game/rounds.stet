// When a round plays: once everyone is ready, or when its time is up.
part of game

// A `ready` that comes this soon after the clock played a round was meant for that round.
const late_ready_period = 2s

// ## Being ready

// Whether the player has a say in when a round plays.
fn Seat.counts(self) -> Bool { @visitor is not none or @awaited_until is not none }

fn Game.unready(self) -> List<Letter> {
  @seats.keys().filter(letter => @seats[letter].counts() and not @seats[letter].is_ready)
}

fn Game.get_ready(edit self, visitor: VisitorId, now: MonotonicTime) fails Refusal {
  claim @has_respected_others(old self, visitor)
  claim @has_kept_every_seat(old self) and @has_kept_played_crews(old self)
  claim @has_played_no_timed_round(old self) and @has_noted_dawn(old self, now)

  spec is_late = old @clock_played_at is some(played) and now < played + 2s
  claim fails == ((old @night).is_over() or (old self).letter_of(visitor) is none or is_late)
  claim if fails { identical(self, old self) }

  letter = @own_letter(visitor)
  if @night.is_over() { fail Refusal.night_is_over }
  if @clock_played_at is some(played) and now < played + late_ready_period {
    fail Refusal.just_played(@night.reports.size)
  }

  if @seats[letter].is_ready { return @tell(visitor, @waiting_text(now)) }

  @seats[letter].is_ready = true
  if @deadline is none { @deadline = now + @settings.round_time }
  @warn_of_silence(visitor)
  if not @unready().is_empty() {
    @mention(visitor, "{@night.crews[letter].name} is ready. {@waiting_text(now)}", now)
  }

  @play_if_all_are_ready(now)
}

fn Game.play_if_all_are_ready(edit self, now: MonotonicTime) {
  claim @has_kept_every_seat(old self) and @has_kept_played_crews(old self)
  claim not @is_held_up()
  claim @rounds_played() != (old self).rounds_played() or @deadline == old @deadline
  claim @has_played_no_timed_round(old self) and @has_noted_dawn(old self, now)
  claim every letter, _ in old @seats {
    @has_left_alone(old self, letter) and @has_waited_for(old self, letter)
  }

  is_wanted = @seats.any((_, seat) => seat.counts() and seat.is_ready)
  if is_wanted and @unready().is_empty() { @play_round(:all_are_ready, now) }
}

// ## The clock

// When `keep_time` next has something to do.
pub fn Game.next_alarm(self) -> MonotonicTime? {
  claim if @deadline is some(deadline) { result is some(alarm) and alarm <= deadline }
  claim every _, seat in @seats {
    if seat.awaited_until is some(end) { result is some(alarm) and alarm <= end }
  }

  var times = @wait_ends()
  if @deadline is some(deadline) { times.push(deadline) }
  times.min()
}

// Ends each wait whose time is up, and plays the round if it's now due.
pub fn Game.keep_time(edit self, now: MonotonicTime) {
  claim every letter, _ in old @seats { @has_left_alone(old self, letter) }
  claim @has_kept_played_crews(old self)
  claim not @is_held_up()
  claim @has_noted_dawn(old self, now)

  // A wait ends just when its time is up, and no seat changes hands.
  claim every letter: Letter { @seats.has(letter) == (old @seats).has(letter) }
  claim every letter, was in old @seats {
    @seats.get(letter) is some(seat)
      and seat.key == was.key
      and seat.visitor == was.visitor
      and seat.awaited_until
        == if was.awaited_until is some(end) and now < end { end } else { none }
  }

  // A round plays if its time is up, and otherwise never before a player who counts is ready.
  claim if old @deadline is some(deadline) and deadline <= now {
    @rounds_played() == (old self).rounds_played() + 1
      and (@night.is_over() or @clock_played_at == now)
  } else {
    @has_kept_the_deadline(old self)
      and @has_played_no_timed_round(old self)
      and every letter, seat in @seats { not seat.has_a_say() or @has_waited_for(old self, letter) }
  }

  for _, edit seat in @seats {
    if seat.awaited_until is some(end) and end <= now { seat.awaited_until = none }
  }

  if @deadline is some(deadline) and deadline <= now {
    @play_round(:time_is_up, now)
  } else {
    @play_if_all_are_ready(now)
  }
}

// Only round 1's clock can stop. This takes a game's fields since it's called partway through a
// change of seats, when the game's claims don't yet hold.
fn stop_first_clock_if_nobody_is_ready(
  edit deadline: MonotonicTime?,
  tonight: Night,
  seats: Map<Letter, Seat>,
) {
  if not tonight.has_begun() and not seats.any((_, seat) => seat.is_ready) { deadline = none }
}

fn Game.time_left(self, now: MonotonicTime) -> Duration? { @play_time().map(at => at - now) }

// When the round will play if nobody does anything more. That's before its deadline if the waits
// for all who aren't ready run out first, and someone who is ready still counts then.
fn Game.play_time(self) -> MonotonicTime? {
  deadline = try @deadline
  held_until = @unready().map(letter => @seats[letter].counts_until()).max() else return deadline
  is_wanted = @seats.any((_, seat) => seat.is_ready and held_until < seat.counts_until())
  if is_wanted { min(held_until, deadline) } else { deadline }
}

// When they'll stop having a say, if they neither come nor go.
fn Seat.counts_until(self) -> MonotonicTime {
  if @visitor is not none { return MonotonicTime.distant_future() }
  @awaited_until else MonotonicTime.distant_past()
}

// ## Playing a round

// Why a round plays.
type Cue = time_is_up | all_are_ready

fn Game.play_round(edit self, cue: Cue, now: MonotonicTime) {
  claim @rounds_played() == (old self).rounds_played() + 1
  claim @has_noted_dawn(old self, now)
  claim @clock_played_at == if cue is :time_is_up and not @night.is_over() { now } else { none }
  claim every _, seat in @seats { not seat.is_ready }
  claim every letter, _ in old @seats { @has_left_alone(old self, letter) }
  claim @has_kept_every_seat(old self) and @has_kept_played_crews(old self)

  for letter in @night.crews.keys() {
    invariant @has_kept_played_crews(old self)

    // The residents' orders leave each player's crew as it was set up.
    invariant every each, _ in @seats { @night.crews.get(each) == (old @night).crews.get(each) }

    if not @seats.has(letter) { resident.prepare(edit @night, letter, edit @residents_rng) }
  }

  @night.play_round()
  @clock_played_at = if cue is :time_is_up and not @night.is_over() { now } else { none }
  if @night.is_over() { @dawn = now }
  for _, edit seat in @seats { seat.is_ready = false }
  @deadline = if @night.is_over() { none } else { now + @settings.round_time }
  @announce(report.brief(@night, @night.reports[@night.reports.size - 1]))
  @show_street(now)
}
