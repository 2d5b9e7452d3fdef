// Who runs which crew, and what each visitor is told.
import codec
import random
import sha256
import ./command { Command }
import ./crew { Name, Refusal }
import ./crowd
import ./mail { VisitorId }
import ./night { Night, Order }
import ./records { Crate }
import ./report
import ./resident
import ./scene
import ./sound { Letter }
import ./views

pub type Audience = everyone | only(VisitorId)

// If `is_last` is set, the connection ends after the message.
pub data Message { to: Audience, text: Text, is_last: Bool = false }

// A player's hold on a crew. `visitor` is none while the player is away, and `key` lets them back
// in.
data Seat { key: Text, visitor: VisitorId?, is_ready: Bool = false }

// There's always room for at least one player.
pub type Residents = Int where 0 <= it <= 5

pub data Settings { round_time: Duration, residents: Residents }

// A crew that has no seat is a resident.
pub type Game {
  settings: Settings,
  rng: random.Rng,
  night: Night,
  seats: Map<Letter, Seat> = Map(),
  pub readonly deadline: MonotonicTime? = none,  // When the round plays, ready or not.
  messages: List<Message> = [],
}

pub fn Game.new(seed: Int, settings: Settings) -> Game {
  var rng = random.new(seed)
  night = new_night(edit rng, settings.residents)
  Game { settings, rng, night }
}

fn new_night(edit rng: random.Rng, residents: Residents) -> Night {
  var night = Night.new(crowd.gather(rng.below(1 << 48)))
  for name in resident.names[..residents] {
    letter = night.join(name) catch _ { panic("the residents fit on an empty street") }
    night.obey(letter, :crate(Crate.all[rng.below(Crate.all.size)])) catch _ {
      panic("a new crew may choose any crate")
    }
  }

  night
}

pub fn Game.take_messages(edit self) -> List<Message> { replace(edit @messages, []) }

fn Game.tell(edit self, visitor: VisitorId, take text: Text) {
  @messages.push(Message { to: :only(visitor), text })
}

fn Game.announce(edit self, take text: Text) { @messages.push(Message { to: :everyone, text }) }

pub fn Game.handle(edit self, visitor: VisitorId, line: Str) {
  parsed = command.parse(line) catch e { return @tell(visitor, "{e.advice}\n") }
  @run(visitor, parsed) catch refusal { @tell(visitor, "{views.refusal(refusal)}\n") }
}

fn Game.run(edit self, visitor: VisitorId, parsed: Command) fails Refusal {
  // A command that's refused changes nothing, and tells nobody anything.
  claim if fails { identical(self, old self) }

  match parsed {
    :help => @tell(visitor, views.help)
    :crates => @tell(visitor, views.crates())
    :crate(crate) => @tell(visitor, views.crate(crate))
    :join(name) => @join(visitor, name)
    :resume(key) => @resume(visitor, key)
    :records => @tell(visitor, views.own_records(@night, @own_letter(visitor)))
    :studio => @tell(visitor, views.studio(@night))
    :order(order) => {
      letter = @give_order(visitor, order)
      if order is :buy(record) { @announce(views.purchase(@night, letter, record)) }
      @tell(visitor, views.status(@night, letter))
    }
    :ready => @get_ready(visitor)
    :again => {
      _ = @own_letter(visitor)
      if not @night.is_over() { fail Refusal.night_is_not_over }
      @start_another_night()
    }
    :look => @tell(visitor, @look())
    :crowd => @tell(visitor, scene.tastes(@night))
    :dancers => @tell(visitor, scene.dancers(@night))
    :dancer(name) => {
      person = @night.dancers.first_where(each => each.name.equals_no_case_ascii(name))
        else fail Refusal.no_such_dancer
      @tell(visitor, scene.story(@night, person))
    }
    :report(round) => {
      at = (round else @night.reports.size) - 1
      chosen = @night.reports.get(at) else fail Refusal.not_played_yet
      @tell(visitor, report.full(@night, chosen))
    }
  }
}

fn Game.look(self) -> Text { scene.map_key + @overview() + @what_comes_next() }

fn Game.overview(self) -> Text { scene.map(@night) + report.scores(@night) }

fn Game.what_comes_next(self) -> Text {
  match @night.next_round() {
    some(round) => views.round_call(round, @time_left())
    none => report.dawn(@night)
  }
}

// ## Seats

fn Game.letter_of(self, visitor: VisitorId) -> Letter? {
  Letter.all.first_where(letter => @seats.get(letter) is some(seat) and seat.visitor == visitor)
}

fn Game.own_letter(self, visitor: VisitorId) -> Letter fails Refusal {
  @letter_of(visitor) else fail Refusal.no_crew
}

fn Game.join(edit self, visitor: VisitorId, name: Name) fails Refusal {
  if @letter_of(visitor) is not none { fail Refusal.already_joined }
  if not @night.is_over() { return @add_crew(visitor, name) }

  // The next night may have no room, or a crew of that name, and then this one has to stay.
  var next = copy self
  next.start_another_night()
  next.add_crew(visitor, name)
  self = next
}

fn Game.add_crew(edit self, visitor: VisitorId, name: Name) fails Refusal {
  letter = @night.join(name)
  key = codec.hex(Random.bytes(16))
  @seats[letter] = Seat { key, visitor }
  @announce("{name} rolls up as crew {letter.mark()}.\n")
  @show_seat(visitor, letter)
  @tell(visitor, views.first_steps(key))
}

// A player may come back before the server has noticed that their old connection is dead, so the
// key takes the seat from whoever has it.
fn Game.resume(edit self, visitor: VisitorId, key: Str) fails Refusal {
  // A seat changes hands only for its own key.
  claim every letter, seat in old @seats { seat.key == key or @seats.get(letter) == seat }

  if @letter_of(visitor) is not none { fail Refusal.already_joined }
  letter = @seats.keys().first_where(each => sha256.constant_time_eq(@seats[each].key, key)) else {
    // Hanging up makes each guess cost a connection.
    @messages.push(Message { to: :only(visitor), text: "No crew has that key.\n", is_last: true })
    return
  }

  if @seats[letter].visitor is some(former) {
    @tell(former, "Your crew has been resumed from another connection. You're now watching.\n")
  }

  @seats[letter].visitor = visitor
  @seats[letter].is_ready = false
  @announce("{@night.crews[letter].name}'s selector is back.\n")
  @show_seat(visitor, letter)
}

fn Game.show_seat(edit self, visitor: VisitorId, letter: Letter) {
  @tell(visitor, @look() + views.status(@night, letter))
}

// Returns the crew that took the order.
fn Game.give_order(edit self, visitor: VisitorId, order: Order) -> Letter fails Refusal {
  // A visitor's order changes no crew but the one whose seat they hold.
  claim every letter: Letter {
    (old @seats).get(letter) is some(seat) and seat.visitor == visitor
      or @night.crews.get(letter) == (old @night).crews.get(letter)
  }

  own = @own_letter(visitor)
  @night.obey(own, order)
  own
}

// Before the first round a crew leaves with its player. After that it plays on without them.
pub fn Game.depart(edit self, visitor: VisitorId) {
  letter = @letter_of(visitor) else return
  name = @night.crews[letter].name
  if @night.has_begun() {
    @seats[letter].visitor = none
    @announce("{name}'s selector has stepped away.\n")
  } else {
    @seats.retain((each, _) => each != letter)
    @night.withdraw(letter)
    if not @seats.any((_, seat) => seat.is_ready) { @deadline = none }
    @announce("{name} packs up and leaves.\n")
  }

  @play_if_all_are_ready()
}

// ## Rounds

fn Game.get_ready(edit self, visitor: VisitorId) fails Refusal {
  letter = @own_letter(visitor)
  if @night.is_over() { fail Refusal.night_is_over }
  if @seats[letter].is_ready { return @tell(visitor, @waiting_text()) }

  @seats[letter].is_ready = true
  if @deadline is none { @start_clock() }
  if @night.crews[letter].next_record() is none { @tell(visitor, "Your stack will be silent.\n") }
  if not @unready().is_empty() {
    @announce("{@night.crews[letter].name} is ready. {@waiting_text()}")
  }

  @play_if_all_are_ready()
}

fn Game.start_clock(edit self) { @deadline = Clock.monotonic() + @settings.round_time }

fn Game.time_left(self) -> Duration? { @deadline.map(deadline => deadline - Clock.monotonic()) }

fn Game.waiting_text(self) -> Text { views.waiting_for(@night, @unready(), @time_left()) }

pub fn Game.play_if_time_is_up(edit self) {
  if @time_left() is some(left) and left <= 0s { @play_round() }
}

// Nobody waits for a player who's away.
fn Game.unready(self) -> List<Letter> {
  @seats.keys().filter(letter => @seats[letter].visitor is not none and not @seats[letter].is_ready)
}

fn Game.play_if_all_are_ready(edit self) {
  is_wanted = @seats.any((_, seat) => seat.visitor is not none and seat.is_ready)
  if is_wanted and @unready().is_empty() { @play_round() }
}

fn Game.play_round(edit self) {
  for letter in @night.crews.keys() {
    if not @seats.has(letter) { resident.prepare(edit @night, letter, edit @rng) }
  }

  @night.play_round()
  for _, edit seat in @seats { seat.is_ready = false }
  if @night.is_over() { @deadline = none } else { @start_clock() }
  @announce(report.brief(@night, @night.reports[@night.reports.size - 1]))
  @show_street()
}

fn Game.show_street(edit self) {
  @announce(@overview() + @what_comes_next())
  if @night.is_over() { return }
  for letter, seat in copy @seats {
    visitor = seat.visitor else continue
    @tell(visitor, views.status(@night, letter) + views.answers(@night, letter))
  }
}

// The players who are still here keep their crews' names, and start afresh with a new crowd.
fn Game.start_another_night(edit self) {
  last_night = replace(edit @night, new_night(edit @rng, @settings.residents))
  for letter, seat in replace(edit @seats, Map()) {
    if seat.visitor is none { continue }
    new_letter = @night.join(last_night.crews[letter].name) catch _ {
      panic("crews that shared one night can share the next")
    }

    @seats[new_letter] = seat
  }

  @announce("\n=== A new night, and a new crowd. ===\n")
  @show_street()
}
