import tasks
import ./dancer { Dancer }
import ./mail { Mail }
import ./records { Riddim, Selection, Style }

type Who = ann | bo | cy

type Action =
  | join(Who)
  | order(Who, Order)
  | queue_crate(Who)
  | cut(Who, Riddim, Style, rival: Letter)
  | ready(Who)
  | again(Who)
  | depart(Who, Departure)
  | resume(Who, Letter)
  | say(Who, Text)
  | look_around(Who)
  | type_in(Who, Text)
  | time_passes(rounds: Rounds)

type Rounds = Int where 1 <= it <= 16
type Actions = List<Action> where it.size <= 24

const usual_round_time = 60s
const public_views = ["look", "crowd", "dancers", "dancer pearl", "report", "studio", "records"]

fn id_of(who: Who) -> VisitorId { VisitorId(Int(who)) }

fn new_game(seed: Int, residents: Residents, round_time: Duration = usual_round_time) -> Game {
  Game.new(seed, Settings { round_time, residents }, Clock.monotonic())
}

// Ann has joined two residents, and has queued her whole crate.
fn game_with_ann(seed: Int) -> Game {
  var game = new_game(seed, residents: 2)
  game.act(:join(:ann))
  game.act(:queue_crate(:ann))
  _ = game.take_messages()
  game
}

fn Game.type_in(edit self, visitor: VisitorId, line: Str) {
  @handle(visitor, line, Clock.monotonic())
}

fn Game.act(edit self, action: Action) {
  match action {
    :join(who) => @type_in(id_of(who), "join {who.name}")
    :order(who, order) => @run(id_of(who), :order(order), Clock.monotonic()) catch _ {}
    :queue_crate(who) => if @letter_of(id_of(who)) is some(letter) {
      @act(:order(who, :queue(@night.crews[letter].records().map(record => record.selection()))))
    }
    :cut(who, riddim, style, rival) =>
      @type_in(id_of(who), "cut {riddim} {style} {@night.crews.get(rival)?.name else "nobody"}")
    :ready(who) => @type_in(id_of(who), "ready")
    :again(who) => @type_in(id_of(who), "again")
    :depart(who, departure) => @depart(id_of(who), departure, Clock.monotonic())
    :resume(who, letter) => @type_in(id_of(who), "resume {@seats.get(letter)?.key else "none"}")
    :say(who, text) => @type_in(id_of(who), "say {text}")
    :look_around(who) => for view in public_views { @type_in(id_of(who), view) }
    :type_in(who, line) => @type_in(id_of(who), line)
    :time_passes(rounds) => for _ in 0..rounds { pass_a_round(due => @wake_at(due)) }
  }
}

// ## Passing time
// The games in a test share one simulated clock, and each notices the time only when it's woken.

fn sleep_until(time: MonotonicTime) { _ = tasks.sleep(time - Clock.monotonic()) }

fn Game.wake_at(edit self, time: MonotonicTime) {
  sleep_until(time)
  @keep_time(time)
}

// As on the server, the game is woken only when it has asked to be.
fn Game.let_pass(edit self, time: Duration) {
  end = Clock.monotonic() + time
  while @next_alarm() is some(alarm) and alarm <= end { @wake_at(alarm) }
  sleep_until(end)
}

// Has the games woken once, a round's time from now, so that a running clock plays just one round.
fn pass_a_round(wake_games_at: fn(MonotonicTime)) {
  due = Clock.monotonic() + usual_round_time
  wake_games_at(due)

  // Without this, a test's next `ready` would be refused as too late for that round.
  sleep_until(due + late_ready_period)
}

// ## Any night

test "whatever visitors do, the street stays in order" (seed: Int, actions: Actions) {
  set_time_limit(120s)
  var game = game_with_ann(seed)
  for action in actions {
    game.act(action)
    night = game.night
    expect game.seats.all((letter, _) => night.crews.has(letter))
    expect night.crews.size == game.seats.size + 2
    expect Who.all.all(who => game.seats.count((_, seat) => seat.visitor == id_of(who)) <= 1)
    expect night.crews.values().sum(own => own.takings) <= 60 * night.reports.size

    // A crew counts as having played just if a report says so, and no other crew is referred to.
    played = Set.of(night.reports.flat_map(past => past.plays.map(play => play.crew)))
    expect played == Set.of(night.crews.keys().filter(letter => night.crews[letter].has_played))
    expect night.dancers.all(person => person.crew is not some(letter) or played.has(letter))
    for letter, own in night.crews {
      expect own.own_specials().all(special => played.has(letter) and played.has(special.rival))
    }

    // The clock runs all night, and stops at dawn.
    if night.has_begun() { expect (game.deadline is none) == night.is_over() }

    // Only printable text is ever sent, and a key goes to nobody but its holder.
    for message in game.take_messages() {
      expect message.text.bytes.all(byte => byte is '\n' | ' '..='~')
      for _, seat in game.seats {
        if message.text.contains(seat.key) {
          expect message.to is :only(visitor) and seat.visitor == visitor
        }
      }
    }
  }
}

// All that Bo is sent while Ann queues `secret` behind her next record and a round is played.
fn seen_by_bo(seed: Int, secret: [Selection]) -> List<Text> {
  var game = game_with_ann(seed)
  game.act(:join(:bo))
  game.act(:order(:ann, :clear))
  game.act(:order(:ann, :crate(:heavy)))
  _ = game.take_messages()

  game.act(:order(:ann, :queue([Selection.listed(:rent_day)] + secret)))
  for action in [Action.ready(:ann), :look_around(:bo), :ready(:bo), :look_around(:bo)] {
    game.act(action)
  }

  expect game.night.reports.size == 1
  game.take_messages().filter(message => message.to != :only(id_of(:ann))).map(each => each.text)
}

test "neither a rival nor a resident can tell what's in a queue" (seed: Int) {
  expect seen_by_bo(seed, []) == seen_by_bo(seed, [:listed(:moth_echo), :listed(:deep_crossing)])
}

test "a key is 32 hex digits that the seed doesn't give away" (seed: Int) {
  (first, second) = (game_with_ann(seed).seats[:c].key, game_with_ann(seed).seats[:c].key)
  expect first.size == 32 and first != second
}

test "on most nights a resident plays a special, from round 8 on, against a crew that was ahead" {
  var nights_with_one = 0
  for seed in 1..=20 {
    var game = new_game(seed, residents: 3)
    game.act(:join(:ann))
    for _ in 0..16 {
      before = copy game.night.crews
      game.act(:ready(:ann))
      for letter, was in before {
        for special in game.night.crews[letter].own_specials()[was.own_specials().size..] {
          expect before[special.rival].points > was.points
        }
      }
    }

    first = game.night.reports.first_where(
      past => report.full(game.night, past).contains("SPECIAL")
    ) else continue
    expect first.round >= 8
    nights_with_one += 1
  }

  expect nights_with_one > 10
}

// ## Who is waited for
// A plain model of when rounds play, when nights end and which crews stay. Its times count from
// the start of the test.

type Whereabouts = here | lost(at: Duration) | gone

data Player {
  whereabouts: Whereabouts = :here,
  has_queued: Bool = false,
  has_played: Bool = false,
  is_ready: Bool = false,
}

data Model {
  round_time: Duration,
  now: Duration = 0s,
  round_due: Duration? = none,
  no_ready_until: Duration = 0s,
  latest_round_at: Duration = 0s,
  rounds: Int = 0,
  players: Map<Who, Player> = Map(),
}

type Deed = join | queue | ready | again | drop | quit | resume
type Event = one(Who, Deed) | all_but(Who, Deed) | pause(Ticks) | moment(Halves) | next_round
type Events = List<Event> where it.size <= 24

// Time passes ten seconds or half a second at a time, so that things often fall due together.
type Ticks = Int where 1 <= it <= 13
type Halves = Int where 1 <= it <= 4

fn Model.is_awaited(self, player: Player) -> Bool {
  player.whereabouts is :lost(at) and @now < at + 2m
}

fn Model.may_start_afresh(self) -> Bool {
  @rounds == 16 and not @players.any((_, player) => @is_awaited(player))
}

fn Model.start_afresh(edit self) {
  @rounds = 0
  @players.retain((_, player) => player.whereabouts is :here)
  for _, edit player in @players { player = Player {} }
}

fn Model.act(edit self, who: Who, deed: Deed) {
  is_here = @players.get(who)?.whereabouts == :here
  if is_here == (deed is :join | :resume) { return }
  match deed {
    :join => {
      is_anyone_reading =
        @now < @latest_round_at + 2m and @players.any((_, player) => player.whereabouts is :here)
      if @may_start_afresh() and not is_anyone_reading { @start_afresh() }
      if @rounds < 16 and not @players.has(who) { @players[who] = Player {} }
    }
    :resume => if @players.has(who) {
      @players[who] = Player { ..@players[who], whereabouts: :here, is_ready: false }
    }
    :queue => @players[who].has_queued = true
    :ready => if @rounds < 16 and @now >= @no_ready_until {
      @players[who].is_ready = true
      if @round_due is none { @round_due = @now + @round_time }
    }
    :again => if @may_start_afresh() { @start_afresh() }
    :drop | :quit => if @players[who].has_played {
      @players[who].whereabouts = if deed is :drop and @rounds < 16 { :lost(@now) } else { :gone }
    } else {
      @players.swap_remove(who)
    }
  }

  if @rounds == 0 and not @players.any((_, player) => player.is_ready) { @round_due = none }
  @play_if_due()
}

fn Model.play_if_due(edit self) {
  counted = @players.values().filter(player => player.whereabouts is :here or @is_awaited(player))
  are_all_ready = not counted.is_empty() and counted.all(player => player.is_ready)
  is_time_up = @round_due is some(due) and due <= @now
  if not are_all_ready and not is_time_up { return }

  @rounds += 1
  @latest_round_at = @now
  if is_time_up and @rounds < 16 { @no_ready_until = @now + 2s }
  @round_due = if @rounds < 16 { @now + @round_time } else { none }
  for _, edit player in @players {
    player.is_ready = false
    player.has_played = player.has_queued
  }
}

fn Model.pass_half_a_second(edit self) {
  @now += 500ms
  @play_if_due()
}

// How long the next round would take to play if nobody did anything, found by waiting for it.
fn Model.time_until_round(self) -> Duration? {
  if @round_due is none { return none }
  var later = copy self
  while later.rounds == @rounds { later.pass_half_a_second() }
  later.now - @now
}

fn Game.do_deed(edit self, who: Who, deed: Deed) {
  own = @night.crews.keys().first_where(letter => @night.crews[letter].name == who.name)
  @act(match deed {
    :join => :join(who)
    :queue => :queue_crate(who)
    :ready => :ready(who)
    :again => :again(who)
    :drop => :depart(who, :lost)
    :quit => :depart(who, :quit)
    :resume => :resume(who, own else return)
  })
}

fn Model.expect_like(self, game: Game) {
  expect game.night.reports.size == @rounds
  expect game.night.crews.map((_, own) => "{own.name}").sorted()
    == @players.map((who, _) => "{who.name}").sorted()
  expect game.deadline == @round_due.map(due => Clock.monotonic() + (due - @now))
  expect game.time_left(Clock.monotonic()) == @time_until_round()
  expect game.seats.count((_, seat) => seat.is_ready)
    == @players.count((_, player) => player.is_ready)
}

fn Model.wait_with(edit self, edit game: Game, time: Duration) {
  for _ in 0..time / 500ms { @pass_half_a_second() }
  game.let_pass(time)
  @expect_like(game)
}

fn Model.follow(edit self, edit game: Game, event: Event) {
  match event {
    :one(who, deed) => {
      @act(who, deed)
      game.do_deed(who, deed)
      @expect_like(game)
    }
    :all_but(left_out, deed) => for who in Who.all {
      if who != left_out { @follow(edit game, :one(who, deed)) }
    }
    :pause(ticks) => for _ in 0..ticks { @wait_with(edit game, 10s) }
    :moment(halves) => @wait_with(edit game, 500ms * halves)
    :next_round => if @time_until_round() is some(time) { @wait_with(edit game, time) }
  }
}

table Pace | round_time: Duration {
  frantic  | 1s
  quick    | 20s
  usual    | 60s
  slow     | 10m
}

type Stage = dusk | early | late | last_round | dawn

test "however players come and go, the street waits for just those that it should" (
  pace: Pace,
  stage: Stage,
  events: Events,
) {
  set_time_limit(120s)
  var model = Model { round_time: pace.round_time }
  var game = new_game(1, residents: 0, round_time: pace.round_time)
  for deed in [Deed.join, :queue] { model.follow(edit game, :all_but(:cy, deed)) }
  for _ in 0..match stage {
    :dusk => 0
    :early => 1
    :late => 14
    :last_round => 15
    :dawn => 16
  } {
    model.follow(edit game, :all_but(:cy, :ready))
  }

  for event in events + [Event.pause(13), :one(:cy, :join)] { model.follow(edit game, event) }
}

// Drawn events seldom leave a round hanging on a wait, so this tries every way for three players.
test "whoever is ready, lost or gone, a round plays just when the countdown said" {
  set_time_limit(120s)
  round_time = each(130s, 10m)
  gap = each(0s, 10s)
  var model = Model { round_time }, game = new_game(1, residents: 0, round_time: round_time)
  for deed in [Deed.join, :queue, :ready] {
    for who in Who.all { model.follow(edit game, :one(who, deed)) }
  }

  for who in Who.all {
    deeds: List<Deed> = each([], [:drop], [:quit], [:ready], [:ready, :drop], [:ready, :quit])
    for deed in deeds { model.follow(edit game, :one(who, deed)) }
    model.wait_with(edit game, gap)
  }

  model.follow(edit game, :next_round)
}

// ## Seeds

// Ann gives `orders`, plays the night out, and starts another.
fn second_crowd(orders: [Text]) -> List<Dancer> {
  var game = new_game(7, residents: 2)
  for line in ["join Lion"] + orders + List.filled(16, "ready") + ["again"] {
    game.type_in(id_of(:ann), line)
  }

  expect not game.night.has_begun()
  game.night.dancers
}

test "a seed gives the same second crowd, whether or not a player played on the first night" {
  expect second_crowd([]) == second_crowd(["crate heavy", "queue 4 5 10 11 16 17"])
}

test "whatever visitors do, each night's crowd depends on the seed alone" (
  seed: Int,
  actions: Actions,
) {
  set_time_limit(120s)
  var busy = game_with_ann(seed), quiet = game_with_ann(seed), nights = 1

  // This reaches another night from wherever the actions leave off.
  ending = Who.all.map(who => Action.depart(who, :quit))
    + [Action.join(:ann), :ready(:ann), :time_passes(16), :again(:ann), :join(:ann)]
  for action in actions + ending {
    busy.act(action)
    if not busy.take_messages().any(message => message.text.contains("A new night")) { continue }

    nights += 1
    while not quiet.night.is_over() { quiet.act(:ready(:ann)) }
    quiet.act(:again(:ann))
    expect busy.night.dancers == quiet.night.dancers
  }

  expect nights > 1
}

// ## Pests

// What a visitor can do without another player's key.
type Prank = join | resume | ready | again | rant | depart(Departure) | order(Order) | type_in(Text)
type Pranks = List<Prank> where it.size <= 4
type RoundsPlayed = Int where 0 <= it <= 16

fn Game.play_prank(edit self, who: Who, prank: Prank) {
  @act(match prank {
    :join => :join(who)
    :resume => :resume(who, :d)  // Ann is crew C, and Bo brought this one.
    :ready => :ready(who)
    :again => :again(who)
    :rant => :say(who, "x".repeat(200))
    :depart(departure) => :depart(who, departure)
    :order(order) => :order(who, order)
    :type_in(line) => :type_in(who, line)
  })
}

test "however much others do in an instant, it can't put a player too far behind" (
  rounds: RoundsPlayed,
  pranks: Pranks,
) {
  set_time_limit(120s)
  var game = game_with_ann(1), post = Mail.new()
  game.act(:join(:bo))
  if rounds > 0 {
    for action in [Action.ready(:ann), :time_passes(rounds)] { game.act(action) }
  }

  _ = game.take_messages()
  for _ in 0..150 {
    for who in [Who.bo, :cy] {
      for prank in pranks { game.play_prank(who, prank) }
    }
  }

  ann = post.add_visitor()
  for message in game.take_messages() {
    match message.to {
      :everyone => post.announce(message.text)
      :only(id) => if id == id_of(:ann) { post.tell(ann, message.text) }
    }
  }

  expect not post.take_output(ann).is_last
}

// ## Two worlds
// Two games differ only in the queue of the crew that Ann brought, and in their keys. Whatever is
// done in both, nobody but that crew's player may be sent anything different.

type Worlds { first: Game, second: Game }

// `Pick` is a position among a crew's own records.
type Pick = Int where 0 <= it < 12
type QueueChange = clear | queue(Pick) | next(Pick) | fill(Pick)
type QueueChanges = List<QueueChange> where it.size <= 3

type Step =
  | in_both(Action)
  | in_secret(first: QueueChanges, second: QueueChanges)
  | same_next_record(Pick)

type Steps = List<Step> where it.size <= 12

// Every command, with every record's number.
const probes: List<Text> = [
  "help",
  "crates",
  "crates heavy",
  "join Zed",
  "join ann",
  "resume 0",
  "records",
  "studio",
  "crate heavy",
  "stack 26",
  "stack 36",
  "aim east",
  "clear",
  "ready",
  "again",
  "say Pull up!",
  "look",
  "crowd",
  "dancers",
  "dancer pearl",
  "dancer nobody",
  "report",
  "report 1",
  "report 16",
  "nonsense",
  "cut",
  "cut ferry dub ann",
  "cut ferry dub Ironwood",
  "cut zinc ska Duchess",
] + ["queue", "next", "buy"].flat_map(verb => List.filled_by(52, at => "{verb} {at + 1}"))

fn Worlds.new(seed: Int) -> Worlds {
  var worlds = Worlds { first: game_with_ann(seed), second: game_with_ann(seed) }
  worlds.act(:join(:bo))
  worlds
}

fn Game.secret_crew(self) -> Letter? {
  @night.crews.keys().first_where(letter => @night.crews[letter].name == "ann")
}

fn Game.insider(self) -> VisitorId? { (try @seats.get(try @secret_crew())).visitor }

fn Game.change_queue(edit self, changes: [QueueChange]) {
  (letter, visitor) = (@secret_crew() else return, @insider() else return)
  numbers = @night.crews[letter].records().map(record => record.number())
  for change in changes {
    @type_in(visitor, match change {
      :clear => "clear"
      :queue(pick) => "queue {numbers[pick]}"
      :next(pick) => "next {numbers[pick]}"
      :fill(pick) => "queue{" {numbers[pick]}".repeat(16)}"
    })
  }
}

// A key is blanked only where it's sent to its own player.
fn Game.take_outsiders_messages(edit self) -> List<Message> {
  var messages = @take_messages()
  messages.retain(message => message.to is not :only(id) or id != @insider())
  for edit message in messages {
    :only(id) = message.to else continue
    if @letter_of(id) is some(letter) {
      message.text = message.text.replace(@seats[letter].key, "")
    }
  }

  messages
}

// What each of the other crews had set up for the latest round, and played in it.
fn Game.rivals_choices(self) -> List<Text> {
  plays = @night.reports.last()?.plays else []
  @night.crews.keys().filter(letter => letter != @secret_crew()).map(letter => {
    own = @night.crews[letter]
    "{own.stack} {own.exclusives} {plays.filter(play => play.crew == letter)}"
  })
}

fn Worlds.expect_alike(edit self) {
  var first = @first.take_outsiders_messages(), second = @second.take_outsiders_messages()
  expect @first.rivals_choices() == @second.rivals_choices()
  expect @first.deadline == @second.deadline

  // Playing a record gives it away, but only from that round's report on.
  if @first.night.reports.last()?.plays != @second.night.reports.last()?.plays {
    at = first.find_where(message => message.text.contains(" of 16 ===")) else panic("no report")
    first.truncate(at)
    second.truncate(at)
    @second.night = @first.night
  }

  expect first == second
}

fn Worlds.in_both(edit self, change: fn(edit Game)) {
  change(edit @first)
  change(edit @second)
  @expect_alike()
}

fn Worlds.act(edit self, action: Action) {
  :time_passes(rounds) = action else return @in_both(game => game.act(action))
  for _ in 0..rounds { pass_a_round(due => @in_both(game => game.wake_at(due))) }
}

fn Worlds.take_step(edit self, step: Step) {
  match step {
    :in_both(action) => @act(action)
    :same_next_record(pick) => @in_both(game => game.change_queue([:next(pick)]))
    :in_secret(first, second) => {
      @first.change_queue(first)
      @second.change_queue(second)
      @expect_alike()
    }
  }
}

test "whatever visitors do, a queue shows only as its records are played" (
  seed: Int,
  steps: Steps,
) {
  set_time_limit(120s)
  var worlds = Worlds.new(seed)
  worlds.take_step(:in_secret([], [:clear, :queue(5)]))
  for step in steps { worlds.take_step(step) }
}

test "no command tells a rival or a visitor a crew's next record, or whether it has one" {
  set_time_limit(120s)
  var worlds = Worlds.new(each(1, 2))
  rounds_played = each(0, 5, 15)
  if rounds_played > 0 {
    for action in [Action.queue_crate(:bo), :ready(:ann), :time_passes(rounds_played)] {
      worlds.act(action)
    }
  }

  other: QueueChanges = each([:clear], [:clear, :queue(7)], [:clear, :fill(0)])
  worlds.take_step(:in_secret([:clear, :queue(0), :queue(3)], other))
  worlds.act(
    each(Action.look_around(:ann), :ready(:ann), :depart(:ann, :lost), :depart(:ann, :quit))
  )
  for who in [Who.bo, :cy] {
    for line in probes {
      var trial = copy worlds
      trial.in_both(game => game.type_in(id_of(who), line))
    }
  }
}

test "a resident's choices don't depend on the record that a rival is about to play" (seed: Int) {
  set_time_limit(120s)
  var worlds = Worlds.new(seed)
  worlds.act(:ready(:ann))
  for round in 0..16 {
    other: QueueChanges = if round % 4 == 3 { [:clear] } else { [:next((round + 5) % 12)] }
    worlds.take_step(:in_secret([:next(round % 12)], other))
    worlds.act(:time_passes(1))
  }

  expect worlds.first.night.is_over()
}

// ## Two worlds that differ in a special

// The rival is a position among the crews that are ahead.
data Secret { riddim: Riddim, style: Style, rival: Pick }

fn Game.cut_in_secret(edit self, letter: Letter, secret: Secret) {
  ahead = @night.crews.values().filter(other => other.points > @night.crews[letter].points)
  order = Order.cut(secret.riddim, secret.style, ahead[secret.rival % ahead.size].name)
  match @seats.get(letter) {
    some(seat) =>
      @run(seat.visitor else panic("its player is here"), :order(order), Clock.monotonic())
    none => @night.obey(letter, order)
  }
}

// Whether a crew could cut its first special, and would have a choice of rivals.
fn Game.has_a_choice(self, letter: Letter) -> Bool {
  own = @night.crews[letter]
  own.cash >= 20 and @night.crews.count((_, other) => other.points > own.points) >= 2
}

// Five rounds have been played, on the first seed from `seed` on that leaves this crew a choice.
fn Worlds.with_secrets(seed: u32, letter: Letter, first: Secret, second: Secret) -> Worlds {
  for each_seed in Int(seed)..Int(seed) + 100 {
    var worlds = Worlds.new(each_seed)
    for action in [Action.queue_crate(:bo), :ready(:ann), :time_passes(5)] { worlds.act(action) }
    if not worlds.first.has_a_choice(letter) { continue }

    worlds.first.cut_in_secret(letter, first)
    worlds.second.cut_in_secret(letter, second)
    worlds.expect_alike()
    return worlds
  }

  panic("that crew is never behind")
}

const one_secret = Secret { riddim: :ferry, style: :dub, rival: 0 }
const another_secret = Secret { riddim: :zinc, style: :ska, rival: 1 }

test "whatever visitors do, a special shows only when it's played" (
  seed: u32,
  first: Secret,
  second: Secret,
  actions: Actions,
) {
  set_time_limit(120s)
  var worlds = Worlds.with_secrets(seed, :c, first, second)
  ending = [
    Action.time_passes(2),
    :order(:ann, :next(:special(:first))),
    :look_around(:bo),
    :time_passes(1),
  ]
  for action in actions + ending { worlds.act(action) }
}

test "no command tells a rival or a visitor about a special, whether it's pressed, ready or queued" {
  set_time_limit(120s)
  var worlds = Worlds.with_secrets(1, :c, one_secret, another_secret)
  for action in [Action.look_around(:ann), :time_passes(1), :order(:ann, :next(:special(:first)))] {
    worlds.act(action)
    for who in [Who.bo, :cy] {
      for line in probes {
        var trial = copy worlds
        trial.in_both(game => game.type_in(id_of(who), line))
      }
    }
  }

  expect worlds.first.night.crews[:c].next_record() != worlds.second.night.crews[:c].next_record()
}

test "a resident's special changes nothing that's sent, or that any resident does, until it plays" (
  seed: u32,
) {
  set_time_limit(120s)
  var worlds = Worlds.with_secrets(seed, :a, one_secret, another_secret)
  while not worlds.first.night.is_over() {
    // This secret isn't Ann's, so the comparison that `Worlds.act` makes wouldn't fit.
    pass_a_round(due => {
      worlds.first.wake_at(due)
      worlds.second.wake_at(due)
    })

    (first, second) = (worlds.first.latest_plays(), worlds.second.latest_plays())
    expect first[1..] == second[1..]
    if [first[0], second[0]].any(play => play.record.number() == 49) { return }
    expect worlds.first.take_messages() == worlds.second.take_messages()
  }
}

fn Game.latest_plays(self) -> List<sound.Play> { @night.reports[@night.reports.size - 1].plays }
