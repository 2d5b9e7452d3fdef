import tasks
import ./records { Record }

type Who = ann | bo | cy

type Action =
  | join(Who)
  | order(Who, Order)
  | queue_crate(Who)
  | ready(Who)
  | again(Who)
  | depart(Who)
  | resume(Who, Letter)
  | look_around(Who)
  | type_in(Who, Text)
  | time_passes(rounds: Rounds)

type Rounds = Int where 1 <= it <= 16
type Actions = List<Action> where it.size <= 24

const public_views = ["look", "crowd", "dancers", "dancer pearl", "report", "studio", "records"]

fn id_of(who: Who) -> VisitorId { VisitorId(Int(who)) }

// Ann has joined two residents, and has queued her whole crate.
fn game_with_ann(seed: Int) -> Game {
  var game = Game.new(seed, Settings { round_time: 60s, residents: 2 })
  game.act(:join(:ann))
  game.act(:queue_crate(:ann))
  _ = game.take_messages()
  game
}

fn Game.act(edit self, action: Action) {
  match action {
    :join(who) => @handle(id_of(who), "join {who.name}")
    :order(who, order) => @run(id_of(who), :order(order)) catch _ {}
    :queue_crate(who) => if @letter_of(id_of(who)) is some(letter) {
      @act(:order(who, :queue(@night.crews[letter].records())))
    }
    :ready(who) => @handle(id_of(who), "ready")
    :again(who) => @handle(id_of(who), "again")
    :depart(who) => @depart(id_of(who))
    :resume(who, letter) => @handle(id_of(who), "resume {@seats.get(letter)?.key else "none"}")
    :look_around(who) => for view in public_views { @handle(id_of(who), view) }
    :type_in(who, line) => @handle(id_of(who), line)
    :time_passes(rounds) => for _ in 0..rounds {
      _ = tasks.sleep(60s)
      @play_if_time_is_up()
    }
  }
}

test "whatever visitors do, the street stays in order" (seed: Int, actions: Actions) {
  set_time_limit(120s)
  var game = game_with_ann(seed)
  for action in actions {
    game.act(action)
    night = game.night
    expect game.seats.all((letter, _) => night.crews.has(letter))
    expect night.crews.size == game.seats.size + 2
    expect Who.all.all(who => game.seats.count((_, seat) => seat.visitor == id_of(who)) <= 1)
    expect night.crews.values().sum(own => own.takings) <= 60 * night.reports.size

    // The clock runs all night, and stops at dawn.
    if night.has_begun() { expect (game.deadline is none) == night.is_over() }

    // Only printable text is ever sent, and a key goes to nobody but its holder.
    for message in game.take_messages() {
      expect message.text.bytes.all(byte => byte is '\n' | ' '..='~')
      for _, seat in game.seats {
        if message.text.contains(seat.key) {
          expect message.to is :only(visitor) and seat.visitor == visitor
        }
      }
    }
  }
}

// All that Bo is sent while Ann queues `secret` behind her next record and a round is played.
fn seen_by_bo(seed: Int, secret: [Record]) -> List<Text> {
  var game = game_with_ann(seed)
  game.act(:join(:bo))
  game.act(:order(:ann, :clear))
  game.act(:order(:ann, :crate(:heavy)))
  _ = game.take_messages()

  game.act(:order(:ann, :queue([Record.rent_day] + secret)))
  for action in [Action.ready(:ann), :look_around(:bo), :ready(:bo), :look_around(:bo)] {
    game.act(action)
  }

  expect game.night.reports.size == 1
  game.take_messages().filter(message => message.to != :only(id_of(:ann))).map(each => each.text)
}

test "neither a rival nor a resident can tell what's in a queue" (seed: Int) {
  expect seen_by_bo(seed, []) == seen_by_bo(seed, [:moth_echo, :deep_crossing])
}
