// The state that all connections share: the game, and the mail that it sends. Only a visitor's own
// task writes to their socket, so a slow reader holds nobody up.
import clock
import shared_state { SharedState, Tx, Visitor }
import tasks
import ./game { Game, Message }
import ./mail { Mail, Outbox, VisitorId }

const output_added = tasks.Notify.new()
const alarm_changed = tasks.Notify.new()

pub shared port Shared = SharedState<Street>

// The game is Frozen so that a visitor who collects their mail doesn't copy it.
pub type Street { game: Frozen<Game>, mail: Mail = Mail.new() }

fn Street.visit_tables(edit self, edit visitor: Visitor) { @mail.visit_tables(edit visitor) }

pub fn new(take game: Game) -> SharedState<Street> {
  shared_state.new(Street { game: Frozen.of(game) }, Street.visit_tables)
}

// Makes one change to the game, and delivers what the game has to say about it.
pub fn play(change: pure fn(edit Game) allowing clock.Rerunnable) {
  shared_state.change(Shared, (street, tx) => {
    var next = copy street.game.value
    change(edit next)
    if next.next_alarm() != street.game.next_alarm() { tx.wake_all(alarm_changed) }
    for message in next.take_messages() { street.deliver(edit tx, message) }
    street.game = Frozen.of(next)
  })
}

fn Street.deliver(edit self, edit tx: Tx, message: Message) {
  match message.to {
    :everyone => {
      @mail.announce(message.text)
      for id in @mail.visitors() { tx.wake_all(output_key(id)) }
    }
    :only(id) => {
      @mail.tell(id, message.text, message.is_last)
      tx.wake_all(output_key(id))
    }
  }
}

// Plays each round and ends each wait whose time is up, until the server stops.
pub fn keep_time() {
  while not tasks.is_canceled() {
    alarm = next_alarm()
    time_left = alarm.map(at => at - Clock.monotonic()) else forever
    _ = alarm_changed.wait_until(time_left, () => next_alarm() != alarm)
    play(game => game.keep_time(Clock.monotonic()))
  }
}

fn next_alarm() -> MonotonicTime? {
  shared_state.read(Shared, street => street.game.next_alarm())
}

// However a connection ends, even in a panic, its Visit is dropped and the visitor departs. One
// who typed `quit` has given up their seat already.
pub unique type Visit { pub readonly id: VisitorId } cleanup depart(id)

pub fn arrive() -> Visit {
  Visit { id: shared_state.change(Shared, (street, _) => street.mail.add_visitor()) }
}

fn depart(id: VisitorId) {
  // This comes first, since the game may still write to them.
  play(game => game.depart(id, :lost, Clock.monotonic()))
  shared_state.change(Shared, (street, _) => street.mail.remove_visitor(id))
}

pub fn output_key(id: VisitorId) -> tasks.Notify { output_added.derive(Int(id)) }

pub fn has_output(id: VisitorId) -> Bool {
  shared_state.read(Shared, street => street.mail.has_output(id))
}

pub fn take_output(id: VisitorId) -> Outbox {
  shared_state.change(Shared, (street, _) => street.mail.take_output(id))
}
