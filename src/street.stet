// The state that all connections share: the game, and an outbox for each visitor. Only a visitor's
// own task writes to their socket, so a slow reader holds nobody up.
import clock
import shared_state { SharedState, Table, Tx, Visitor }
import tasks
import ./game { Game, Message, VisitorId }

const max_outbox_size = 256 << 10  // Several nights' reports.
const output_added = tasks.Notify.new()
const deadline_changed = tasks.Notify.new()

// What a visitor has yet to be sent. If `is_last` is set, their connection ends after that.
pub data Outbox { text: Text = "", is_last: Bool = false }

pub shared port Shared = SharedState<Street>

pub type Street { game: Game, outboxes: Table<VisitorId, Outbox> = Table(), arrivals: Int = 0 }

fn Street.visit_tables(edit self, edit visitor: Visitor) { @outboxes.visit(edit visitor) }

pub fn new(take game: Game) -> SharedState<Street> {
  shared_state.new(Street { game }, Street.visit_tables)
}

// Makes one change to the game, and delivers what the game has to say about it.
pub fn play(change: pure fn(edit Game) allowing clock.Rerunnable) {
  shared_state.change(Shared, (street, tx) => {
    deadline = street.game.deadline
    change(edit street.game)
    if street.game.deadline != deadline { tx.wake_all(deadline_changed) }
    for message in street.game.take_messages() {
      match message.to {
        :everyone => for id in street.outboxes.keys() { street.deliver(edit tx, id, message) }
        :only(id) => street.deliver(edit tx, id, message)
      }
    }
  })
}

fn Street.deliver(edit self, edit tx: Tx, id: VisitorId, message: Message) {
  edit outbox = @outboxes.at_to_edit(id)
  if outbox.is_last { return }
  is_behind = outbox.text.size + message.text.size > max_outbox_size
  outbox.text.add(if is_behind { "You fell too far behind.\n" } else { message.text })
  outbox.is_last = is_behind or message.is_last
  tx.wake_all(output_key(id))
}

// Plays each round whose time is up, until the server stops.
pub fn keep_time() {
  while not tasks.is_canceled() {
    deadline = current_deadline()
    time_left = deadline.map(at => at - Clock.monotonic()) else forever
    _ = deadline_changed.wait_until(time_left, () => current_deadline() != deadline)
    play(game => game.play_if_time_is_up())
  }
}

fn current_deadline() -> MonotonicTime? {
  shared_state.read(Shared, street => street.game.deadline)
}

// However a connection ends, even in a panic, its Visit is dropped and the visitor departs.
pub unique type Visit { pub readonly id: VisitorId } cleanup depart(id)

pub fn arrive() -> Visit {
  id = shared_state.change(Shared, (street, _) => {
    street.arrivals += 1
    street.outboxes.put(VisitorId(street.arrivals), Outbox {})
    VisitorId(street.arrivals)
  })

  Visit { id }
}

fn depart(id: VisitorId) {
  play(game => game.depart(id))
  shared_state.change(Shared, (street, _) => street.outboxes.remove(id))
}

pub fn output_key(id: VisitorId) -> tasks.Notify { output_added.derive(Int(id)) }

pub fn has_output(id: VisitorId) -> Bool {
  shared_state.read(Shared, street => street.outboxes.at(id).text != "")
}

pub fn take_output(id: VisitorId) -> Outbox {
  shared_state.change(
    Shared,
    (street, _) => replace(edit street.outboxes.at_to_edit(id), Outbox {}),
  )
}
