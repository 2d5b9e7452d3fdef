// Handles one connection: it passes each line to the game, and sends what's in the outbox.
import net
import sockets { OptionValue, SocketOption, Sockets }
import tasks
import server/listener
import ./command
import ./mail { VisitorId }
import ./street
import ./views

const max_line_size = 256

pub const options: listener.Options = listener.Options {
  idle_timeout: 1h,  // Long enough to watch a whole night in silence, at the usual pace.
  shutdown_timeout: 4s,
  max_connections: 5000,  // An announcement wakes them all, within one connection's limits.
  files_per_connection: 0,
  memory_per_connection: 160 << 10,  // A full outbox, and another that's being sent.
  limits: tasks.Limits { cpu: :per_slice(10s), memory: 4 << 20 },
}

// The system probes a quiet link, and drops one that has answered nothing for 40 seconds. The first
// thing that's sent on it starts that count again, so a dead link lasts for 80 seconds at most.
// Retries slow down, so one that was out for 15 seconds may take 30 to answer.
const link_checks: List<(SocketOption, OptionValue)> = [
  (:keepalive_idle, :time(10s)),
  (:keepalive_interval, :time(5s)),
  (:keepalive_probes, :number(6)),
  (:user_timeout, :time(40s)),
]

// What a visitor typed. A `long_say` is one that's too long for a line, and isn't kept.
type Input = line(Text) | long_say

pub fn handle_connection(edit connection: listener.Connection) {
  watch_for_dead_link(connection.socket)
  visit = street.arrive()
  connection.send(views.welcome)
  while read_input(edit connection, visit.id) is some(input) {
    match input {
      :long_say => connection.send("{command.rule_for_words}\n")
      :line(line) if line.is_blank() => {}
      :line(line) if command.is_quit(line) => {
        street.play(game => game.depart(visit.id, :quit, Clock.monotonic()))
        return connection.send("Walk good.\n")
      }
      // People make typing mistakes, so a line that isn't a command doesn't close the connection.
      :line(line) => street.play(game => game.handle(visit.id, line, Clock.monotonic()))
    }
  }
}

// This and the next two return none if the visitor's mail ends the connection first.
fn read_input(edit connection: listener.Connection, visitor: VisitorId) -> Input? {
  bytes = send_mail_until_line(edit connection, visitor) catch :too_long {
    // Any other long line ends the connection, but a `say` mustn't cost a player their crew.
    if not command.is_say(connection.buffered()[..max_line_size]) {
      fail listener.EndReason.too_long
    }

    return skip_long_say(edit connection, visitor)
  }

  Input.line((try bytes).utf8_lossy())
}

// This drops only what has arrived each time, since no mail would go out during `skip_line`.
fn skip_long_say(edit connection: listener.Connection, visitor: VisitorId) -> Input? {
  loop {
    connection.skip(connection.buffered().find_or_end('\n'))
    rest = send_mail_until_line(edit connection, visitor) catch :too_long { continue }
    return rest.map(_ => Input.long_say)
  }
}

// Sends the visitor's mail as it comes, until a whole line has arrived, and returns that line.
fn send_mail_until_line(edit connection: listener.Connection, visitor: VisitorId) -> List<u8>? {
  loop {
    outbox = street.take_output(visitor)
    connection.send(outbox.text)
    if outbox.is_last { return none }

    connection.mark_idle()
    line = connection.read_line_or(
      max_line_size,
      street.output_key(visitor),
      () => street.has_output(visitor),
    )
    if line is not none { return line }
  }
}

fn watch_for_dead_link(socket: net.Conn) {
  for (option, value) in link_checks {
    if Sockets.set_option(socket, option, value) is :failed(why) {
      return Log.line("a dead link may be noticed late, since {option} couldn't be set: {why}")
    }
  }
}

pub fn send_goodbye(socket: net.Conn, reason: listener.EndReason) {
  match reason {
    :full => _ = Net.write(socket, "The street is packed. Try again later.\n")
    :draining => _ = Net.write(socket, "The street is closing.\n")
    :idle => _ = Net.write(socket, "You've been quiet for an hour. Walk good.\n")
    :too_long => _ = Net.write(socket, "That line is too long.\n")
    :stopped(_) | :closed | :aborted => {}
  }
}
