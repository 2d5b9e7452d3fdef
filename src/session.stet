// Handles one connection: it passes each line to the game, and sends what's in the outbox.
import net
import sockets { OptionValue, SocketOption, Sockets }
import tasks
import server/listener
import ./command
import ./street
import ./views

const max_line_size = 256

pub const options: listener.Options = listener.Options {
  idle_timeout: 1h,  // Long enough to watch a whole night in silence, at the usual pace.
  shutdown_timeout: 4s,
  max_connections: 5000,  // An announcement wakes them all, within one connection's limits.
  files_per_connection: 0,
  memory_per_connection: 160 << 10,  // A full outbox, and another that's being sent.
  limits: tasks.Limits { cpu: :per_slice(10s), memory: 4 << 20 },
}

// The system probes a quiet link, and drops one that has answered nothing for 40 seconds. The first
// thing that's sent on it starts that count again, so a dead link lasts for 80 seconds at most.
// Retries slow down, so one that was out for 15 seconds may take 30 to answer.
const link_checks: List<(SocketOption, OptionValue)> = [
  (:keepalive_idle, :time(10s)),
  (:keepalive_interval, :time(5s)),
  (:keepalive_probes, :number(6)),
  (:user_timeout, :time(40s)),
]

pub fn handle_connection(edit connection: listener.Connection) {
  watch_for_dead_link(connection.socket)
  visit = street.arrive()
  connection.send(views.welcome)
  var is_in_long_say = false
  loop {
    outbox = street.take_output(visit.id)
    connection.send(outbox.text)
    if outbox.is_last { return }

    connection.mark_idle()
    bytes = connection.read_line_or(
      max_line_size,
      street.output_key(visit.id),
      () => street.has_output(visit.id),
    ) catch :too_long {
      // Any other long line ends the connection, but a `say` mustn't cost a player their crew.
      is_in_long_say = is_in_long_say or command.is_say(connection.buffered()[..max_line_size])
      if not is_in_long_say { fail listener.EndReason.too_long }

      // This drops only what has arrived, since no mail would go out during a wait for the rest.
      connection.skip(connection.buffered().find_or_end('\n'))
      continue
    } else continue

    if is_in_long_say {
      is_in_long_say = false
      connection.send("{command.rule_for_words}\n")
      continue
    }

    // People make typing mistakes, so a line that isn't a command doesn't close the connection.
    line = bytes.utf8_lossy()
    if command.is_quit(line) {
      street.play(game => game.depart(visit.id, :quit, Clock.monotonic()))
      return connection.send("Walk good.\n")
    }

    if not line.is_blank() {
      street.play(game => game.handle(visit.id, line, Clock.monotonic()))
    }
  }
}

fn watch_for_dead_link(socket: net.Conn) {
  for (option, value) in link_checks {
    if Sockets.set_option(socket, option, value) is :failed(why) {
      return Log.line("a dead link may be noticed late, since {option} couldn't be set: {why}")
    }
  }
}

pub fn send_goodbye(socket: net.Conn, reason: listener.EndReason) {
  match reason {
    :full => _ = Net.write(socket, "The street is packed. Try again later.\n")
    :draining => _ = Net.write(socket, "The street is closing.\n")
    :idle => _ = Net.write(socket, "You've been quiet for an hour. Walk good.\n")
    :too_long => _ = Net.write(socket, "That line is too long.\n")
    :stopped(_) | :closed | :aborted => {}
  }
}
