// Handles one connection: it reads each line, and sends the reply.
import net
import tasks
import server/listener
import ./command
import ./views

const max_line_size = 256

pub const options: listener.Options = listener.Options {
  idle_timeout: 1h,  // Long enough to watch a whole night in silence.
  shutdown_timeout: 4s,
  files_per_connection: 0,
  limits: tasks.Limits { cpu: :per_slice(10s), memory: 4 << 20 },
}

pub fn handle_connection(edit connection: listener.Connection) {
  connection.send("Welcome to Sound System Street.\n")
  loop {
    connection.mark_idle()
    line = connection.read_line(max_line_size).utf8_lossy()
    if line.is_blank() { continue }

    // People make typing mistakes, so a bad line doesn't close the connection.
    parsed = command.parse(line) catch e {
      connection.send("{e.advice}\n")
      continue
    }

    match parsed {
      :crates => connection.send(views.crates())
      :crate(crate) => connection.send(views.crate(crate))
      :quit => return connection.send("Walk good.\n")
    }
  }
}

pub fn send_goodbye(socket: net.Conn, reason: listener.EndReason) {
  match reason {
    :full => _ = Net.write(socket, "The street is packed. Try again later.\n")
    :draining => _ = Net.write(socket, "The street is closing.\n")
    :idle => _ = Net.write(socket, "You've been quiet for an hour. Walk good.\n")
    :too_long => _ = Net.write(socket, "That line is too long.\n")
    :stopped(_) | :closed | :aborted => {}
  }
}
