// Runs the built server on real sockets. Its path is in PROGRAM, and a free port is in PORT.
import exec
import net
import settings
import unix

// Reads until `ending` has arrived, and returns all that was read.
fn read_until(client: net.Conn, ending: Str) -> Text {
  var received = List<u8>()
  while not received.contains(ending) {
    received.extend(client.next() else panic("the connection closed before {ending}"))
  }

  received.utf8_lossy()
}

fn main() {
  program = Env.get("PROGRAM") else panic("PROGRAM isn't set")
  port = settings.port("PORT") else panic("PORT isn't set")
  command = exec.any_program(program, ["--listen", "127.0.0.1:{port}"])
  :started(server) = exec.start(command, exec.Start { output: :pipe, error: :inherit })
    else panic("the server didn't start")
  if Exec.stream(server, :output)?.next() is none { panic("the server didn't start") }

  client = net.connect("127.0.0.1", port)
  client.add("crates heavy\n".bytes)
  _ = read_until(client, "Rust Chamber")

  // On Windows, :term is a kill.
  stopped = exec.stop(server, :term, 10s)
  if stopped is not :exited(0) and Process.system() is not :windows {
    panic("the server didn't stop cleanly")
  }
}
