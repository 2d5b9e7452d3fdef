// Runs the built server on real sockets. Its path is in PROGRAM, and a free port is in PORT.
import exec
import net
import settings
import unix

// Reads until `ending` has arrived, and returns all that was read.
fn read_until(client: net.Conn, ending: Str) -> Text {
  var received = List<u8>()
  while not received.contains(ending) {
    received.extend(client.next() else panic("the connection closed before {ending}"))
  }

  received.utf8_lossy()
}

fn main() {
  program = Env.get("PROGRAM") else panic("PROGRAM isn't set")
  port = settings.port("PORT") else panic("PORT isn't set")
  command = exec.any_program(program, ["--listen", "127.0.0.1:{port}", "--residents", "5"])
  :started(server) = exec.start(command, exec.Start { output: :pipe, error: :inherit })
    else panic("the server didn't start")
  if Exec.stream(server, :output)?.next() is none { panic("the server didn't start") }

  // A busy server welcomes its connections in any order, and each only watches from then on.
  var audience = List<net.Conn>()
  for _ in 0..600 { audience.push(net.connect("127.0.0.1", port)) }
  for visitor in audience { _ = read_until(visitor, "Or stay and watch.\n") }

  // A full street plays ten nights, in front of hundreds who read nothing more until it's over.
  var player = net.connect("127.0.0.1", port)
  player.add("join Lion\n".bytes)
  greeting = read_until(player, "say `ready`.")
  resume = greeting.split('`').first_where(part => part.starts_with("resume ")) else panic("no key")
  for _ in 0..10 {
    player.add("queue{" 1".repeat(120)}\n".bytes)
    player.add("cut ferry dub {"x".repeat(242)}\ncrate heavy\nqueue 10 16 11 5 4 35 34 29\n".bytes)
    for round in 1..=16 {
      player.add("cut ferry dub Ironwood\nnext {49 + round % 3}\nready\n".bytes)
      _ = read_until(player, "round {round} of 16")
    }

    latecomer = net.connect("127.0.0.1", port)
    latecomer.add("join Thunder\n".bytes)
    _ = read_until(latecomer, "still reading")

    // With no player left, a join copies the whole night, within its connection's memory limit.
    player.add("quit\n".bytes)
    _ = read_until(player, "Walk good.")
    latecomer.add("join Duchess\n".bytes)
    _ = read_until(latecomer, "Another crew has that name.")

    player = latecomer
    player.add("{resume}\nreport 16\ndancers\ndancer pearl\nrecords\nstudio\nagain\n".bytes)
    _ = read_until(player, "A new night")
  }

  // The longest words go out as fast as they're allowed, and far longer ones are only refused.
  words = "x".repeat(200)
  player.add("say {words}\n".repeat(99).bytes)
  player.add("say {words.repeat(50_000)}\nsay Walk good\n".bytes)
  _ = read_until(player, "printable ASCII.\nLion on the mike: Walk good\n")

  for visitor in audience {
    heard = read_until(visitor, "Lion on the mike: Walk good\n")
    if heard.count("The sun is up.") != 10 or heard.count("Lion on the mike: {words}\n") != 99 {
      panic("a watcher missed something")
    }
  }

  // On Windows, :term is a kill.
  stopped = exec.stop(server, :term, 10s)
  if stopped is not :exited(0) and Process.system() is not :windows {
    panic("the server didn't stop cleanly")
  }
}
