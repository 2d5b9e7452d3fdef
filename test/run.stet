// Runs the built server on real sockets. Its path is in PROGRAM, and a free port is in PORT.
import exec
import net
import settings
import unix

const watchers = 600
const nights = 10
const lines_of_talk = 99  // With the last word, that's all that a crew may say at once.
const longest_words = "x".repeat(200)
const last_word = "Lion on the mike: Walk good\n"

// A full street plays and talks, in front of hundreds who read nothing until it's over.
fn main() {
  port = settings.port("PORT") else panic("PORT isn't set")
  server = start_server(port)
  audience = gather_audience(port)

  var lion = net.connect("127.0.0.1", port)
  resume = join_as_lion(lion)
  for _ in 0..nights {
    play_night_with_longest_lines(lion)
    latecomer = net.connect("127.0.0.1", port)
    check_reports_are_kept_from(latecomer)
    quit(lion)
    check_refused_join_fits_in_memory(latecomer)

    lion = latecomer
    resume_and_start_another_night(lion, resume)
  }

  check_longest_talk(lion)
  check_nothing_was_missed(audience)
  check_clean_stop(server)
}

fn start_server(port: net.Port) -> exec.Child {
  program = Env.get("PROGRAM") else panic("PROGRAM isn't set")
  command = exec.any_program(program, ["--listen", "127.0.0.1:{port}", "--residents", "5"])
  :started(server) = exec.start(command, exec.Start { output: :pipe, error: :inherit })
    else panic("the server didn't start")
  if Exec.stream(server, :output)?.next() is none { panic("the server didn't start") }
  server
}

// A busy server welcomes its connections in any order, and each only watches from then on.
fn gather_audience(port: net.Port) -> List<net.Conn> {
  var audience = List<net.Conn>()
  for _ in 0..watchers { audience.push(net.connect("127.0.0.1", port)) }
  for watcher in audience { _ = read_until(watcher, "Or stay and watch.\n") }
  audience
}

// Returns the command that resumes the crew.
fn join_as_lion(lion: net.Conn) -> Text {
  greeting = send(lion, "join Lion\n", until: "say `ready`.")
  greeting.split('`').first_where(part => part.starts_with("resume ")) else panic("no key")
}

fn play_night_with_longest_lines(lion: net.Conn) {
  lion.add("queue{" 1".repeat(120)}\n".bytes)
  lion.add("cut ferry dub {"x".repeat(242)}\ncrate heavy\nqueue 10 16 11 5 4 35 34 29\n".bytes)
  for round in 1..=16 {
    orders = "cut ferry dub Ironwood\nnext {49 + round % 3}\nready\n"
    _ = send(lion, orders, until: "round {round} of 16")
  }
}

fn check_reports_are_kept_from(latecomer: net.Conn) {
  _ = send(latecomer, "join Thunder\n", until: "still reading")
}

fn quit(lion: net.Conn) { _ = send(lion, "quit\n", until: "Walk good.") }

// With no player left, a join copies the whole night, within its connection's memory limit.
fn check_refused_join_fits_in_memory(latecomer: net.Conn) {
  _ = send(latecomer, "join Duchess\n", until: "Another crew has that name.")
}

// On the way, this asks for the views that are largest at dawn.
fn resume_and_start_another_night(lion: net.Conn, resume: Str) {
  views = "report 16\ndancers\ndancer pearl\nrecords\nstudio\n"
  _ = send(lion, "{resume}\n{views}again\n", until: "A new night")
}

// The longest words go out as fast as they're allowed, and far longer ones are only refused.
fn check_longest_talk(lion: net.Conn) {
  lion.add("say {longest_words}\n".repeat(lines_of_talk).bytes)
  too_long = "say {longest_words.repeat(50_000)}\n"
  _ = send(lion, "{too_long}say Walk good\n", until: "printable ASCII.\n{last_word}")
}

fn check_nothing_was_missed(audience: [net.Conn]) {
  for watcher in audience {
    heard = read_until(watcher, last_word)
    if heard.count("The sun is up.") != nights { panic("a watcher missed a dawn") }
    if heard.count("Lion on the mike: {longest_words}\n") != lines_of_talk {
      panic("a watcher missed some talk")
    }
  }
}

// On Windows, :term is a kill.
fn check_clean_stop(server: exec.Child) {
  stopped = exec.stop(server, :term, 10s)
  if stopped is not :exited(0) and Process.system() is not :windows {
    panic("the server didn't stop cleanly")
  }
}

fn send(client: net.Conn, text: Str, until: Str) -> Text {
  client.add(text.bytes)
  read_until(client, until)
}

// Reads until `ending` has arrived, and returns all that was read.
fn read_until(client: net.Conn, ending: Str) -> Text {
  var received = List<u8>()
  while not received.contains(ending) {
    received.extend(client.next() else panic("the connection closed before {ending}"))
  }

  received.utf8_lossy()
}
