// What the tests in this folder share. They run the real main on a simulated network and clock.
// A connection is named after its crew, as in "lion", or else after what it does.
import server/scenarios { checkpoint, close, wait, write_bytes }
import ../main { with_options }

// ## Starting a server

pub fn with_residents(count: Str, scenario: fn()) {
  with_options(["--seed", "1", "--residents", count], scenario)
}

pub fn with_server(scenario: fn()) { with_residents("0", scenario) }

pub const three: List<Text> = ["lion", "tiger", "watcher"]

// What Lion and Tiger each type after joining, and how many rounds they then play.
pub data Opening { lion: Text = "", tiger: Text = "", rounds: Int = 0 }

pub const before_round_1 = Opening {}

// Tiger has played no record, so its crew would leave with its player.
pub const after_round_1 = Opening { lion: "queue 1 2 7 8\n", rounds: 1 }

pub const at_dawn = Opening { ..after_round_1, rounds: 16 }

pub const both_have_played = Opening {
  lion: "crate heavy\nqueue 10 16 11\n",
  tiger: "crate heavy\nqueue 5\n",
  rounds: 1,
}

pub const lion_is_behind = Opening {
  lion: "crate heavy\nqueue 4 29 35\n",
  tiger: "crate jumpup\nqueue 6 31 7 36\n",
  rounds: 2,
}

// Lion and then Tiger join and play `opening`, while a third connection watches. All three have
// read what they were sent by the time that `scenario` is given the line that resumes Lion.
pub fn with_three(opening: Opening, round_time: Str = "10m", scenario: fn(Str)) {
  with_options(["--seed", "7", "--residents", "0", "--round", round_time], () => {
    resume = resume_line(send("lion", "join Lion\n{opening.lion}"))
    _ = send("tiger", "join Tiger\n{opening.tiger}")
    catch_up()
    for round in 1..=opening.rounds {
      play_together(round)
      _ = receive("watcher")
    }

    scenario(resume)
  })
}

// ## Sending and reading

// Sends text on the named connection, which stays open, and returns what arrives within a second.
pub fn send(connection: Str, text: Str) -> Text {
  write_bytes(connection, text, 1s).bytes().utf8_lossy()
}

pub fn receive(connection: Str) -> Text { send(connection, "") }

// Reads on until `words` arrive, which they have to do in time. Returns all that was read.
pub fn read_until(connection: Str, words: Str, within: Duration) -> Text {
  reply = scenarios.write_bytes_until(connection, "", within, seen => seen.bytes().contains(words))
  expect reply.bytes().utf8_lossy().contains(words)
  reply.bytes().utf8_lossy()
}

pub fn catch_up() {
  for who in three { _ = receive(who) }
}

// `speaker` types `line`, and they and the three are each sent just `heard`.
pub fn expect_all_hear(speaker: Str, line: Str, heard: Str) {
  expect send(speaker, "{line}\n") == "{heard}\n"
  for who in three {
    if who != speaker { expect receive(who) == "{heard}\n" }
  }
}

// ## Playing

// Joins as Lion, queues two records, plays the first, and returns the line that resumes the crew.
pub fn begin_night_as_lion() -> Text {
  resume_line(send("lion", "join Lion\nqueue 14 26\nready\n"))
}

pub fn resume_line(reply: Str) -> Text {
  "{reply.split('`').first_where(part => part.starts_with("resume ")) else panic("no key")}\n"
}

pub fn play_together(round: Int) {
  _ = send("lion", "ready\n")
  expect send("tiger", "ready\n").contains("round {round} of 16")
  _ = receive("lion")
}

// ## Time

// Closes a connection, and returns when it did so, in milliseconds.
pub fn drop(connection: Str) -> Int {
  at = checkpoint().at
  close(connection)
  at
}

pub fn wait_until(elapsed: Duration, since: Int) {
  wait(elapsed - Duration.from_ms(checkpoint().at - since))
}

// ## Scores

pub data Score { dancers: Int, points: Int, cash: Int }

// Each crew's name and score, from the table that `look` gives. This has a connection of its own,
// so that it reads nothing that a test is waiting for.
fn scoreboard() -> List<(Text, Score)> {
  _ = receive("onlooker")
  send("onlooker", "look\n").lines().filter(line => line.contains("$")).map(row => {
    [_, name, dancers, points, cash] = row.words().list() else panic("not a row of scores")
    (
      "{name}",
      Score { dancers: number_in(dancers), points: number_in(points), cash: number_in(cash) },
    )
  })
}

fn number_in(cell: Str) -> Int { cell.trim_prefix("$").to_int() else panic("not a number") }

pub fn score_of(name: Str) -> Score {
  (scoreboard().first_where(row => row.0 == name) else panic("no such crew")).1
}

// These are in alphabetical order.
pub fn crews_on_street() -> List<Text> { scoreboard().map(row => row.0).sorted() }

// ## Replies

pub const rule_for_words = "You can say 1 to 200 characters, each a space or printable ASCII.\n"

pub fn reports_are_kept_for(time: Str) -> Text {
  "The players are still reading tonight's reports. Try again in {time}, "
    + "or sooner if a player starts the next night with `again`.\n"
}
