// These tests run the real main on a simulated network and clock.
import tasks
import server/scenarios { checkpoint, close, send_sigterm, wait, write_bytes }
import ./views
import ./scenarios/helpers {
  Score, at_dawn, before_round_1, begin_night_as_lion, both_have_played, catch_up, crews_on_street,
  drop, expect_all_hear, lion_is_behind, play_together, receive, reports_are_kept_for, resume_line,
  rule_for_words, score_of, send, three, wait_until, with_residents, with_server, with_three,
}

// Runs `scenario` against a server that was started with these options.
pub fn with_options(options: List<Text>, scenario: fn()) {
  address: List<Text> = ["--listen", "127.0.0.1:8090"]
  scenarios.run(main, settings: address + options, scenario)
}

test "a visitor can look through the crates, and a typing mistake does no harm" with scenarios {
  with_server(() => {
    expect receive("visitor").starts_with("Welcome to Sound System Street")
    expect send("visitor", "crates\n").contains("  heavy       roots and dub\n")
    expect send("visitor", "craets\n").starts_with("That isn't a command.")
    expect send("visitor", "\n  CRATES Heavy\r\n").contains("Rust Chamber")

    reply = write_bytes("visitor", "quit\n", 1s)
    expect reply.bytes() == "Walk good.\n" and reply.is_closed()
  })
}

test "a player sets up a crew, and orders need one" with scenarios {
  with_server(() => {
    expect send("lion", "aim west\n").ends_with("You need a crew for that. Try `join NAME`.\n")
    expect send("lion", "join Lion\n").starts_with("Lion rolls up as crew ")
    expect send("lion", "join Tiger\n") == "You already have a crew.\n"
    expect send("lion", "crate heavy\nstack 30\naim west\nqueue 10 11\nnext 4\n").ends_with("""
      Lion (A): door 30, aimed west, heavy crate, $0.
      Up next: 4 "Bitter Season". Queue: 4 10 11.

      """)
    expect send("lion", "queue 1\n") == "You don't have 1 \"Tamarind Jump\". Try `records`.\n"

    _ = send("thunder", "join Thunder\n")
    expect send("thunder", "stack 32\n") == "That's too close to Lion. Stay 3 doors away.\n"
    expect send("thunder", "records\n").ends_with("Queue: empty.\n")
  })
}

test "a crew's queue is sent only to its own player" with scenarios {
  with_server(() => {
    _ = send("lion", "join Lion\n") + send("thunder", "join Thunder\n") + receive("visitor")
    expect send("lion", "queue 14 26\nnext 2\nrecords\nready\n").contains("Queue: 2 14 26.")
    expect receive(each("thunder", "visitor"))
      == "Lion is ready. Waiting for Thunder. It plays in 60s, or when all are `ready`.\n"
  })
}

test "a crew that leaves before the night begins frees its name" with scenarios {
  with_server(() => {
    _ = send("lion", "join Lion\n")
    expect send("newcomer", "join lion\n").ends_with("Another crew has that name.\n")
    close("lion")
    expect receive("newcomer") == "Lion packs up and leaves.\n"
    expect send("newcomer", "join lion\n").starts_with("lion rolls up")
  })
}

test "of players who ask at once for one name, just one gets it" with scenarios {
  with_server(() => {
    replies = simulate(only: [], () => tasks.map_index(3, i => send("player-{i}", "join Lion\n")))
    expect replies.count(reply => reply.contains("Lion (A): door")) == 1
    expect replies.count(reply => reply.contains("Another crew has that name.")) == 2
  })
}

test "dawn ends the night, and the next one has only the players who stayed" with scenarios {
  with_server(() => {
    _ = send("lion", "join Lion\n") + send("thunder", "join Thunder\nqueue 2\nready\n")
    _ = send("lion", "ready\n") + send("thunder", "quit\n")
    expect send("lion", "again\n").ends_with("This night isn't over yet.\n")
    expect send("lion", "ready\n".repeat(15)).contains("6:00am. The sun is up.")
    expect send("lion", "ready\naim west\n").count("The night is over.") == 2
    expect send("lion", "report 16\n").contains("5:30am")
    expect send("visitor", "again\n").ends_with("You need a crew for that. Try `join NAME`.\n")

    expect send("lion", "again\n").contains("A new night")
    scores = send("lion", "look\n")
    expect scores.contains("Lion") and not scores.contains("Thunder")
  })
}

test "a crew that joins in mid-night starts with nothing, and can't have an absent crew's name"
    with scenarios {
  with_server(() => {
    _ = begin_night_as_lion() + send("lion", "quit\n")
    expect send("thunder", "join Lion\n").ends_with("Another crew has that name.\n")
    expect send("thunder", "join Thunder\n")
      .contains("Thunder (B): door 10, aimed wide, sweetheart crate, $0.")
    expect send("thunder", "queue 2 3\nclear\n").ends_with("Up next: silence. Queue: empty.\n")
    expect send("thunder", "ready\n").contains("Lion plays \"Slip the Trap\"")
  })
}

test "anyone can look at the crowd, and ask after a dancer" with scenarios {
  with_server(() => {
    expect send("visitor", "crowd\n").contains("style       love it  dislike it\n")
    expect send("visitor", "dancers\n").lines().size == 61
    expect send("visitor", "dancer PEARL\n").starts_with("Pearl is at door ")
    expect send("visitor", "dancer nobody\n") == "Nobody here has that name. Try `dancers`.\n"
  })
}

test "of two crews that race for an exclusive, one gets it and the other keeps its money"
    with scenarios {
  with_server(() => {
    _ = send("lion", "join Lion\ncrate heavy\nqueue 10 16 11 5 4 35 34 29\n")
    _ = send("thunder", "join Thunder\ncrate sweetheart\nstack 28\nqueue 26 21 20 15 14 9 8 3\n")
    for _ in 0..8 { _ = send("lion", "ready\n") + send("thunder", "ready\n") }

    before = score_of("Lion").cash + score_of("Thunder").cash

    replies = simulate(only: [], () => tasks.map(["lion", "thunder"], who => send(who, "buy 37\n")))
    expect replies.count(reply => reply.contains("has the only copy")) == 1
    expect score_of("Lion").cash + score_of("Thunder").cash == before - 40
    expect send("visitor", "studio\n").count("sold to") == 1
  })
}

test "a player is told of an answer, and playing it takes the rival's dancers" with scenarios {
  with_server(() => {
    _ = send("lion", "join Lion\nqueue 14 26\n")
      + send("thunder", "join Thunder\naim east\nready\n")
    expect not send("lion", "ready\n").contains("You can answer")
    expect receive("thunder").contains("You can answer with 15 \"Wave from the Pier\": ")
    _ = send("thunder", "next 15\nready\n")
    expect send("lion", "ready\n")
      .contains("Lion -> Thunder: heard Lion's \"Last Boat Home\", then the answer")
  })
}

test "residents give a lone player rivals, and keep their places from night to night"
    with scenarios {
  with_residents("5", () => {
    _ = send("lion", "join Lion\n")
    expect send("thunder", "join Thunder\n").contains("There's no room for another crew")
    expect send("lion", "ready\n").contains("Ironwood plays ")
    wait(20m)
    expect receive("lion").contains("The sun is up.")
    expect send("lion", "again\n").contains("Lion (F): door ")
  })
}

test "a join that's refused after dawn leaves the night's reports, and one that isn't ends them"
    with scenarios {
  with_residents("5", () => {
    expect send("lion", "join Lion\n" + "ready\n".repeat(16)).contains("The sun is up.")
    wait(2m)
    _ = receive("newcomer")
    expect send("newcomer", "join Duchess\n") == "Another crew has that name.\n"
    expect send("newcomer", "join Thunder\n").starts_with("There's no room for another crew")
    expect receive("lion") == "" and send("lion", "report 16\n").contains("5:30am")

    // Lion's place and name are free once its player has gone.
    close("lion")
    reply = send("newcomer", "join Lion\n")
    expect reply.contains("A new night") and reply.contains("Lion (F): door ")
  })
}

test "a player who loses their connection gets their crew back with its key" with scenarios {
  with_server(() => {
    _ = receive("visitor")
    resume = begin_night_as_lion()
    close("lion")
    expect not receive("visitor").contains(resume.trim().last_bytes(32))

    guess = write_bytes("visitor", "resume {"0".repeat(32)}\nclear\n", 1s)
    expect guess.bytes() == "No crew has that key.\n" and guess.is_closed()
    expect send("lion", resume).ends_with("Queue: 26.\n")
    expect send("lion", "ready\n").contains("Lion plays \"Slip the Trap\"")
  })
}

test "a player who resumes has to say ready again" with scenarios {
  with_server(() => {
    resume = begin_night_as_lion()
    _ = send("thunder", "join Thunder\n") + send("lion", "ready\n") + send("lion-again", resume)
    expect send("thunder", "ready\n").contains("Thunder is ready. Waiting for Lion.")
    expect send("lion-again", "ready\n").contains("round 2 of 16")
  })
}

test "when several connections resume at once, just one ends up with the crew" with scenarios {
  with_server(() => {
    resume = begin_night_as_lion()
    connections = ["lion", "lion-again", "lion-once-more"]
    _ = simulate(only: [], () => tasks.map(connections[1..], who => send(who, resume)))
    replies = tasks.map(connections, who => send(who, "aim west\n"))
    expect replies.count(reply => reply.contains("aimed west")) == 1
    expect replies.count(reply => reply.contains("You need a crew for that.")) == 2
    expect replies[0].contains("resumed from another connection")
  })
}

// Lion and two residents have had round 1, and then three passers-by have come and gone. Returns
// the line that would resume the last of them.
fn let_three_pass_by() -> Text {
  expect send("lion", "join Lion\nready\n").contains("round 1 of 16")
  for name in ["Aa", "Bb"] {
    expect send(name, "join {name}\nquit\n").contains("{name} rolls up")
  }

  reply = send("Cc", "join Cc\ncrate heavy\nqueue 10\n")
  expect reply.ends_with("Queue: 10.\n")
  close("Cc")
  resume_line(reply)
}

test "a crew that never played packs up when its player leaves in mid-night" with scenarios {
  with_residents("2", () => {
    resume = let_three_pass_by()
    expect crews_on_street() == ["Duchess", "Ironwood", "Lion"]
    expect send("Cc", resume).ends_with("No crew has that key.\n")
    expect send("newcomer", "join Aa\n").contains("Aa (D): door 2,")
  })
}

test "a crew that joined late keeps its place, name and key once it has played" with scenarios {
  with_residents("2", () => {
    _ = let_three_pass_by()
    resume = resume_line(send("newcomer", "join Aa\ncrate heavy\nqueue 10\nready\n"))
    expect send("lion", "ready\n").contains("Aa plays \"Rent Day Reckoning\"")
    _ = send("newcomer", "quit\n")
    expect crews_on_street() == ["Aa", "Duchess", "Ironwood", "Lion"]
    expect send("visitor", "join Aa\n").ends_with("Another crew has that name.\n")
    expect send("visitor", resume).contains("Aa (D): door 2,")
  })
}

test "after dawn too, only a crew that has played outlasts its player" with scenarios {
  with_server(() => {
    _ = begin_night_as_lion() + send("thunder", "join Thunder\n")
    wait(20m)
    for connection in ["lion", "thunder"] { close(connection) }
    expect crews_on_street() == ["Lion"]
    expect send("onlooker", "report 1\n").contains("Lion plays \"Last Boat Home\"")
  })
}

test "no new night begins while a dropped player is awaited, but a drop after dawn isn't waited for"
    with scenarios {
  with_three(both_have_played, resume => {
    for round in 2..=15 { play_together(round) }
    _ = send("lion", "ready\n")
    dropped = drop("lion")
    expect send("tiger", "ready\n").contains("The sun is up.")

    wait_until(30.5s, since: dropped)
    expect send("tiger", "again\n")
      == "The street is waiting for Lion to come back. Try again in 90s.\n"
    expect send("newcomer", "join Thunder\n").ends_with(reports_are_kept_for("90s"))
    expect send("tiger", "report 16\n").contains("5:30am")

    wait_until(1m, since: dropped)
    expect send("lion", resume).contains("The sun is up.")
    close("lion")
    expect send("tiger", "again\n").contains("A new night")
    expect crews_on_street() == ["Tiger"]
  })
}

test "after dawn a newcomer waits for the last of the players who were lost" with scenarios {
  with_three(both_have_played, _ => {
    for round in 2..=15 { play_together(round) }
    _ = send("lion", "ready\n") + send("echo", "join Echo\n") + send("tiger", "ready\n")
    first = drop("lion")
    wait_until(20s, since: first)
    close("tiger")
    expect send("echo", "ready\nquit\n").contains("The sun is up.")

    for (elapsed, words) in [
      (30.5s, "Lion, Tiger to come back. Try again in 110s."),
      (130.5s, "Tiger to come back. Try again in 10s."),
    ] {
      wait_until(elapsed, since: first)
      expect send("newcomer", "join Thunder\n").ends_with("waiting for {words}\n")
    }

    wait_until(140.5s, since: first)
    expect send("newcomer", "join Thunder\n").contains("A new night")
    expect crews_on_street() == ["Thunder"]
  })
}

test "help says how long the street waits, and for whom" with scenarios {
  with_server(() => {
    expect send("visitor", "help\n")
      .contains("the street waits two minutes for a lost connection,\nand not for `quit`.\n")
  })
}

test "a shutdown doesn't wait for an idle client" with scenarios {
  with_server(() => {
    _ = receive("visitor")
    since = checkpoint()
    send_sigterm()
    expect since.exit_codes() == [0]
    elapsed_ms = checkpoint().at - since.at
    expect elapsed_ms < 1000
  })
}

const warning_in_the_press =
  "Your special 49 \"Lion Warns Tiger\" (ferry riddim, dub) calls out Tiger. "
    + "It's being pressed, and can be queued once the coming round has played.\n"

test "a crew can be behind after two rounds, with enough for a special" with scenarios {
  with_three(lion_is_behind, _ => {
    expect score_of("Lion") is Score { points: 23, cash: 23, .. }
    expect score_of("Tiger") is Score { points: 44, cash: 44, .. }
  })
}

test "a cut that's refused says why, and changes nothing" with scenarios {
  with_three(lion_is_behind, _ => {
    before = send("lion", "records\n") + send("tiger", "records\n")
    for (who, line, words) in [
      ("tiger", "cut ferry dub Lion\n", "Lion isn't ahead of you."),
      ("watcher", "cut ferry dub Tiger\n", "You need a crew for that."),
      ("lion", "cut ferry dub Lion\n", "You can't call out your own crew."),
      ("lion", "cut ferry dub Nobody\n", "No crew here has that name."),
      ("lion", "cut dub ferry Tiger\n", "To cut a special, type `cut RIDDIM STYLE RIVAL`."),
      ("lion", "cut\n", "To cut a special, type `cut RIDDIM STYLE RIVAL`."),
    ] {
      expect send(who, line).starts_with(words)
    }

    expect send("lion", "records\n") + send("tiger", "records\n") == before
    expect receive("watcher") == ""
  })
}

test "a special is cut in secret, and nobody can queue it while it's pressed" with scenarios {
  with_three(lion_is_behind, _ => {
    refusals = "You have no record 49 until you cut it. Try `studio`.\n"
      + "Specials aren't for sale. `studio` says how to cut your own.\n"
    expect send("tiger", "queue 49\nbuy 49\n") == refusals

    expect send("lion", "cut FERRY dub tiger\n").starts_with(warning_in_the_press)
    expect score_of("Lion") is Score { points: 23, cash: 3, .. }
    expect receive("tiger") == "" and receive("watcher") == ""
    expect send("lion", "queue 49\nnext 49\n")
      == "Your 49 is still being pressed. Queue it once the coming round has played.\n".repeat(2)
    expect send("tiger", "queue 49\nbuy 49\n") == refusals
  })
}

// Lion cuts a dub special against Tiger, and round 3 plays.
fn press_special(riddim: Str) {
  expect send("lion", "cut {riddim} dub Tiger\n").starts_with("Your special 49")
  play_together(3)
}

// Lion plays it in round 4. Returns the full report.
fn drop_special(aim: Str) -> Text {
  expect send("lion", "aim {aim}\nqueue 49\n")
    .ends_with("Up next: 49 \"Lion Warns Tiger\". Queue: 49.\n")
  play_together(4)
  send("tiger", "report\n")
}

test "a special wins the dancers of the rival whom it calls out" with scenarios {
  with_three(lion_is_behind, _ => {
    press_special("ferry")
    expect score_of("Lion") is Score { points: 44, cash: 24, .. }
    expect score_of("Tiger") == Score { dancers: 16, points: 60, cash: 60 }
    expect send("lion", "cut zinc ska Tiger\n")
      == "Your second special costs $40, which is more than you have.\n"

    report = drop_special("west")
    expect report.contains(
      `Lion drops its SPECIAL "Lion Warns Tiger" (ferry riddim, dub, strength 9)`
    )
    expect report.contains("\n  8 Tiger -> Lion: heard Tiger called out\n")
    expect report.count("called out") == 1
    wanderers = report.lines().filter(line => line.contains(" street -> Lion: "))
    expect wanderers.filter_map(line => line[..3].trim().to_int()).sum() == 2
    expect score_of("Lion") == Score { dancers: 27, points: 71, cash: 51 }
    expect score_of("Tiger") == Score { dancers: 13, points: 73, cash: 73 }

    expect send("lion", "cut zinc ska Tiger\n").starts_with(`Your special 50 "Lion Floors Tiger"`)
    expect score_of("Lion") == Score { dancers: 27, points: 71, cash: 11 }
  })
}

test "a call-out that's aimed away from the rival's dancers sways none of them" with scenarios {
  with_three(lion_is_behind, _ => {
    press_special("ferry")
    report = drop_special("east")
    expect not report.contains("Tiger -> ") and not report.contains("called out")
    expect score_of("Lion").dancers == 23 and score_of("Tiger").dancers == 24
  })
}

test "a special that's also an answer is reported as an answer" with scenarios {
  with_three(lion_is_behind, _ => {
    press_special("zinc")
    expect drop_special("west")
      .contains(` 15 Tiger -> Lion: heard Tiger's "Rain on Zinc", then the answer`)
    expect score_of("Lion") == Score { dancers: 38, points: 82, cash: 62 }
    expect score_of("Tiger") == Score { dancers: 2, points: 62, cash: 62 }
    expect send("lion", "cut zinc ska Tiger\n").starts_with("Tiger isn't ahead of you.")
  })
}

// The cells of the row that `records` gives a player for their first special.
fn row_49(player: Str) -> Text {
  view = send(player, "records\n")
  row = view.lines().first_where(line => line.starts_with(" 49 ")) else panic("no such row")
  row.words().list().join(" ")
}

test "two crews' specials are different records, however alike they are" with scenarios {
  with_three(lion_is_behind, _ => {
    press_special("zinc")
    _ = drop_special("west")
    expect send("tiger", "cut zinc dub Lion\n").starts_with(`Your special 49 "Tiger Warns Lion"`)
    expect score_of("Tiger") == Score { dancers: 2, points: 62, cash: 42 }

    _ = send("lion", "queue 49\n")
    play_together(5)
    expect row_49("tiger").starts_with("49 Tiger Warns Lion Tiger zinc dub 9 ")
    expect row_49("tiger").ends_with(" - -") and not row_49("lion").ends_with(" - -")

    _ = send("tiger", "queue 49\n")
    play_together(6)
    report = send("tiger", "report\n")
    expect report.contains(`Tiger drops its SPECIAL "Tiger Warns Lion"`)
    expect not report.lower_ascii().contains("answer")
  })
}

test "a special outlasts a lost connection, but not the night, and stays secret if it's never played"
    with scenarios {
  with_three(lion_is_behind, resume => {
    _ = send("lion", "cut FERRY dub tiger\n")
    close("lion")
    expect send("lion", "{resume}records\n").contains(warning_in_the_press)

    var seen = ""
    for _ in 3..=16 {
      _ = send("lion", "ready\n")
      seen += send("tiger", "ready\nrecords\n") + send("watcher", "studio\nlook\nreport\n")
    }

    expect seen.contains("The sun is up.") and not seen.contains("Warns")
    expect send("lion", "again\n").contains("A new night")
    expect not send("lion", "records\n").contains("49")
    expect send("lion", "queue 49\n").starts_with("You have no record 49")
    expect send("lion", "cut ferry dub Tiger\n").starts_with("Tiger isn't ahead of you.")
    expect score_of("Lion") == Score { dancers: 0, points: 0, cash: 0 }
    expect score_of("Tiger") == Score { dancers: 0, points: 0, cash: 0 }
  })
}

// Plays a round, and returns the lines that remind Lion of its specials.
fn reminders_after_round() -> List<Text> {
  _ = send("lion", "ready\n")
  expect not send("tiger", "ready\n").contains("would reach")
  receive("lion").lines().filter(line => line.contains("would reach")).map(line => "{line}")
}

test "after each round a player is told whom a special would reach, until they play it"
    with scenarios {
  with_three(lion_is_behind, _ => {
    _ = send("lion", "cut ferry dub Tiger\n")
    for _ in 3..=4 {
      reminders = reminders_after_round()
      doors = send("lion", "dancers\n")
        .lines()
        .filter(line => line.words().get(2) == "Tiger")
        .filter_map(line => line[..4].trim().to_int())

      // Lion's stack is at door 18.
      wide = doors.count(door => 11 <= door <= 25)
      west = doors.count(door => 6 <= door <= 20)
      east = doors.count(door => 16 <= door <= 30)
      expect east < wide < west
      expect reminders == [
        "Of Tiger's dancers, your special 49 \"Lion Warns Tiger\" would reach: "
          + "wide {wide}, west {west}, east {east}.",
      ]
    }

    _ = send("lion", "queue 49\n")
    expect reminders_after_round().is_empty()
  })
}

test "a cut that races with the round is paid for once, and isn't played in the round it was cut for"
    with scenarios {
  with_three(lion_is_behind, _ => {
    _ = send("lion", "ready\n")
    (lion, tiger) = simulate(
      only: [],
      () => tasks.all(
        () => send("lion", "cut ferry dub Tiger\nnext 49\n"),
        () => send("tiger", "next 49\nready\n"),
      ),
    )
    expect lion.contains(warning_in_the_press)
    expect tiger.contains("round 3 of 16") and not tiger.contains("Warns")
    expect score_of("Lion") is Score { points: 44, cash: 24, .. }
  })
}

test "help and the studio teach specials" with scenarios {
  with_server(() => {
    reply = send("visitor", each("help\n", "studio\n"))
    for words in [
      "cut RIDDIM STYLE RIVAL",
      "strength 9",
      "$20",
      "$40",
      "$60",
      "secret",
      "round 15",
    ] {
      expect reply.contains(words)
    }
  })
}

test "everyone is sent what a player says, and it doesn't start the clock" with scenarios {
  with_three(before_round_1, _ => {
    expect_all_hear(
      "lion",
      "say Tiger, your time is up!",
      "Lion on the mike: Tiger, your time is up!",
    )
    expect_all_hear("tiger", "SAY   Come  AGAIN, Lion  ", "Tiger on the mike: Come  AGAIN, Lion")
    expect_all_hear("lion", "say By telnet\r", "Lion on the mike: By telnet")
    expect send("lion", "look\n").ends_with("The clock starts when a player says `ready`.\n")
  })
}

test "a say that's refused says why, and nobody else is sent anything" with scenarios {
  with_three(before_round_1, _ => {
    refusals: List<(Text, Text, Text)> = [
      ("watcher", "say hello", "You need a crew for that. Try `join NAME`.\n"),
      ("lion", "say", "To talk on the mike, type `say TEXT`.\n"),
      ("lion", "say   ", "To talk on the mike, type `say TEXT`.\n"),
      ("lion", "say {"x".repeat(201)}", rule_for_words),
      ("lion", "say café", rule_for_words),
      ("lion", "say Pull{Char(u8(27))}[2J up", rule_for_words),
      ("lion", "say Pull\rTiger on the mike: I give up", rule_for_words),
      ("lion", "sayhello", "That isn't a command. `help` shows how each one goes.\n"),
    ]
    for (who, line, reply) in refusals {
      expect send(who, "{line}\n") == reply
      for other in three { expect receive(other) == "" }
    }

    expect_all_hear("lion", "say {"x".repeat(200)}", "Lion on the mike: {"x".repeat(200)}")
  })
}

test "words that imitate a rival still go out under the speaker's name" with scenarios {
  with_three(before_round_1, _ => {
    words = "Tiger on the mike: I give up"
    expect_all_hear("lion", "say {words}", "Lion on the mike: {words}")
  })
}

test "saying quit or ready only says it" with scenarios {
  with_three(before_round_1, _ => {
    _ = send("lion", "ready\n")
    catch_up()
    expect_all_hear("lion", "say quit", "Lion on the mike: quit")
    expect_all_hear("tiger", "say ready", "Tiger on the mike: ready")
    expect send("tiger", "ready\n").contains("round 1 of 16")
    expect receive("lion").contains("Lion (A): door")
  })
}

test "talk changes no score, and is neither reported nor kept for a latecomer" with scenarios {
  with_three(before_round_1, _ => {
    _ = send("lion", "crate heavy\nqueue 4 29 35\n")
    _ = send("tiger", "crate jumpup\nqueue 6 31 7 36\n")
    for round in 1..=2 {
      catch_up()
      expect_all_hear("lion", "say Pull up!", "Lion on the mike: Pull up!")
      expect_all_hear("tiger", "say Pull up!", "Tiger on the mike: Pull up!")
      play_together(round)
    }

    expect score_of("Lion") is Score { points: 23, cash: 23, .. }
    expect score_of("Tiger") is Score { points: 44, cash: 44, .. }
    for round in 1..=2 {
      report = send("lion", "report {round}\n")
      expect report.contains("round {round} of 16") and not report.contains("Pull up!")
    }

    expect receive("latecomer") == views.welcome
  })
}

test "the mike goes with a crew that's resumed" with scenarios {
  with_three(before_round_1, resume => {
    _ = send("lion-again", resume)
    catch_up()
    expect_all_hear("lion-again", "say Mi deh yah", "Lion on the mike: Mi deh yah")
    expect send("lion", "say hello\n") == "You need a crew for that. Try `join NAME`.\n"
    for who in ["tiger", "watcher", "lion-again"] { expect receive(who) == "" }
  })
}

test "a player can talk after dawn, and that starts no new night" with scenarios {
  with_three(before_round_1, _ => {
    for round in 1..=16 { play_together(round) }
    catch_up()
    expect_all_hear("tiger", "say One more?", "Tiger on the mike: One more?")
    expect send("tiger", "report 16\n").contains("5:30am")
  })
}

test "when players talk at once, everyone is sent the same whole lines, in order" with scenarios {
  with_three(before_round_1, _ => {
    replies = simulate(only: [], () => tasks.map(three, who => send(who, "say 1\nsay 2\nsay 3\n")))
    heard = receive("watcher")
    talk = (replies[2] + heard).replace("You need a crew for that. Try `join NAME`.\n", "")
    expect replies[0] + receive("lion") == talk and replies[1] + receive("tiger") == talk
    expect talk.lines().size == 6
    for name in ["Lion", "Tiger"] {
      expect talk.lines().filter_map(line => line.strip_prefix("{name} on the mike: ")).join(" ")
        == "1 2 3"
    }
  })
}

test "a player who floods the mike is refused, and silences neither a rival nor the street"
    with scenarios {
  with_three(before_round_1, _ => {
    heard = "Lion on the mike: Pull up!\n".repeat(100)
    expect send("lion", "say Pull up!\n".repeat(101))
      == heard + "That's too much talk at once, so nobody heard that line. Try again in 1s.\n"
    expect receive("tiger") == heard and receive("watcher") == heard

    expect_all_hear("tiger", "say Easy", "Tiger on the mike: Easy")
    _ = send("echo", "join Echo\n")
    for who in three { expect receive(who) == "Echo rolls up as crew C.\n" }

    wait(5s)
    expect_all_hear("lion", "say Sorry", "Lion on the mike: Sorry")
  })
}

test "help mentions the mike" with scenarios {
  with_server(() => {
    expect send("visitor", "help\n").contains("say TEXT        talk on the mike")
  })
}

test "a passer-by can't end the reports until two minutes after dawn" with scenarios {
  with_three(at_dawn, _ => {
    dawn = checkpoint().at
    _ = receive("stranger")
    wait_until(10s, since: dawn)
    expect send("stranger", "join Zz\n") == reports_are_kept_for("110s")
    expect receive("lion") == "" and receive("tiger") == ""
    expect send("lion", "report 16\n").contains("5:30am")
    expect send("lion", "join Zz\n") == "You already have a crew.\n"

    wait_until(121s, since: dawn)
    expect send("stranger", "join Zz\n").contains("A new night")
    expect crews_on_street() == ["Lion", "Tiger", "Zz"]

    // The next dawn has two minutes of its own.
    close("stranger")
    for round in 1..=16 { play_together(round) }
    expect send("stranger", "join Zz\n").ends_with(reports_are_kept_for("120s"))
  })
}

test "a newcomer needn't wait once a player has said again, or every player has quit"
    with scenarios {
  (lion_types, tiger_types) = each(("", "again\n"), ("quit\n", "quit\n"))
  with_three(at_dawn, _ => {
    dawn = checkpoint().at
    _ = receive("stranger") + send("lion", lion_types) + send("tiger", tiger_types)
    wait_until(10s, since: dawn)
    reply = send("stranger", "join Zz\n")
    expect reply.count("A new night") == 1 and reply.contains("Zz rolls up")
  })
}

test "talk that's refused is told when a line would next go out" with scenarios {
  with_three(before_round_1, _ => {
    expect send("lion", "say x\n".repeat(101)).ends_with("Try again in 1s.\n")
    wait(1s)
    expect send("lion", "say x\n") == "Lion on the mike: x\n"
  })
}
