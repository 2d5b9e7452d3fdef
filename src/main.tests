// These tests run the real main on a simulated network and clock.
import tasks
import server/scenarios { checkpoint, close, send_sigterm, wait, write_bytes }
import ./scenarios/helpers {
  at_dawn, begin_night_as_lion, both_have_played, crews_on_street, drop, play_together, receive,
  reports_are_kept_for, resume_line, send, wait_until, with_residents, with_server, with_three,
}

// Runs `scenario` against a server that was started with these options.
pub fn with_options(options: List<Text>, scenario: fn()) {
  address: List<Text> = ["--listen", "127.0.0.1:8090"]
  scenarios.run(main, settings: address + options, scenario)
}

test "a visitor can look through the crates, and a typing mistake does no harm" with scenarios {
  with_server(() => {
    expect receive("visitor").starts_with("Welcome to Sound System Street")
    expect send("visitor", "crates\n").contains("  heavy       roots and dub\n")
    expect send("visitor", "craets\n").starts_with("That isn't a command.")
    expect send("visitor", "\n  CRATES Heavy\r\n").contains("Rust Chamber")

    reply = write_bytes("visitor", "quit\n", 1s)
    expect reply.bytes() == "Walk good.\n" and reply.is_closed()
  })
}

test "a player sets up a crew, and orders need one" with scenarios {
  with_server(() => {
    expect send("lion", "aim west\n").ends_with("You need a crew for that. Try `join NAME`.\n")
    expect send("lion", "join Lion\n").starts_with("Lion rolls up as crew ")
    expect send("lion", "join Tiger\n") == "You already have a crew.\n"
    expect send("lion", "crate heavy\nstack 30\naim west\nqueue 10 11\nnext 4\n").ends_with("""
      Lion (A): door 30, aimed west, heavy crate, $0.
      Up next: 4 "Bitter Season". Queue: 4 10 11.

      """)
    expect send("lion", "queue 1\n") == "You don't have 1 \"Tamarind Jump\". Try `records`.\n"

    _ = send("thunder", "join Thunder\n")
    expect send("thunder", "stack 32\n") == "That's too close to Lion. Stay 3 doors away.\n"
    expect send("thunder", "records\n").ends_with("Queue: empty.\n")
  })
}

test "a crew's queue is sent only to its own player" with scenarios {
  with_server(() => {
    _ = send("lion", "join Lion\n") + send("thunder", "join Thunder\n") + receive("visitor")
    expect send("lion", "queue 14 26\nnext 2\nrecords\nready\n").contains("Queue: 2 14 26.")
    expect receive(each("thunder", "visitor"))
      == "Lion is ready. Waiting for Thunder. It plays in 60s, or when all are `ready`.\n"
  })
}

test "a crew that leaves before the night begins frees its name" with scenarios {
  with_server(() => {
    _ = send("lion", "join Lion\n")
    expect send("newcomer", "join lion\n").ends_with("Another crew has that name.\n")
    close("lion")
    expect receive("newcomer") == "Lion packs up and leaves.\n"
    expect send("newcomer", "join lion\n").starts_with("lion rolls up")
  })
}

test "of players who ask at once for one name, just one gets it" with scenarios {
  with_server(() => {
    replies = simulate(only: [], () => tasks.map_index(3, i => send("player-{i}", "join Lion\n")))
    expect replies.count(reply => reply.contains("Lion (A): door")) == 1
    expect replies.count(reply => reply.contains("Another crew has that name.")) == 2
  })
}

test "dawn ends the night, and the next one has only the players who stayed" with scenarios {
  with_server(() => {
    _ = send("lion", "join Lion\n") + send("thunder", "join Thunder\nqueue 2\nready\n")
    _ = send("lion", "ready\n") + send("thunder", "quit\n")
    expect send("lion", "again\n").ends_with("This night isn't over yet.\n")
    expect send("lion", "ready\n".repeat(15)).contains("6:00am. The sun is up.")
    expect send("lion", "ready\naim west\n").count("The night is over.") == 2
    expect send("lion", "report 16\n").contains("5:30am")
    expect send("visitor", "again\n").ends_with("You need a crew for that. Try `join NAME`.\n")

    expect send("lion", "again\n").contains("A new night")
    scores = send("lion", "look\n")
    expect scores.contains("Lion") and not scores.contains("Thunder")
  })
}

test "a crew that joins in mid-night starts with nothing, and can't have an absent crew's name"
    with scenarios {
  with_server(() => {
    _ = begin_night_as_lion() + send("lion", "quit\n")
    expect send("thunder", "join Lion\n").ends_with("Another crew has that name.\n")
    expect send("thunder", "join Thunder\n")
      .contains("Thunder (B): door 10, aimed wide, sweetheart crate, $0.")
    expect send("thunder", "queue 2 3\nclear\n").ends_with("Up next: silence. Queue: empty.\n")
    expect send("thunder", "ready\n").contains("Lion plays \"Slip the Trap\"")
  })
}

test "anyone can look at the crowd, and ask after a dancer" with scenarios {
  with_server(() => {
    expect send("visitor", "crowd\n").contains("style       love it  dislike it\n")
    expect send("visitor", "dancers\n").lines().size == 61
    expect send("visitor", "dancer PEARL\n").starts_with("Pearl is at door ")
    expect send("visitor", "dancer nobody\n") == "Nobody here has that name. Try `dancers`.\n"
  })
}

test "a player is told of an answer, and playing it takes the rival's dancers" with scenarios {
  with_server(() => {
    _ = send("lion", "join Lion\nqueue 14 26\n")
      + send("thunder", "join Thunder\naim east\nready\n")
    expect not send("lion", "ready\n").contains("You can answer")
    expect receive("thunder").contains("You can answer with 15 \"Wave from the Pier\": ")
    _ = send("thunder", "next 15\nready\n")
    expect send("lion", "ready\n")
      .contains("Lion -> Thunder: heard Lion's \"Last Boat Home\", then the answer")
  })
}

test "residents give a lone player rivals, and keep their places from night to night"
    with scenarios {
  with_residents("5", () => {
    _ = send("lion", "join Lion\n")
    expect send("thunder", "join Thunder\n").contains("There's no room for another crew")
    expect send("lion", "ready\n").contains("Ironwood plays ")
    wait(20m)
    expect receive("lion").contains("The sun is up.")
    expect send("lion", "again\n").contains("Lion (F): door ")
  })
}

test "a join that's refused after dawn leaves the night's reports, and one that isn't ends them"
    with scenarios {
  with_residents("5", () => {
    expect send("lion", "join Lion\n" + "ready\n".repeat(16)).contains("The sun is up.")
    wait(2m)
    _ = receive("newcomer")
    expect send("newcomer", "join Duchess\n") == "Another crew has that name.\n"
    expect send("newcomer", "join Thunder\n").starts_with("There's no room for another crew")
    expect receive("lion") == "" and send("lion", "report 16\n").contains("5:30am")

    // Lion's place and name are free once its player has gone.
    close("lion")
    reply = send("newcomer", "join Lion\n")
    expect reply.contains("A new night") and reply.contains("Lion (F): door ")
  })
}

test "a player who loses their connection gets their crew back with its key" with scenarios {
  with_server(() => {
    _ = receive("visitor")
    resume = begin_night_as_lion()
    close("lion")
    expect not receive("visitor").contains(resume.trim().last_bytes(32))

    guess = write_bytes("visitor", "resume {"0".repeat(32)}\nclear\n", 1s)
    expect guess.bytes() == "No crew has that key.\n" and guess.is_closed()
    expect send("lion", resume).ends_with("Queue: 26.\n")
    expect send("lion", "ready\n").contains("Lion plays \"Slip the Trap\"")
  })
}

test "a player who resumes has to say ready again" with scenarios {
  with_server(() => {
    resume = begin_night_as_lion()
    _ = send("thunder", "join Thunder\n") + send("lion", "ready\n") + send("lion-again", resume)
    expect send("thunder", "ready\n").contains("Thunder is ready. Waiting for Lion.")
    expect send("lion-again", "ready\n").contains("round 2 of 16")
  })
}

test "when several connections resume at once, just one ends up with the crew" with scenarios {
  with_server(() => {
    resume = begin_night_as_lion()
    connections = ["lion", "lion-again", "lion-once-more"]
    _ = simulate(only: [], () => tasks.map(connections[1..], who => send(who, resume)))
    replies = tasks.map(connections, who => send(who, "aim west\n"))
    expect replies.count(reply => reply.contains("aimed west")) == 1
    expect replies.count(reply => reply.contains("You need a crew for that.")) == 2
    expect replies[0].contains("resumed from another connection")
  })
}

// Lion and two residents have had round 1, and then three passers-by have come and gone. Returns
// the line that would resume the last of them.
fn let_three_pass_by() -> Text {
  expect send("lion", "join Lion\nready\n").contains("round 1 of 16")
  for name in ["Aa", "Bb"] {
    expect send(name, "join {name}\nquit\n").contains("{name} rolls up")
  }

  reply = send("Cc", "join Cc\ncrate heavy\nqueue 10\n")
  expect reply.ends_with("Queue: 10.\n")
  close("Cc")
  resume_line(reply)
}

test "a crew that never played packs up when its player leaves in mid-night" with scenarios {
  with_residents("2", () => {
    resume = let_three_pass_by()
    expect crews_on_street() == ["Duchess", "Ironwood", "Lion"]
    expect send("Cc", resume).ends_with("No crew has that key.\n")
    expect send("newcomer", "join Aa\n").contains("Aa (D): door 2,")
  })
}

test "a crew that joined late keeps its place, name and key once it has played" with scenarios {
  with_residents("2", () => {
    _ = let_three_pass_by()
    resume = resume_line(send("newcomer", "join Aa\ncrate heavy\nqueue 10\nready\n"))
    expect send("lion", "ready\n").contains("Aa plays \"Rent Day Reckoning\"")
    _ = send("newcomer", "quit\n")
    expect crews_on_street() == ["Aa", "Duchess", "Ironwood", "Lion"]
    expect send("visitor", "join Aa\n").ends_with("Another crew has that name.\n")
    expect send("visitor", resume).contains("Aa (D): door 2,")
  })
}

test "after dawn too, only a crew that has played outlasts its player" with scenarios {
  with_server(() => {
    _ = begin_night_as_lion() + send("thunder", "join Thunder\n")
    wait(20m)
    for connection in ["lion", "thunder"] { close(connection) }
    expect crews_on_street() == ["Lion"]
    expect send("onlooker", "report 1\n").contains("Lion plays \"Last Boat Home\"")
  })
}

test "no new night begins while a dropped player is awaited, but a drop after dawn isn't waited for"
    with scenarios {
  with_three(both_have_played, resume => {
    for round in 2..=15 { play_together(round) }
    _ = send("lion", "ready\n")
    dropped = drop("lion")
    expect send("tiger", "ready\n").contains("The sun is up.")

    wait_until(30.5s, since: dropped)
    expect send("tiger", "again\n")
      == "The street is waiting for Lion to come back. Try again in 90s.\n"
    expect send("newcomer", "join Thunder\n").ends_with(reports_are_kept_for("90s"))
    expect send("tiger", "report 16\n").contains("5:30am")

    wait_until(1m, since: dropped)
    expect send("lion", resume).contains("The sun is up.")
    close("lion")
    expect send("tiger", "again\n").contains("A new night")
    expect crews_on_street() == ["Tiger"]
  })
}

test "after dawn a newcomer waits for the last of the players who were lost" with scenarios {
  with_three(both_have_played, _ => {
    for round in 2..=15 { play_together(round) }
    _ = send("lion", "ready\n") + send("echo", "join Echo\n") + send("tiger", "ready\n")
    first = drop("lion")
    wait_until(20s, since: first)
    close("tiger")
    expect send("echo", "ready\nquit\n").contains("The sun is up.")

    for (elapsed, words) in [
      (30.5s, "Lion, Tiger to come back. Try again in 110s."),
      (130.5s, "Tiger to come back. Try again in 10s."),
    ] {
      wait_until(elapsed, since: first)
      expect send("newcomer", "join Thunder\n").ends_with("waiting for {words}\n")
    }

    wait_until(140.5s, since: first)
    expect send("newcomer", "join Thunder\n").contains("A new night")
    expect crews_on_street() == ["Thunder"]
  })
}

test "help says how long the street waits, and for whom" with scenarios {
  with_server(() => {
    expect send("visitor", "help\n")
      .contains("the street waits two minutes for a lost connection,\nand not for `quit`.\n")
  })
}

test "a shutdown doesn't wait for an idle client" with scenarios {
  with_server(() => {
    _ = receive("visitor")
    since = checkpoint()
    send_sigterm()
    expect since.exit_codes() == [0]
    elapsed_ms = checkpoint().at - since.at
    expect elapsed_ms < 1000
  })
}

test "help and the studio teach specials" with scenarios {
  with_server(() => {
    reply = send("visitor", each("help\n", "studio\n"))
    for words in [
      "cut RIDDIM STYLE RIVAL",
      "strength 9",
      "$20",
      "$40",
      "$60",
      "secret",
      "round 15",
    ] {
      expect reply.contains(words)
    }
  })
}

test "help mentions the mike" with scenarios {
  with_server(() => {
    expect send("visitor", "help\n").contains("say TEXT        talk on the mike")
  })
}

test "a passer-by can't end the reports until two minutes after dawn" with scenarios {
  with_three(at_dawn, _ => {
    dawn = checkpoint().at
    _ = receive("stranger")
    wait_until(10s, since: dawn)
    expect send("stranger", "join Zz\n") == reports_are_kept_for("110s")
    expect receive("lion") == "" and receive("tiger") == ""
    expect send("lion", "report 16\n").contains("5:30am")
    expect send("lion", "join Zz\n") == "You already have a crew.\n"

    wait_until(121s, since: dawn)
    expect send("stranger", "join Zz\n").contains("A new night")
    expect crews_on_street() == ["Lion", "Tiger", "Zz"]

    // The next dawn has two minutes of its own.
    close("stranger")
    for round in 1..=16 { play_together(round) }
    expect send("stranger", "join Zz\n").ends_with(reports_are_kept_for("120s"))
  })
}

test "a newcomer needn't wait once a player has said again, or every player has quit"
    with scenarios {
  (lion_types, tiger_types) = each(("", "again\n"), ("quit\n", "quit\n"))
  with_three(at_dawn, _ => {
    dawn = checkpoint().at
    _ = receive("stranger") + send("lion", lion_types) + send("tiger", tiger_types)
    wait_until(10s, since: dawn)
    reply = send("stranger", "join Zz\n")
    expect reply.count("A new night") == 1 and reply.contains("Zz rolls up")
  })
}
