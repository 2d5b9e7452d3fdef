// Joining, giving orders, packing up and resuming.
import tasks
import server/scenarios { close, wait, write_bytes }
import ./helpers {
  after_round_1, before_round_1, begin_night_as_lion, crews_on_street, receive, resume_line, send,
  three, with_residents, with_server, with_three,
}

// ## Joining

test "of players who ask at once for one name, just one gets it" with scenarios {
  with_server(() => {
    replies = simulate(only: [], () => tasks.map_index(3, i => send("player-{i}", "join Lion\n")))
    expect replies.count(reply => reply.contains("Lion (A): door")) == 1
    expect replies.count(reply => reply.contains("Another crew has that name.")) == 2
  })
}

test "a crew that joins in mid-night starts with nothing, and can't have an absent crew's name"
    with scenarios {
  with_server(() => {
    _ = begin_night_as_lion() + send("lion", "quit\n")
    expect send("thunder", "join Lion\n").ends_with("Another crew has that name.\n")
    expect send("thunder", "join Thunder\n")
      .contains("Thunder (B): door 10, aimed wide, sweetheart crate, $0.")
    expect send("thunder", "queue 2 3\nclear\n").ends_with("Up next: silence. Queue: empty.\n")
    expect send("thunder", "ready\n").contains("Lion plays \"Slip the Trap\"")
  })
}

test "residents give a lone player rivals, and keep their places from night to night"
    with scenarios {
  with_residents("5", () => {
    _ = send("lion", "join Lion\n")
    expect send("thunder", "join Thunder\n").contains("There's no room for another crew")
    expect send("lion", "ready\n").contains("Ironwood plays ")
    wait(20m)
    expect receive("lion").contains("The sun is up.")
    expect send("lion", "again\n").contains("Lion (F): door ")
  })
}

// ## Orders

test "a player sets up a crew, and orders need one" with scenarios {
  with_server(() => {
    expect send("lion", "aim west\n").ends_with("You need a crew for that. Try `join NAME`.\n")
    expect send("lion", "join Lion\n").starts_with("Lion rolls up as crew ")
    expect send("lion", "join Tiger\n") == "You already have a crew.\n"
    expect send("lion", "crate heavy\nstack 30\naim west\nqueue 10 11\nnext 4\n").ends_with("""
      Lion (A): door 30, aimed west, heavy crate, $0.
      Up next: 4 "Bitter Season". Queue: 4 10 11.

      """)
    expect send("lion", "queue 1\n") == "You don't have 1 \"Tamarind Jump\". Try `records`.\n"

    _ = send("thunder", "join Thunder\n")
    expect send("thunder", "stack 32\n") == "That's too close to Lion. Stay 3 doors away.\n"
    expect send("thunder", "records\n").ends_with("Queue: empty.\n")
  })
}

test "a crew's queue is sent only to its own player" with scenarios {
  with_server(() => {
    _ = send("lion", "join Lion\n") + send("thunder", "join Thunder\n") + receive("visitor")
    expect send("lion", "queue 14 26\nnext 2\nrecords\nready\n").contains("Queue: 2 14 26.")
    expect receive(each("thunder", "visitor"))
      == "Lion is ready. Waiting for Thunder. It plays in 60s, or when all are `ready`.\n"
  })
}

test "a line that asks for too much gets just its reply, and nobody else is sent anything"
    with scenarios {
  with_three(before_round_1, _ => {
    refusals: List<(Text, Text)> = [
      ("stack 37", "Doors go by number, from 1 to 36."),
      ("report 17", "Rounds go by number, from 1 to 16."),
      ("queue 52", "Records go by number, from 1 to 51."),
      ("queue{" 1".repeat(17)}", "A queue holds 16 records at most."),
      ("buy 4", "4 \"Bitter Season\" isn't an exclusive. Try `studio`."),
      ("buy 37", "37 \"Sour Warning\" costs $40, which is more than you have."),
    ]
    for (line, reply) in refusals {
      expect send("lion", "{line}\n") == "{reply}\n"
      for who in three { expect receive(who) == "" }
    }
  })
}

test "a crew that has played keeps its crate, and loses a round even if it moves its stack back"
    with scenarios {
  with_three(after_round_1, _ => {
    expect send("lion", "crate heavy\n")
      == "You've played from your crate, so it's yours till dawn.\n"
    for door in [30, 18] {
      expect send("lion", "stack {door}\n")
        .ends_with("Up next: silence, while you carry the stack. Queue: 2 7 8.\n")
    }

    expect send("lion", "ready\n").starts_with("Your stack will be silent.\n")
    for who in ["tiger", "watcher"] { expect not receive(who).contains("silent") }

    report = send("tiger", "ready\n")
    expect report.contains("round 2 of 16 ===\nEvery stack is silent.\n")
    expect report.contains("\n  7 Lion -> street: couldn't hear their crew\n")
    expect receive("lion").ends_with("Queue: 2 7 8.\n")
  })
}

test "a player is told of an answer, and playing it takes the rival's dancers" with scenarios {
  with_server(() => {
    _ = send("lion", "join Lion\nqueue 14 26\n")
      + send("thunder", "join Thunder\naim east\nready\n")
    expect not send("lion", "ready\n").contains("You can answer")
    expect receive("thunder").contains("You can answer with 15 \"Wave from the Pier\": ")
    _ = send("thunder", "next 15\nready\n")
    expect send("lion", "ready\n")
      .contains("Lion -> Thunder: heard Lion's \"Last Boat Home\", then the answer")
  })
}

// ## Packing up

test "a crew that leaves before the night begins frees its name" with scenarios {
  with_server(() => {
    _ = send("lion", "join Lion\n")
    expect send("newcomer", "join lion\n").ends_with("Another crew has that name.\n")
    close("lion")
    expect receive("newcomer") == "Lion packs up and leaves.\n"
    expect send("newcomer", "join lion\n").starts_with("lion rolls up")
  })
}

// Lion and two residents have had round 1, and then three passers-by have come and gone. Returns
// the line that would resume the last of them.
fn let_three_pass_by() -> Text {
  expect send("lion", "join Lion\nready\n").contains("round 1 of 16")
  for name in ["Aa", "Bb"] {
    expect send(name, "join {name}\nquit\n").contains("{name} rolls up")
  }

  reply = send("Cc", "join Cc\ncrate heavy\nqueue 10\n")
  expect reply.ends_with("Queue: 10.\n")
  close("Cc")
  resume_line(reply)
}

test "a crew that never played packs up when its player leaves in mid-night" with scenarios {
  with_residents("2", () => {
    resume = let_three_pass_by()
    expect crews_on_street() == ["Duchess", "Ironwood", "Lion"]
    expect send("Cc", resume).ends_with("No crew has that key.\n")
    expect send("newcomer", "join Aa\n").contains("Aa (D): door 2,")
  })
}

test "a crew that joined late keeps its place, name and key once it has played" with scenarios {
  with_residents("2", () => {
    _ = let_three_pass_by()
    resume = resume_line(send("newcomer", "join Aa\ncrate heavy\nqueue 10\nready\n"))
    expect send("lion", "ready\n").contains("Aa plays \"Rent Day Reckoning\"")
    _ = send("newcomer", "quit\n")
    expect crews_on_street() == ["Aa", "Duchess", "Ironwood", "Lion"]
    expect send("visitor", "join Aa\n").ends_with("Another crew has that name.\n")
    expect send("visitor", resume).contains("Aa (D): door 2,")
  })
}

test "after dawn too, only a crew that has played outlasts its player" with scenarios {
  with_server(() => {
    _ = begin_night_as_lion() + send("thunder", "join Thunder\n")
    wait(20m)
    for connection in ["lion", "thunder"] { close(connection) }
    expect crews_on_street() == ["Lion"]
    expect send("onlooker", "report 1\n").contains("Lion plays \"Last Boat Home\"")
  })
}

// ## Resuming

test "a player who loses their connection gets their crew back with its key" with scenarios {
  with_server(() => {
    _ = receive("visitor")
    resume = begin_night_as_lion()
    close("lion")
    expect not receive("visitor").contains(resume.trim().last_bytes(32))

    guess = write_bytes("visitor", "resume {"0".repeat(32)}\nclear\n", 1s)
    expect guess.bytes() == "No crew has that key.\n" and guess.is_closed()
    expect send("lion", resume).ends_with("Queue: 26.\n")
    expect send("lion", "ready\n").contains("Lion plays \"Slip the Trap\"")
  })
}

test "a player who resumes has to say ready again" with scenarios {
  with_server(() => {
    resume = begin_night_as_lion()
    _ = send("thunder", "join Thunder\n") + send("lion", "ready\n") + send("lion-again", resume)
    expect send("thunder", "ready\n").contains("Thunder is ready. Waiting for Lion.")
    expect send("lion-again", "ready\n").contains("round 2 of 16")
  })
}

test "when several connections resume at once, just one ends up with the crew" with scenarios {
  with_server(() => {
    resume = begin_night_as_lion()
    connections = ["lion", "lion-again", "lion-once-more"]
    _ = simulate(only: [], () => tasks.map(connections[1..], who => send(who, resume)))
    replies = tasks.map(connections, who => send(who, "aim west\n"))
    expect replies.count(reply => reply.contains("aimed west")) == 1
    expect replies.count(reply => reply.contains("You need a crew for that.")) == 2
    expect replies[0].contains("resumed from another connection")
  })
}
