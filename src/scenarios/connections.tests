// Which connections are kept, and which are dropped.
import tasks
import server/scenarios { close, wait, write_bytes }
import ./helpers { receive, resume_line, send, with_residents, with_server }

// ## Falling behind

test "a visitor who stops reading is dropped, and doesn't hold up the game" with scenarios {
  set_time_limit(120s)
  with_residents("5", () => {
    _ = receive("visitor") + send("lion", "join Lion\n")
    for _ in 0..6 {
      expect send("lion", "ready\n".repeat(16) + "again\n").contains("A new night")
    }

    reply = write_bytes("visitor", "", 1s)
    expect reply.bytes().ends_with("You fell too far behind.\n") and reply.is_closed()
  })
}

test "a stranger can't push a player off the street with a flood of announcements" with scenarios {
  set_time_limit(120s)
  with_server(() => {
    _ = send("lion", "join Lion\n")
    resume = resume_line(send("stranger", "join Pest\n"))

    // Two connections snatch one crew back and forth, while Lion's link stalls for a moment.
    _ = tasks.map_index(2, i => send("stranger-{i}", (resume + "ready\n").repeat(1500)))
    expect send("lion", "aim west\n").contains("Lion (A): door 18, aimed west")
  })
}

test "a flood of talk can't push a player off the street, even from every other place"
    with scenarios {
  set_time_limit(120s)
  with_server(() => {
    _ = send("lion", "join Lion\n")

    // They talk, and then come and go as well, while Lion's link stalls for a moment.
    rant = "say {"x".repeat(200)}\n".repeat(100)
    for _ in 0..4 {
      _ = tasks.map_index(5, i => {
        reply = send("pest-{i}", "join LongestName{i}\n{rant}")
        close("pest-{i}")
        reply
      })
    }

    expect send("lion", "aim west\n").contains("Lion (A): door 18, aimed west")
  })
}

test "past sixty at once, comings and goings are announced once a second, but rounds always are"
    with scenarios {
  with_server(() => {
    _ = receive("visitor")
    resume = resume_line(send("lion", "join Lion\nqueue 14\n"))
    wait(1m)
    _ = receive("visitor")
    _ = tasks.map_index(70, i => send("lion-{i}", resume))
    expect receive("visitor") == "Lion's selector is back.\n".repeat(60)

    // Those who aren't announced still get their answers.
    replies = tasks.map_index(5, i => send("player-{i}", "join Crew{i}\nready\n"))
    for i, reply in replies { expect reply.contains("Crew{i} is ready. Waiting for Lion") }
    expect send("lion", resume + "ready\n").contains("round 1 of 16")
    expect receive("visitor").contains("round 1 of 16")

    wait(1s)
    close("lion")
    expect receive("visitor") == "Lion's selector has stepped away.\n"
  })
}

// ## Other limits

test "an hour without a line ends a connection, whatever it has been sent since" with scenarios {
  with_server(() => {
    _ = receive("visitor")
    wait(50m)
    _ = send("lion", "join Lion\nready\n")
    wait(9m)
    expect not write_bytes("visitor", "", 1s).is_closed()
    wait(2m)
    reply = write_bytes("visitor", "", 1s)
    expect reply.bytes().ends_with("You've been quiet for an hour. Walk good.\n")
      and reply.is_closed()
  })
}

test "a web page's request is cut off before its body can be taken for commands" with scenarios {
  with_server(() => {
    reply = write_bytes("visitor", "POST / HTTP/1.1\r\nHost: x\r\n\r\ncrates\n", 1s)
    expect reply.is_closed() and not reply.bytes().contains("heavy")
  })
}

test "the server takes 5,000 connections, and turns the next away" with scenarios {
  set_time_limit(120s)
  with_server(() => {
    expect send("lion", "join Lion\n").contains("Lion (A): door")
    for i in 0..4999 {
      expect send("watcher-{i}", "crates\n").contains("roots and dub")
    }

    reply = write_bytes("one-more", "", 1s)
    expect reply.bytes() == "The street is packed. Try again later.\n" and reply.is_closed()

    expect send("lion", "aim west\n").contains("Lion (A): door 18, aimed west")
    for i in 0..4999 {
      expect send("watcher-{i}", "crates\n").contains("roots and dub")
    }
  })
}
