// Whom the street waits for when a player leaves, and for how long.
import tasks
import server/scenarios { checkpoint, close, wait }
import ./helpers {
  begin_night_as_lion, both_have_played, crews_on_street, drop, receive, send, wait_until,
  with_server, with_three,
}

// ## A lost connection

test "a player whose connection drops comes back to the round that they left" with scenarios {
  with_three(both_have_played, resume => {
    dropped = drop("lion")
    expect send("tiger", "ready\n".repeat(15)).count("Waiting for Lion (away).") == 15
    expect send("tiger", "again\n") == "This night isn't over yet.\n"

    wait_until(110s, since: dropped)
    reply = send("lion", resume)
    expect reply.contains("Next: round 2 at") and reply.ends_with("Queue: 16 11.\n")
    wait(1m)
    expect receive("lion") == ""
    expect send("lion", "ready\n").contains("round 2 of 16")
  })
}

test "two minutes after a drop the round plays by itself, and the key still works" with scenarios {
  with_three(both_have_played, resume => {
    dropped = drop("lion")
    _ = send("tiger", "ready\n")
    wait_until(118.5s, since: dropped)
    expect receive("tiger") == ""
    wait_until(120s, since: dropped)
    reply = receive("tiger")
    expect reply.contains("round 2 of 16") and reply.contains("Lion plays \"Deep Crossing\"")

    expect send("tiger", "ready\n").contains("round 3 of 16")
    expect send("lion", resume).contains("Lion (A): door")
  })
}

test "a dropped player's ready stands for that round, and not for the next" with scenarios {
  with_three(both_have_played, _ => {
    _ = send("lion", "ready\n")
    close("lion")
    expect send("tiger", "ready\n").contains("round 2 of 16")
    reply = send("tiger", "ready\n")
    expect reply.contains("Waiting for Lion (away).") and not reply.contains("round 3 of 16")
  })
}

test "a wait begins however a connection ends, and again at each drop" with scenarios {
  with_three(both_have_played, resume => {
    first = drop("lion")
    _ = send("tiger", "ready\n")
    wait_until(100s, since: first)
    _ = send("lion-again", resume)
    expect send("lion-again", "x".repeat(300) + "\n") == "That line is too long.\n"
    second = checkpoint().at

    wait_until(118s, since: second)
    expect not receive("tiger").contains("round 2 of 16")
    wait_until(120s, since: second)
    expect receive("tiger").contains("round 2 of 16")
  })
}

test "the clock plays rounds during a wait" with scenarios {
  with_server(() => {
    _ = begin_night_as_lion() + send("thunder", "join Thunder\n")
    close("lion")
    wait(1m)
    expect receive("thunder").contains("Lion plays \"Slip the Trap\"")
    wait(2s)
    expect send("thunder", "ready\n").contains("Waiting for Lion (away).")
  })
}

test "a drop that races with a rival's rush never costs a round" with scenarios {
  with_three(both_have_played, resume => {
    simulate(only: [], () => {
      _ = tasks.all(
        () => close("lion"),
        () => send("tiger", "ready\n".repeat(15) + "again\n"),
        () => send("lion-again", resume),
      )
    })

    expect send("lion-again", "look\n").contains("Next: round 2 at")
    expect send("lion-again", "ready\n").contains("round 2 of 16")
  })
}

// ## Quitting

test "nobody waits for a player who has quit, and their queue plays on" with scenarios {
  with_server(() => {
    _ = send("lion", "join Lion\n")
      + send("thunder", "join Thunder\ncrate heavy\nqueue 4 10\nready\n")
    _ = send("lion", "ready\nready\n") + send("thunder", "quit\n")
    expect receive("lion").contains("Thunder plays \"Rent Day Reckoning\"")
  })
}

test "nobody waits for a player who quits, and their crew and key stay" with scenarios {
  with_three(both_have_played, resume => {
    _ = send("tiger", "ready\n") + send("lion", "quit\n")
    expect receive("tiger").contains("round 2 of 16")
    expect crews_on_street() == ["Lion", "Tiger"]
    expect send("lion-again", resume).contains("Lion (A): door")
  })
}
