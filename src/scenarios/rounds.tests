// When a round plays, and what the countdown says.
import tasks
import server/scenarios { checkpoint, close, wait }
import ./helpers {
  after_round_1, crews_on_street, drop, play_together, read_until, receive, resume_line, send,
  wait_until, with_server, with_three,
}

// ## Playing early

test "a round plays when every player is ready, and a visitor sees it too" with scenarios {
  with_server(() => {
    _ = send("lion", "join Lion\n") + send("thunder", "join Thunder\n") + receive("visitor")
    expect send("lion", "report\n").ends_with("That round hasn't been played yet.\n")
    expect send("lion", "ready\n").contains("Lion is ready. Waiting for Thunder. It plays in 60s")
    expect send("lion", "ready\n")
      == "Waiting for Thunder. It plays in 60s, or when all are `ready`.\n"
    expect send("thunder", "crate heavy\nnext 10\nready\n")
      .contains("Thunder plays \"Rent Day Reckoning\"")
    expect receive("visitor").contains("=== 10:00pm, round 1 of 16 ===")
    expect send("visitor", "report 1\n").contains("street -> Thunder: love roots")
  })
}

test "players who are ready at once play just one round" with scenarios {
  with_server(() => {
    for i in 0..3 { _ = send("player-{i}", "join Crew{i}\n") }
    replies = simulate(only: [], () => tasks.map_index(3, i => send("player-{i}", "ready\n")))
    for i, reply in replies {
      seen = reply + receive("player-{i}")
      expect seen.count("round 1 of 16") == 1 and not seen.contains("round 2 of 16")
    }
  })
}

test "a round that's played early leaves the whole time for the next" with scenarios {
  with_server(() => {
    _ = send("lion", "join Lion\nready\n")
    wait(50s)
    expect send("lion", "ready\n").contains("round 2 of 16")
    wait(58s)
    expect receive("lion") == ""
    wait(2s)
    expect receive("lion").contains("round 3 of 16")
  })
}

// ## The clock

test "the clock starts at the first ready, and then nobody can hold the night up" with scenarios {
  with_server(() => {
    _ = send("lion", "join Lion\n") + send("thunder", "join Thunder\n")
    wait(10m)
    expect not send("lion", "ready\n").contains("round 1 of 16")
    wait(58s)
    expect receive("lion") == ""
    wait(2s)
    expect receive("lion").contains("round 1 of 16")
    wait(20m)
    expect receive("thunder").count("The sun is up.") == 1
  })
}

test "the clock stops if the only ready player leaves before the night begins" with scenarios {
  with_server(() => {
    _ = send("lion", "join Lion\n") + send("thunder", "join Thunder\nready\n")
    close("thunder")
    wait(10m)
    expect receive("lion").ends_with("Thunder packs up and leaves.\n")
  })
}

test "the clock runs on if a ready player is left" with scenarios {
  with_server(() => {
    _ = send("lion", "join Lion\n")
      + send("thunder", "join Thunder\nready\n")
      + send("echo", "join Echo\nready\n")
    close("thunder")
    wait(60s)
    expect receive("lion").contains("round 1 of 16")
  })
}

test "the clock stops if the only ready player resumes before the night begins, whoever then leaves"
    with scenarios {
  does_echo_leave = each(true, false)
  with_server(() => {
    _ = send("thunder", "join Thunder\n") + send("echo", "join Echo\n")
    resume = resume_line(send("lion", "join Lion\nready\n"))
    _ = send("lion-again", resume)
    if does_echo_leave { close("echo") }
    wait(10m)
    expect send("thunder", "look\n").ends_with("The clock starts when a player says `ready`.\n")
  })
}

test "the night runs to dawn even with no crews, and nobody wins with no points" with scenarios {
  does_lion_leave = each(true, false)
  with_server(() => {
    _ = send("lion", "join Lion\nready\n")
    if does_lion_leave { close("lion") }
    expect crews_on_street().is_empty() == does_lion_leave
    wait(20m)
    expect send("visitor", "look\n").contains("The sun is up. Nobody danced, so nobody wins.")
  })
}

// ## A late ready

test "a ready that just missed a timed round is refused, and doesn't count for the next"
    with scenarios {
  with_three(after_round_1, round_time: "5s", _ => {
    for player in ["lion", "tiger"] { _ = read_until(player, "round 2 of 16", within: 5s) }
    played = checkpoint().at
    wait(500ms)
    expect send("lion", "ready\n")
      == "That `ready` came too late: round 2 has just played. You aren't ready for round 3.\n"
    expect send("lion", "queue 8\n").ends_with("Queue: 7 8 8.\n")
    expect receive("tiger") == ""

    wait_until(3s, since: played)
    expect send("tiger", "ready\n").contains("Waiting for Lion.")
    expect send("lion", "ready\n").contains("round 3 of 16")
    play_together(4)
  })
}

test "a ready isn't late for a round that the clock played at dawn, even in the next night"
    with scenarios {
  with_three(after_round_1, round_time: "1s", _ => {
    _ = read_until("lion", "The sun is up.", within: 15s)
    expect send("lion", "ready\n") == "The night is over. Type `again` for another.\n"
    expect send("lion", "again\nready\n").contains("Lion is ready. Waiting for Tiger.")
  })
}

// ## The countdown

fn expect_look_says(time: Str) {
  expect send("tiger", "look\n").ends_with("It plays in {time}, or when all are `ready`.\n")
}

test "the time until a round allows for a wait that will end first" with scenarios {
  with_three(after_round_1, resume => {
    dropped = drop("lion")
    expect_look_says("600s")
    expect send("tiger", "ready\n").contains("Waiting for Lion (away). It plays in 120s,")
    expect_look_says("120s")

    wait_until(10s, since: dropped)
    _ = send("lion", resume)
    expect_look_says("590s")
  })
}

test "the time until a round is the clock's, if that runs out before a wait does" with scenarios {
  with_three(after_round_1, round_time: "60s", _ => {
    close("lion")
    expect send("tiger", "ready\n").contains("Waiting for Lion (away). It plays in 60s,")
  })
}
