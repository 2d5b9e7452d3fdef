// How a night ends, and who may start the next.
import server/scenarios { checkpoint, close, wait }
import ./helpers {
  after_round_1, at_dawn, before_round_1, both_have_played, crews_on_street, drop, play_together,
  receive, reports_are_kept_for, send, wait_until, with_residents, with_server, with_three,
}

test "just the last four rounds are called for double points, and dawn names the winner"
    with scenarios {
  with_three(before_round_1, _ => {
    expect not send("lion", "queue 1 2 7 8\nlook\n").contains("DOUBLE POINTS")
    for round in 1..=16 {
      play_together(round)
      seen = receive("watcher")
      expect seen.contains("DOUBLE POINTS") == (13 <= round + 1 <= 16)
      if round == 11 { expect seen.contains("Next: round 12 at 3:30am.") }
      if round == 12 {
        expect seen.contains("Next: round 13 at 4:00am, for DOUBLE POINTS.")
      }

      if round == 16 {
        expect seen.contains("=== 6:00am. The sun is up. Lion rules the street! ===")
      }
    }
  })
}

test "dawn ends the night, and the next one has only the players who stayed" with scenarios {
  with_server(() => {
    _ = send("lion", "join Lion\n") + send("thunder", "join Thunder\nqueue 2\nready\n")
    _ = send("lion", "ready\n") + send("thunder", "quit\n")
    expect send("lion", "again\n").ends_with("This night isn't over yet.\n")
    expect send("lion", "ready\n".repeat(15)).contains("6:00am. The sun is up.")
    expect send("lion", "ready\naim west\n").count("The night is over.") == 2
    expect send("lion", "report 16\n").contains("5:30am")
    expect send("visitor", "again\n").ends_with("You need a crew for that. Try `join NAME`.\n")

    expect send("lion", "again\n").contains("A new night")
    scores = send("lion", "look\n")
    expect scores.contains("Lion") and not scores.contains("Thunder")
  })
}

// ## Time to read the reports

test "a join that's refused after dawn leaves the night's reports, and one that isn't ends them"
    with scenarios {
  with_residents("5", () => {
    expect send("lion", "join Lion\n" + "ready\n".repeat(16)).contains("The sun is up.")
    wait(2m)
    _ = receive("newcomer")
    expect send("newcomer", "join Duchess\n") == "Another crew has that name.\n"
    expect send("newcomer", "join Thunder\n").starts_with("There's no room for another crew")
    expect receive("lion") == "" and send("lion", "report 16\n").contains("5:30am")

    // Lion's place and name are free once its player has gone.
    close("lion")
    reply = send("newcomer", "join Lion\n")
    expect reply.contains("A new night") and reply.contains("Lion (F): door ")
  })
}

test "a passer-by can't end the reports until two minutes after dawn" with scenarios {
  with_three(at_dawn, _ => {
    dawn = checkpoint().at
    _ = receive("stranger")
    wait_until(10s, since: dawn)
    expect send("stranger", "join Zz\n") == reports_are_kept_for("110s")
    expect receive("lion") == "" and receive("tiger") == ""
    expect send("lion", "report 16\n").contains("5:30am")
    expect send("lion", "join Zz\n") == "You already have a crew.\n"

    wait_until(121s, since: dawn)
    expect send("stranger", "join Zz\n").contains("A new night")
    expect crews_on_street() == ["Lion", "Tiger", "Zz"]

    // The next dawn has two minutes of its own.
    close("stranger")
    for round in 1..=16 { play_together(round) }
    expect send("stranger", "join Zz\n").ends_with(reports_are_kept_for("120s"))
  })
}

test "a newcomer needn't wait once a player has said again, or every player has quit"
    with scenarios {
  (lion_types, tiger_types) = each(("", "again\n"), ("quit\n", "quit\n"))
  with_three(at_dawn, _ => {
    dawn = checkpoint().at
    _ = receive("stranger") + send("lion", lion_types) + send("tiger", tiger_types)
    wait_until(10s, since: dawn)
    reply = send("stranger", "join Zz\n")
    expect reply.count("A new night") == 1 and reply.contains("Zz rolls up")
  })
}

test "someone who joins for the last round is a player, and may say again at once" with scenarios {
  with_three(after_round_1, _ => {
    for round in 2..=15 { play_together(round) }
    _ = send("watcher", "join Zz\n") + send("lion", "ready\n") + send("tiger", "ready\n")
    expect send("watcher", "ready\n").contains("The sun is up.")
    expect send("watcher", "again\n").contains("A new night")
    _ = receive("lion")
    expect send("lion", "report 16\n") == "That round hasn't been played yet.\n"
  })
}

// ## Dawn during a wait

test "no new night begins while a dropped player is awaited, but a drop after dawn isn't waited for"
    with scenarios {
  with_three(both_have_played, resume => {
    for round in 2..=15 { play_together(round) }
    _ = send("lion", "ready\n")
    dropped = drop("lion")
    expect send("tiger", "ready\n").contains("The sun is up.")

    wait_until(30.5s, since: dropped)
    expect send("tiger", "again\n")
      == "The street is waiting for Lion to come back. Try again in 90s.\n"
    expect send("newcomer", "join Thunder\n").ends_with(reports_are_kept_for("90s"))
    expect send("tiger", "report 16\n").contains("5:30am")

    wait_until(1m, since: dropped)
    expect send("lion", resume).contains("The sun is up.")
    close("lion")
    expect send("tiger", "again\n").contains("A new night")
    expect crews_on_street() == ["Tiger"]
  })
}

test "after dawn a newcomer waits for the last of the players who were lost" with scenarios {
  with_three(both_have_played, _ => {
    for round in 2..=15 { play_together(round) }
    _ = send("lion", "ready\n") + send("echo", "join Echo\n") + send("tiger", "ready\n")
    first = drop("lion")
    wait_until(20s, since: first)
    close("tiger")
    expect send("echo", "ready\nquit\n").contains("The sun is up.")

    for (elapsed, words) in [
      (30.5s, "Lion, Tiger to come back. Try again in 110s."),
      (130.5s, "Tiger to come back. Try again in 10s."),
    ] {
      wait_until(elapsed, since: first)
      expect send("newcomer", "join Thunder\n").ends_with("waiting for {words}\n")
    }

    wait_until(140.5s, since: first)
    expect send("newcomer", "join Thunder\n").contains("A new night")
    expect crews_on_street() == ["Thunder"]
  })
}
