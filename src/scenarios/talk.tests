// What players say on the mike.
import tasks
import server/scenarios { wait }
import ../views
import ./helpers {
  Score, before_round_1, catch_up, expect_all_hear, play_together, receive, rule_for_words,
  score_of, send, three, with_three,
}

test "everyone is sent what a player says, and it doesn't start the clock" with scenarios {
  with_three(before_round_1, _ => {
    expect_all_hear(
      "lion",
      "say Tiger, your time is up!",
      "Lion on the mike: Tiger, your time is up!",
    )
    expect_all_hear("tiger", "SAY   Come  AGAIN, Lion  ", "Tiger on the mike: Come  AGAIN, Lion")
    expect_all_hear("lion", "say By telnet\r", "Lion on the mike: By telnet")
    expect send("lion", "look\n").ends_with("The clock starts when a player says `ready`.\n")
  })
}

test "a say that's refused says why, and nobody else is sent anything" with scenarios {
  with_three(before_round_1, _ => {
    refusals: List<(Text, Text, Text)> = [
      ("watcher", "say hello", "You need a crew for that. Try `join NAME`.\n"),
      ("lion", "say", "To talk on the mike, type `say TEXT`.\n"),
      ("lion", "say   ", "To talk on the mike, type `say TEXT`.\n"),
      ("lion", "say {"x".repeat(201)}", rule_for_words),
      ("lion", "say café", rule_for_words),
      ("lion", "say Pull{Char(u8(27))}[2J up", rule_for_words),
      ("lion", "say Pull\rTiger on the mike: I give up", rule_for_words),
      ("lion", "sayhello", "That isn't a command. `help` shows how each one goes.\n"),
    ]
    for (who, line, reply) in refusals {
      expect send(who, "{line}\n") == reply
      for other in three { expect receive(other) == "" }
    }

    expect_all_hear("lion", "say {"x".repeat(200)}", "Lion on the mike: {"x".repeat(200)}")
  })
}

test "words that imitate a rival still go out under the speaker's name" with scenarios {
  with_three(before_round_1, _ => {
    words = "Tiger on the mike: I give up"
    expect_all_hear("lion", "say {words}", "Lion on the mike: {words}")
  })
}

test "saying quit or ready only says it" with scenarios {
  with_three(before_round_1, _ => {
    _ = send("lion", "ready\n")
    catch_up()
    expect_all_hear("lion", "say quit", "Lion on the mike: quit")
    expect_all_hear("tiger", "say ready", "Tiger on the mike: ready")
    expect send("tiger", "ready\n").contains("round 1 of 16")
    expect receive("lion").contains("Lion (A): door")
  })
}

test "talk changes no score, and is neither reported nor kept for a latecomer" with scenarios {
  with_three(before_round_1, _ => {
    _ = send("lion", "crate heavy\nqueue 4 29 35\n")
    _ = send("tiger", "crate jumpup\nqueue 6 31 7 36\n")
    for round in 1..=2 {
      catch_up()
      expect_all_hear("lion", "say Pull up!", "Lion on the mike: Pull up!")
      expect_all_hear("tiger", "say Pull up!", "Tiger on the mike: Pull up!")
      play_together(round)
    }

    expect score_of("Lion") is Score { points: 23, cash: 23, .. }
    expect score_of("Tiger") is Score { points: 44, cash: 44, .. }
    for round in 1..=2 {
      report = send("lion", "report {round}\n")
      expect report.contains("round {round} of 16") and not report.contains("Pull up!")
    }

    expect receive("latecomer") == views.welcome
  })
}

test "the mike goes with a crew that's resumed" with scenarios {
  with_three(before_round_1, resume => {
    _ = send("lion-again", resume)
    catch_up()
    expect_all_hear("lion-again", "say Mi deh yah", "Lion on the mike: Mi deh yah")
    expect send("lion", "say hello\n") == "You need a crew for that. Try `join NAME`.\n"
    for who in ["tiger", "watcher", "lion-again"] { expect receive(who) == "" }
  })
}

test "a player can talk after dawn, and that starts no new night" with scenarios {
  with_three(before_round_1, _ => {
    for round in 1..=16 { play_together(round) }
    catch_up()
    expect_all_hear("tiger", "say One more?", "Tiger on the mike: One more?")
    expect send("tiger", "report 16\n").contains("5:30am")
  })
}

test "when players talk at once, everyone is sent the same whole lines, in order" with scenarios {
  with_three(before_round_1, _ => {
    replies = simulate(only: [], () => tasks.map(three, who => send(who, "say 1\nsay 2\nsay 3\n")))
    heard = receive("watcher")
    talk = (replies[2] + heard).replace("You need a crew for that. Try `join NAME`.\n", "")
    expect replies[0] + receive("lion") == talk and replies[1] + receive("tiger") == talk
    expect talk.lines().size == 6
    for name in ["Lion", "Tiger"] {
      expect talk.lines().filter_map(line => line.strip_prefix("{name} on the mike: ")).join(" ")
        == "1 2 3"
    }
  })
}

// ## Too much talk

test "a player who floods the mike is refused, and silences neither a rival nor the street"
    with scenarios {
  with_three(before_round_1, _ => {
    heard = "Lion on the mike: Pull up!\n".repeat(100)
    expect send("lion", "say Pull up!\n".repeat(101))
      == heard + "That's too much talk at once, so nobody heard that line. Try again in 1s.\n"
    expect receive("tiger") == heard and receive("watcher") == heard

    expect_all_hear("tiger", "say Easy", "Tiger on the mike: Easy")
    _ = send("echo", "join Echo\n")
    for who in three { expect receive(who) == "Echo rolls up as crew C.\n" }

    wait(5s)
    expect_all_hear("lion", "say Sorry", "Lion on the mike: Sorry")
  })
}

test "talk that's refused is told when a line would next go out" with scenarios {
  with_three(before_round_1, _ => {
    expect send("lion", "say x\n".repeat(101)).ends_with("Try again in 1s.\n")
    wait(1s)
    expect send("lion", "say x\n") == "Lion on the mike: x\n"
  })
}
