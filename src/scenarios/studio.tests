// Buying exclusives, and cutting and playing specials.
import tasks
import server/scenarios { close }
import ./helpers {
  Score, after_round_1, catch_up, lion_is_behind, play_together, receive, score_of, send,
  with_server, with_three,
}

// ## Exclusives

test "an exclusive is bought in public, and the report marks it when it plays" with scenarios {
  with_three(after_round_1, _ => {
    for round in 2..=4 { play_together(round) }
    catch_up()
    expect score_of("Lion").cash == 55

    purchase = "Lion buys \"Sour Warning\" from the studio.\n"
    expect send("lion", "buy 37\n").starts_with(purchase)
    expect receive("tiger") == purchase and receive("watcher") == purchase
    expect score_of("Lion").cash == 15 and send("lion", "records\n").contains(" crate, $15.\n")

    _ = send("lion", "queue 37\nready\n")
    report = send("tiger", "ready\n")
    expect report.contains("round 5 of 16")
    expect report.contains(
      `Lion drops its EXCLUSIVE "Sour Warning" (tamarind riddim, ska, strength 8)`
    )
    expect score_of("Lion") == Score { dancers: 36, points: 91, cash: 51 }
  })
}

test "of two crews that race for an exclusive, one gets it and the other keeps its money"
    with scenarios {
  with_server(() => {
    _ = send("lion", "join Lion\ncrate heavy\nqueue 10 16 11 5 4 35 34 29\n")
    _ = send("thunder", "join Thunder\ncrate sweetheart\nstack 28\nqueue 26 21 20 15 14 9 8 3\n")
    for _ in 0..8 { _ = send("lion", "ready\n") + send("thunder", "ready\n") }

    before = score_of("Lion").cash + score_of("Thunder").cash

    replies = simulate(only: [], () => tasks.map(["lion", "thunder"], who => send(who, "buy 37\n")))
    expect replies.count(reply => reply.contains("has the only copy")) == 1
    expect score_of("Lion").cash + score_of("Thunder").cash == before - 40
    expect send("visitor", "studio\n").count("sold to") == 1
  })
}

// ## Specials

const warning_in_the_press =
  "Your special 49 \"Lion Warns Tiger\" (ferry riddim, dub) calls out Tiger. "
    + "It's being pressed, and can be queued once the coming round has played.\n"

// Lion cuts a dub special against Tiger, and round 3 plays.
fn press_special(riddim: Str) {
  expect send("lion", "cut {riddim} dub Tiger\n").starts_with("Your special 49")
  play_together(3)
}

// Lion plays it in round 4. Returns the full report.
fn drop_special(aim: Str) -> Text {
  expect send("lion", "aim {aim}\nqueue 49\n")
    .ends_with("Up next: 49 \"Lion Warns Tiger\". Queue: 49.\n")
  play_together(4)
  send("tiger", "report\n")
}

// The cells of the row that `records` gives a player for their first special.
fn row_49(player: Str) -> Text {
  view = send(player, "records\n")
  row = view.lines().first_where(line => line.starts_with(" 49 ")) else panic("no such row")
  row.words().list().join(" ")
}

// Plays a round, and returns the lines that remind Lion of its specials.
fn reminders_after_round() -> List<Text> {
  _ = send("lion", "ready\n")
  expect not send("tiger", "ready\n").contains("would reach")
  receive("lion").lines().filter(line => line.contains("would reach")).map(line => "{line}")
}

test "a crew can be behind after two rounds, with enough for a special" with scenarios {
  with_three(lion_is_behind, _ => {
    expect score_of("Lion") is Score { points: 23, cash: 23, .. }
    expect score_of("Tiger") is Score { points: 44, cash: 44, .. }
  })
}

test "a cut that's refused says why, and changes nothing" with scenarios {
  with_three(lion_is_behind, _ => {
    before = send("lion", "records\n") + send("tiger", "records\n")
    for (who, line, words) in [
      ("tiger", "cut ferry dub Lion\n", "Lion isn't ahead of you."),
      ("watcher", "cut ferry dub Tiger\n", "You need a crew for that."),
      ("lion", "cut ferry dub Lion\n", "You can't call out your own crew."),
      ("lion", "cut ferry dub Nobody\n", "No crew here has that name."),
      ("lion", "cut dub ferry Tiger\n", "To cut a special, type `cut RIDDIM STYLE RIVAL`."),
      ("lion", "cut\n", "To cut a special, type `cut RIDDIM STYLE RIVAL`."),
    ] {
      expect send(who, line).starts_with(words)
    }

    expect send("lion", "records\n") + send("tiger", "records\n") == before
    expect receive("watcher") == ""
  })
}

test "a special is cut in secret, and nobody can queue it while it's pressed" with scenarios {
  with_three(lion_is_behind, _ => {
    refusals = "You have no record 49 until you cut it. Try `studio`.\n"
      + "Specials aren't for sale. `studio` says how to cut your own.\n"
    expect send("tiger", "queue 49\nbuy 49\n") == refusals

    expect send("lion", "cut FERRY dub tiger\n").starts_with(warning_in_the_press)
    expect score_of("Lion") is Score { points: 23, cash: 3, .. }
    expect receive("tiger") == "" and receive("watcher") == ""
    expect send("lion", "queue 49\nnext 49\n")
      == "Your 49 is still being pressed. Queue it once the coming round has played.\n".repeat(2)
    expect send("tiger", "queue 49\nbuy 49\n") == refusals
  })
}

test "a special wins the dancers of the rival whom it calls out" with scenarios {
  with_three(lion_is_behind, _ => {
    press_special("ferry")
    expect score_of("Lion") is Score { points: 44, cash: 24, .. }
    expect score_of("Tiger") == Score { dancers: 16, points: 60, cash: 60 }
    expect send("lion", "cut zinc ska Tiger\n")
      == "Your second special costs $40, which is more than you have.\n"

    report = drop_special("west")
    expect report.contains(
      `Lion drops its SPECIAL "Lion Warns Tiger" (ferry riddim, dub, strength 9)`
    )
    expect report.contains("\n  8 Tiger -> Lion: heard Tiger called out\n")
    expect report.count("called out") == 1
    wanderers = report.lines().filter(line => line.contains(" street -> Lion: "))
    expect wanderers.filter_map(line => line[..3].trim().to_int()).sum() == 2
    expect score_of("Lion") == Score { dancers: 27, points: 71, cash: 51 }
    expect score_of("Tiger") == Score { dancers: 13, points: 73, cash: 73 }

    expect send("lion", "cut zinc ska Tiger\n").starts_with(`Your special 50 "Lion Floors Tiger"`)
    expect score_of("Lion") == Score { dancers: 27, points: 71, cash: 11 }
  })
}

test "a call-out that's aimed away from the rival's dancers sways none of them" with scenarios {
  with_three(lion_is_behind, _ => {
    press_special("ferry")
    report = drop_special("east")
    expect not report.contains("Tiger -> ") and not report.contains("called out")
    expect score_of("Lion").dancers == 23 and score_of("Tiger").dancers == 24
  })
}

test "a special that's also an answer is reported as an answer" with scenarios {
  with_three(lion_is_behind, _ => {
    press_special("zinc")
    expect drop_special("west")
      .contains(` 15 Tiger -> Lion: heard Tiger's "Rain on Zinc", then the answer`)
    expect score_of("Lion") == Score { dancers: 38, points: 82, cash: 62 }
    expect score_of("Tiger") == Score { dancers: 2, points: 62, cash: 62 }
    expect send("lion", "cut zinc ska Tiger\n").starts_with("Tiger isn't ahead of you.")
  })
}

test "two crews' specials are different records, however alike they are" with scenarios {
  with_three(lion_is_behind, _ => {
    press_special("zinc")
    _ = drop_special("west")
    expect send("tiger", "cut zinc dub Lion\n").starts_with(`Your special 49 "Tiger Warns Lion"`)
    expect score_of("Tiger") == Score { dancers: 2, points: 62, cash: 42 }

    _ = send("lion", "queue 49\n")
    play_together(5)
    expect row_49("tiger").starts_with("49 Tiger Warns Lion Tiger zinc dub 9 ")
    expect row_49("tiger").ends_with(" - -") and not row_49("lion").ends_with(" - -")

    _ = send("tiger", "queue 49\n")
    play_together(6)
    report = send("tiger", "report\n")
    expect report.contains(`Tiger drops its SPECIAL "Tiger Warns Lion"`)
    expect not report.lower_ascii().contains("answer")
  })
}

test "a special outlasts a lost connection, but not the night, and stays secret if it's never played"
    with scenarios {
  with_three(lion_is_behind, resume => {
    _ = send("lion", "cut FERRY dub tiger\n")
    close("lion")
    expect send("lion", "{resume}records\n").contains(warning_in_the_press)

    var seen = ""
    for _ in 3..=16 {
      _ = send("lion", "ready\n")
      seen += send("tiger", "ready\nrecords\n") + send("watcher", "studio\nlook\nreport\n")
    }

    expect seen.contains("The sun is up.") and not seen.contains("Warns")
    expect send("lion", "again\n").contains("A new night")
    expect not send("lion", "records\n").contains("49")
    expect send("lion", "queue 49\n").starts_with("You have no record 49")
    expect send("lion", "cut ferry dub Tiger\n").starts_with("Tiger isn't ahead of you.")
    expect score_of("Lion") == Score { dancers: 0, points: 0, cash: 0 }
    expect score_of("Tiger") == Score { dancers: 0, points: 0, cash: 0 }
  })
}

test "after each round a player is told whom a special would reach, until they play it"
    with scenarios {
  with_three(lion_is_behind, _ => {
    _ = send("lion", "cut ferry dub Tiger\n")
    for _ in 3..=4 {
      reminders = reminders_after_round()
      doors = send("lion", "dancers\n")
        .lines()
        .filter(line => line.words().get(2) == "Tiger")
        .filter_map(line => line[..4].trim().to_int())

      // Lion's stack is at door 18.
      wide = doors.count(door => 11 <= door <= 25)
      west = doors.count(door => 6 <= door <= 20)
      east = doors.count(door => 16 <= door <= 30)
      expect east < wide < west
      expect reminders == [
        "Of Tiger's dancers, your special 49 \"Lion Warns Tiger\" would reach: "
          + "wide {wide}, west {west}, east {east}.",
      ]
    }

    _ = send("lion", "queue 49\n")
    expect reminders_after_round().is_empty()
  })
}

test "a cut that races with the round is paid for once, and isn't played in the round it was cut for"
    with scenarios {
  with_three(lion_is_behind, _ => {
    _ = send("lion", "ready\n")
    (lion, tiger) = simulate(
      only: [],
      () => tasks.all(
        () => send("lion", "cut ferry dub Tiger\nnext 49\n"),
        () => send("tiger", "next 49\nready\n"),
      ),
    )
    expect lion.contains(warning_in_the_press)
    expect tiger.contains("round 3 of 16") and not tiger.contains("Warns")
    expect score_of("Lion") is Score { points: 44, cash: 24, .. }
  })
}
