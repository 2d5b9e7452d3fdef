// Lines that are long, or that arrive in pieces.
import server/scenarios { checkpoint, close, write_bytes }
import ./helpers {
  after_round_1, before_round_1, expect_all_hear, read_until, receive, rule_for_words, send,
  wait_until, with_server, with_three,
}

// ## Long lines

test "a line that's too long ends the connection" with scenarios {
  with_server(() => {
    _ = receive("visitor")
    reply = write_bytes("visitor", "x".repeat(300) + "\n", 1s)
    expect reply.bytes() == "That line is too long.\n" and reply.is_closed()
  })
}

test "a line may have 256 bytes, and no more" with scenarios {
  with_server(() => {
    expect send("visitor", "crates".pad_end(256) + "\n").contains("roots and dub")
    expect send("visitor", "crates".pad_end(257) + "\n") == "That line is too long.\n"
  })
}

test "a say that's longer than a line may be is only refused, and no part of it is obeyed"
    with scenarios {
  line = each(
    "say {"x".repeat(253)}",
    " SAY {"é".repeat(200)}",
    "say hello{" ".repeat(300)}quit",
    "say {"ready ".repeat(20_000)}",
  )
  with_three(before_round_1, _ => {
    expect send("lion", "{line}\nsay Again\n") == "{rule_for_words}Lion on the mike: Again\n"
    expect receive("tiger") == "Lion on the mike: Again\n"
    expect send("lion", "say{"x".repeat(300)}\n") == "That line is too long.\n"
  })
}

// ## Partway through a long say

test "a player who's partway through a long say is sent each report as its round plays"
    with scenarios {
  (pieces, size) = each((1, 300), (7, 10_000))
  with_three(after_round_1, round_time: "2s", _ => {
    for piece in ["say "] + List.filled(pieces, "x".repeat(size)) {
      expect write_bytes("lion", piece, 100ms).bytes() == ""
    }

    for round in 2..=4 {
      expect not read_until("lion", "round {round} of 16", within: 2s).contains(rule_for_words)
    }

    expect send("lion", " quit\n") == rule_for_words
    expect send("lion", "look\n").contains("Next: round 5 at")
  })
}

test "others can't push a player off the street while it's partway through a long say"
    with scenarios {
  set_time_limit(120s)
  with_three(before_round_1, _ => {
    expect send("lion", "say {"x".repeat(300)}") == ""
    for (lines, visits) in [(100, 30)] + List.filled(120, (1, 1)) {
      began = checkpoint().at
      _ = send("tiger", "say Pull up!\n".repeat(lines))
      for _ in 0..visits {
        _ = send("stranger", "join Zz\nquit\n")
        close("stranger")
      }

      expect write_bytes("lion", "", 100ms).bytes() == write_bytes("watcher", "", 100ms).bytes()
      if visits == 1 { wait_until(500ms, since: began) }
    }

    expect send("lion", "\n") == rule_for_words
    expect send("lion", "aim west\n").contains("Lion (A): door 18, aimed west")
  })
}

// ## Pauses anywhere

// A long `say` runs over by that many bytes, of spaces and then a command that mustn't be obeyed.
type Typed = blank | typo | early_again | longest_line | long_say(Excess) | huge_say
type Excess = Int where 1 <= it <= 600
type Ending = lf | crlf
type TypedLines = List<(Typed, Ending, Pauses)> where it.size <= 4

// A client pauses that many bytes from the start of a line, or from its end if it's negative.
type Pause = Int where -3 <= it <= 600
type Pauses = List<Pause> where it.size <= 3

fn Typed.line_and_reply(self) -> (Text, Text) {
  match self {
    :blank => ("", "")
    :typo => ("sya", "That isn't a command. `help` shows how each one goes.\n")
    :early_again => ("again", "This night isn't over yet.\n")
    :longest_line => ("again".pad_start(256), "This night isn't over yet.\n")
    :long_say(excess) => ("say".pad_end(252 + excess) + "quit", rule_for_words)
    :huge_say => ("say".pad_end(70_000) + "quit", rule_for_words)
  }
}

fn expect_no_harm_from_pauses(typed: Typed, ending: Ending, pauses: [Pause]) {
  (words, reply) = typed.line_and_reply()
  line = words + if ending is :crlf { "\r\n" } else { "\n" }
  var sent = 0
  for at in pauses.map(pause => pause.floor_mod(line.size)).sorted() {
    expect send("lion", line[sent..at]) == ""
    expect_all_hear("tiger", "say Hello?", "Tiger on the mike: Hello?")
    sent = at
  }

  expect send("lion", line[sent..]) == reply
}

test "wherever a client pauses in its lines, it's sent everything, and each line gets one reply" (
  lines: TypedLines,
) with scenarios {
  set_time_limit(120s)
  with_three(before_round_1, _ => {
    for (typed, ending, pauses) in lines { expect_no_harm_from_pauses(typed, ending, pauses) }
    expect_all_hear("lion", "say Still here", "Lion on the mike: Still here")
  })
}

test "a pause just at the limit of a line does no harm" with scenarios {
  typed = each(Typed.longest_line, :long_say(1), :long_say(4))
  ending = each(Ending.all)
  with_three(before_round_1, _ => expect_no_harm_from_pauses(typed, ending, [
    255, 256, 257, 258, -2, -1,
  ]))
}
