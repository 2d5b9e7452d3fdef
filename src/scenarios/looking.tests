// What anyone can ask to see.
import server/scenarios { write_bytes }
import ./helpers { receive, send, with_server }

test "a visitor can look through the crates, and a typing mistake does no harm" with scenarios {
  with_server(() => {
    expect receive("visitor").starts_with("Welcome to Sound System Street")
    expect send("visitor", "crates\n").contains("  heavy       roots and dub\n")
    expect send("visitor", "craets\n").starts_with("That isn't a command.")
    expect send("visitor", "\n  CRATES Heavy\r\n").contains("Rust Chamber")

    reply = write_bytes("visitor", "quit\n", 1s)
    expect reply.bytes() == "Walk good.\n" and reply.is_closed()
  })
}

test "anyone can look at the crowd, and ask after a dancer" with scenarios {
  with_server(() => {
    expect send("visitor", "crowd\n").contains("style       love it  dislike it\n")
    expect send("visitor", "dancers\n").lines().size == 61
    expect send("visitor", "dancer PEARL\n").starts_with("Pearl is at door ")
    expect send("visitor", "dancer nobody\n") == "Nobody here has that name. Try `dancers`.\n"
  })
}

// ## Help

test "help says how long the street waits, and for whom" with scenarios {
  with_server(() => {
    expect send("visitor", "help\n")
      .contains("the street waits two minutes for a lost connection,\nand not for `quit`.\n")
  })
}

test "help and the studio teach specials" with scenarios {
  with_server(() => {
    reply = send("visitor", each("help\n", "studio\n"))
    for words in [
      "cut RIDDIM STYLE RIVAL",
      "strength 9",
      "$20",
      "$40",
      "$60",
      "secret",
      "round 15",
    ] {
      expect reply.contains(words)
    }
  })
}

test "help mentions the mike" with scenarios {
  with_server(() => {
    expect send("visitor", "help\n").contains("say TEXT        talk on the mike")
  })
}
