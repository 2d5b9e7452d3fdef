// These tests run the real main on a simulated network and clock.
import tasks
import server/scenarios { checkpoint, close, send_sigterm, write_bytes }

fn with_server(scenario: fn()) {
  scenarios.run(main, settings: ["--listen", "127.0.0.1:8090", "--seed", "1"], scenario)
}

// Sends text on the named connection, which stays open, and returns what arrives within a second.
fn send(connection: Str, text: Str) -> Text {
  write_bytes(connection, text, 1s).bytes().utf8_lossy()
}

fn receive(connection: Str) -> Text { send(connection, "") }

test "a visitor can look through the crates, and a typing mistake does no harm" with scenarios {
  with_server(() => {
    expect receive("a").starts_with("Welcome to Sound System Street")
    expect send("a", "crates\n").contains("  heavy       roots and dub\n")
    expect send("a", "craets\n").starts_with("That isn't a command.")
    expect send("a", "\n  CRATES Heavy\r\n").contains("Rust Chamber")

    reply = write_bytes("a", "quit\n", 1s)
    expect reply.bytes() == "Walk good.\n" and reply.is_closed()
  })
}

test "a player sets up a crew, and orders need one" with scenarios {
  with_server(() => {
    expect send("a", "aim west\n").ends_with("You need a crew for that. Try `join NAME`.\n")
    expect send("a", "join Lion\n").starts_with("Lion rolls up as crew ")
    expect send("a", "join Tiger\n") == "You already have a crew.\n"
    expect send("a", "crate heavy\nstack 30\naim west\nqueue 10 11\nnext 4\n").ends_with("""
      Lion: door 30, aimed west, heavy crate, $0.
      Up next: 4 "Bitter Season". Queue: 4 10 11.

      """)
    expect send("a", "queue 1\n") == "You don't have 1 \"Tamarind Jump\". Try `records`.\n"

    _ = send("b", "join Thunder\n")
    expect send("b", "stack 32\n") == "That's too close to Lion. Stay 3 doors away.\n"
    expect send("b", "records\n").ends_with("Queue: empty.\n")
  })
}

test "a crew that leaves before the night begins frees its name" with scenarios {
  with_server(() => {
    _ = send("a", "join Lion\n")
    expect send("b", "join lion\n").ends_with("Another crew has that name.\n")
    close("a")
    expect receive("b") == "Lion packs up and leaves.\n"
    expect send("b", "join lion\n").starts_with("lion rolls up")
  })
}

test "of players who ask at once for one name, just one gets it" with scenarios {
  with_server(() => {
    replies = simulate(only: [], () => tasks.map_index(3, i => send("player-{i}", "join Lion\n")))
    expect replies.count(reply => reply.contains("Lion: door")) == 1
    expect replies.count(reply => reply.contains("Another crew has that name.")) == 2
  })
}

test "a line that's too long ends the connection" with scenarios {
  with_server(() => {
    _ = receive("a")
    reply = write_bytes("a", "x".repeat(300) + "\n", 1s)
    expect reply.bytes() == "That line is too long.\n" and reply.is_closed()
  })
}

test "a web page's request is cut off before its body can be taken for commands" with scenarios {
  with_server(() => {
    reply = write_bytes("a", "POST / HTTP/1.1\r\nHost: x\r\n\r\ncrates\n", 1s)
    expect reply.is_closed() and not reply.bytes().contains("heavy")
  })
}

test "a shutdown doesn't wait for an idle client" with scenarios {
  with_server(() => {
    _ = receive("a")
    since = checkpoint()
    send_sigterm()
    expect since.exit_codes() == [0]
    elapsed_ms = checkpoint().at - since.at
    expect elapsed_ms < 1000
  })
}
