// These tests run the real main on a simulated network and clock.
import server/scenarios { checkpoint, send_sigterm, write_bytes }

fn with_server(scenario: fn()) {
  scenarios.run(main, settings: ["--listen", "127.0.0.1:8090"], scenario)
}

// Sends text on the named connection, which stays open, and returns what arrives within a second.
fn send(connection: Str, text: Str) -> Text {
  write_bytes(connection, text, 1s).bytes().utf8_lossy()
}

fn receive(connection: Str) -> Text { send(connection, "") }

test "a visitor can look through the crates, and a typing mistake does no harm" with scenarios {
  with_server(() => {
    expect receive("a").starts_with("Welcome to Sound System Street.")
    expect send("a", "crates\n").contains("  heavy       roots and dub\n")
    expect send("a", "craets\n").starts_with("That isn't a command.")
    expect send("a", "\n  CRATES Heavy\r\n").contains("Rust Chamber")

    reply = write_bytes("a", "quit\n", 1s)
    expect reply.bytes() == "Walk good.\n" and reply.is_closed()
  })
}

test "a line that's too long ends the connection" with scenarios {
  with_server(() => {
    _ = receive("a")
    reply = write_bytes("a", "x".repeat(300) + "\n", 1s)
    expect reply.bytes() == "That line is too long.\n" and reply.is_closed()
  })
}

test "a web page's request is cut off before its body can be taken for commands" with scenarios {
  with_server(() => {
    reply = write_bytes("a", "POST / HTTP/1.1\r\nHost: x\r\n\r\ncrates\n", 1s)
    expect reply.is_closed() and not reply.bytes().contains("heavy")
  })
}

test "a shutdown doesn't wait for an idle client" with scenarios {
  with_server(() => {
    _ = receive("a")
    since = checkpoint()
    send_sigterm()
    expect since.exit_codes() == [0]
    elapsed_ms = checkpoint().at - since.at
    expect elapsed_ms < 1000
  })
}
