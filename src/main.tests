// How the server starts and stops. The tests of what it does in between are in scenarios/.
import server/scenarios { checkpoint, run_command, send_sigterm, write_bytes }
import ./scenarios/helpers { after_round_1, receive, three, with_server, with_three }

// Runs `scenario` against a server that was started with these options.
pub fn with_options(options: List<Text>, scenario: fn()) {
  address: List<Text> = ["--listen", "127.0.0.1:8090"]
  scenarios.run(main, settings: address + options, scenario)
}

test "an option that's wrong or missing is named, and the exit code is 2" with scenarios {
  (arguments, option) = each(
    ("--listen 127.0.0.1:8090 --round 500ms", "--round"),
    ("--listen 127.0.0.1:8090 --residents 6", "--residents"),
    ("", "--listen"),
  )
  scenarios.run(main, autostart: false, () => {
    outcome = run_command(arguments)
    expect outcome.exit_code == 2 and outcome.stderr.contains(option)
  })
}

test "on a port that's in use, the exit code is 1" with scenarios {
  with_server(() => { expect run_command("--listen 127.0.0.1:8090").exit_code == 1 })
}

test "a shutdown tells everyone, and closes their connections" with scenarios {
  with_three(after_round_1, _ => {
    since = checkpoint()
    send_sigterm()
    for who in three {
      reply = write_bytes(who, "", 1s)
      expect reply.bytes() == "The street is closing.\n" and reply.is_closed()
    }

    expect since.exit_codes() == [0]
  })
}

test "a shutdown doesn't wait for an idle client" with scenarios {
  with_server(() => {
    _ = receive("visitor")
    since = checkpoint()
    send_sigterm()
    expect since.exit_codes() == [0]
    elapsed_ms = checkpoint().at - since.at
    expect elapsed_ms < 1000
  })
}
