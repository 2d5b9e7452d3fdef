// These tests run the real main on a simulated network and clock.
import server/scenarios { checkpoint, send_sigterm }
import ./scenarios/helpers { receive, with_server }

// Runs `scenario` against a server that was started with these options.
pub fn with_options(options: List<Text>, scenario: fn()) {
  address: List<Text> = ["--listen", "127.0.0.1:8090"]
  scenarios.run(main, settings: address + options, scenario)
}

test "a shutdown doesn't wait for an idle client" with scenarios {
  with_server(() => {
    _ = receive("visitor")
    since = checkpoint()
    send_sigterm()
    expect since.exit_codes() == [0]
    elapsed_ms = checkpoint().at - since.at
    expect elapsed_ms < 1000
  })
}
