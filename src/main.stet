// Sound System Street: an all-night contest between crews, played over a plain line-by-line client.

import cli
import net
import tasks
import server/listener
import ./crew { Crew }
import ./game { Game, Residents, Settings }
import ./night { Night }
import ./resident
import ./street { Shared }
import ./session

// Outside its crew, a queue is read only to tell that crew's player, or to play the round. So no
// view, refusal or resident can look at one.
claim never uses Crew.queued except [Game.show_status]
claim never uses Crew.next_record except [Game.show_status, Game.warn_of_silence, Night.play_round]
claim never uses Night.play_round except [Game.play_round]

// Its specials are read only to tell its player, or by the resident that runs it.
claim never uses Crew.own_specials except [Game.show_own]
claim never uses Crew.records except [Game.show_own, resident.prepare]

type RoundTime = Duration where it >= 1s, "has to be a second or more"

data Options is cli.Cli {
  listen: net.Address,       // where players connect
  round: RoundTime = 60s,    // how long players have to prepare each round
  residents: Residents = 2,  // how many crews the server runs itself
  seed: Int?,                // makes the crowds the same on every run
}

// The exit code is 2 for a bad option, and 1 for any other failure.
fn main() {
  Options { listen: address, round, residents, seed } = cli.read<Options>("sound-system-street")
  settings = Settings { round_time: round, residents }
  first = Game.new(seed else Random.below(1 << 48), settings, Clock.monotonic())
  with Shared = street.new(first) {
    has_listened = listener.serve(
      address.host,
      address.port,
      session.options,
      port => Console.line("listening on {address.line_with_port(port)}"),
      connection => session.handle_connection(edit connection),
      session.send_goodbye,
      background: street.keep_time,
    )
    if not has_listened { tasks.quit(1) }
  }
}
