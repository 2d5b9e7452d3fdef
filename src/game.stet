// The game's state, and what always holds of it. The parts in game/ are what changes it.
import codec
import random
import rate_limit { Bucket, BucketLimit }
import sha256
import ./command { Command }
import ./crew { Crew }
import ./crew_name { Name }
import ./crowd
import ./mail { VisitorId }
import ./mike { Mike, Words }
import ./night { Night, Order }
import ./records { Crate }
import ./refusals { Refusal }
import ./report
import ./resident
import ./scene
import ./sound { Letter }
import ./views

part game/commands, game/seats, game/rounds, game/nights, game/messages, game/terms

// There's always room for at least one player.
pub type Residents = Int where 0 <= it <= 5

pub data Settings { round_time: Duration, residents: Residents }

// A crew that has no seat is a resident. The game never reads the clock, and is given `now`
// instead.
pub type Game {
  settings: Settings,
  nights_rng: random.Rng,  // Only for new nights, so that play can't change a seed's crowds.
  residents_rng: random.Rng,
  night: Night,
  seats: Map<Letter, Seat> = Map(),
  deadline: MonotonicTime? = none,         // When the round plays, ready or not.
  clock_played_at: MonotonicTime? = none,  // When the latest round played, unless that was early.
  dawn: MonotonicTime? = none,
  messages: List<Message> = [],
  mentions: Bucket,
  mike: Mike,
}
  // Each seat has its crew, and no visitor holds two seats.
  claim every letter, _ in @seats { @night.crews.has(letter) }
  claim every letter, seat in @seats {
    every other, rival in @seats {
      other == letter or seat.visitor is none or rival.visitor != seat.visitor
    }
  }

  // No place is held for a player who's away, unless their crew has played tonight.
  claim every letter, seat in @seats { seat.visitor is not none or @night.crews[letter].has_played }

  // Only a player who's away is awaited.
  claim every _, seat in @seats { seat.visitor is none or seat.awaited_until is none }

  // Before the first round, the clock runs just while a player is ready. Then it runs until dawn,
  // when there's nothing left to be ready for.
  claim @night.has_begun() or (@deadline is none) == every _, seat in @seats { not seat.is_ready }
  claim not @night.has_begun() or (@deadline is none) == @night.is_over()
  claim not @night.is_over() or every _, seat in @seats { not seat.is_ready }

  // A `ready` can be too late only between two rounds of one night.
  claim @clock_played_at is none or @night.has_begun() and not @night.is_over()

  // Dawn's time is kept until the next night begins.
  claim (@dawn is not none) == @night.is_over()

pub fn Game.new(seed: Int, settings: Settings, now: MonotonicTime) -> Game {
  var nights_rng = random.stream(seed, 0)
  night = new_night(edit nights_rng, settings.residents)
  residents_rng = random.stream(seed, 1)
  mentions = Bucket.full(mention_limit, now)
  Game { settings, nights_rng, residents_rng, night, mentions, mike: Mike.new(now) }
}
