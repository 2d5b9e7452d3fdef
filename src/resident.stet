// The crews that the server runs, so that a lone player has rivals. They give the same orders as a
// player, and never look at another crew's queue.
import random
import ./crew { Name }
import ./night { Night, Order }
import ./prospects { Prospect }
import ./records { Listed }
import ./sound { Aim, Letter, Stack }

pub const names: List<Name> = ["Ironwood", "Duchess", "Nightjar", "Voltage", "Seabreeze"]

// The most that a whim adds to a record's worth. It makes a resident hard to predict, and beatable.
const whim = 200

// Aims, shops and picks a record for the coming round.
pub fn prepare(edit tonight: Night, letter: Letter, edit rng: random.Rng) {
  // A resident runs only its own crew.
  claim every other: Letter {
    other == letter or tonight.crews.get(other) == (old tonight).crews.get(other)
  }

  claim tonight.crews.get(letter)?.name == (old tonight).crews.get(letter)?.name
  claim tonight.crews.get(letter)?.has_played == (old tonight).crews.get(letter)?.has_played
  claim tonight.reports == (old tonight).reports

  // Trying the round on a copy of the night would show it the rivals' next records.
  claim never uses Night.play_round

  give(edit tonight, letter, :aim(best_aim(tonight, letter)))
  if wanted_exclusive(tonight, letter, edit rng) is some(record) {
    give(edit tonight, letter, :buy(record))
  }

  options = prospects.of(tonight, letter).map(each => (worth(each) + rng.below(whim), each.record))
  (_, record) = options.max_by(((score, _)) => score) else panic("a crate has records")
  give(edit tonight, letter, :next(record.selection()))
}

fn give(edit tonight: Night, letter: Letter, order: Order) {
  tonight.obey(letter, order) catch _ { panic("a resident only gives orders that it may") }
}

fn best_aim(tonight: Night, letter: Letter) -> Aim {
  door = tonight.crews[letter].stack.door
  Aim.all.max_by(aim => tonight.dancers.count(person => Stack { door, aim }.reaches(person.door)))
    else panic("there are aims")
}

// It buys in about one round of three, which leaves the players a chance at the studio.
fn wanted_exclusive(tonight: Night, letter: Letter, edit rng: random.Rng) -> Listed? {
  if rng.below(3) > 0 { return none }
  cash = tonight.crews[letter].cash
  rng.choice(Listed.all.filter(record => {
    record.is_exclusive() and record.price <= cash and tonight.buyer_of(record) is none
  }))
}

fn worth(prospect: Prospect) -> Int {
  20 * Int(prospect.record.strength())
    + 4 * prospect.fans
    + 6 * prospect.impressed
    - 5 * prospect.remember
}
