// The crews that the server runs, so that a lone player has rivals. They give the same orders as a
// player, and never look at another crew's queue or specials.
import random
import ./crew { Crew }
import ./crew_name { Name }
import ./night { Night, Order }
import ./prospects { Prospect }
import ./records { Listed, Riddim, Style }
import ./sound { Aim, Letter, Stack }

pub const names: List<Name> = ["Ironwood", "Duchess", "Nightjar", "Voltage", "Seabreeze"]

// The most that a whim adds to a record's worth. It makes a resident hard to predict, and beatable.
const whim = 200

const first_round_to_cut = 7

// Aims, cuts, shops and picks a record for the coming round.
pub fn prepare(edit tonight: Night, letter: Letter, edit rng: random.Rng) {
  // A resident runs only its own crew.
  claim every other: Letter {
    other == letter or tonight.crews.get(other) == (old tonight).crews.get(other)
  }

  claim tonight.crews.get(letter)?.name == (old tonight).crews.get(letter)?.name
  claim tonight.crews.get(letter)?.has_played == (old tonight).crews.get(letter)?.has_played
  claim tonight.reports == (old tonight).reports

  // It looks at no specials but its own.
  claim before prospects.of(_, whose) { whose == letter }
  claim never uses Crew.records except [prospects.of]

  // Trying the round on a copy of the night would show it the rivals' next records.
  claim never uses Night.play_round

  give(edit tonight, letter, :aim(best_aim(tonight, letter)))
  if wanted_cut(tonight, letter, edit rng) is some(order) { give(edit tonight, letter, order) }
  if wanted_exclusive(tonight, letter, edit rng) is some(record) {
    give(edit tonight, letter, :buy(record))
  }

  // The residents share `rng`, so a whim is drawn even for a special that's being saved. Otherwise
  // what the others do would depend on whom it names.
  options = prospects.of(tonight, letter).map(each => (worth(each) + rng.below(whim), each))
  choices = options.filter(((_, each)) => would_play(tonight, letter, each))
  (_, best) = choices.max_by(((score, _)) => score) else panic("a crate has records")
  give(edit tonight, letter, :next(best.record.selection()))
}

fn give(edit tonight: Night, letter: Letter, order: Order) {
  tonight.obey(letter, order) catch _ { panic("a resident only gives orders that it may") }
}

// An aim is public, so it mustn't depend on whom an unplayed special names.
fn best_aim(tonight: Night, letter: Letter) -> Aim {
  door = tonight.crews[letter].stack.door
  Aim.all.max_by(aim => tonight.dancers.count(person => Stack { door, aim }.reaches(person.door)))
    else panic("there are aims")
}

// It calls out a leader in about half of the rounds in which it may.
fn wanted_cut(tonight: Night, letter: Letter, edit rng: random.Rng) -> Order? {
  own = tonight.crews[letter]
  (round, cut, leaders) = (try tonight.next_round(), try own.next_cut(), tonight.leaders())
  if round < first_round_to_cut or not tonight.has_time_to_press() { return none }
  if leaders.has(letter) or cut.price > own.cash or rng.below(2) > 0 { return none }

  rival = tonight.crews[rng.choice(leaders) else panic("a crew with cash has scored")].name
  Order.cut(Riddim.all[rng.below(Riddim.all.size)], best_liked_style(tonight), rival)
}

fn best_liked_style(tonight: Night) -> Style {
  Style.all.max_by(style => {
    tonight.dancers.count(person => person.tastes.loves == style)
      - tonight.dancers.count(person => person.tastes.dislikes == style)
  }) else panic("there are styles")
}

// It buys in about one round of three, which leaves the players a chance at the studio.
fn wanted_exclusive(tonight: Night, letter: Letter, edit rng: random.Rng) -> Listed? {
  if rng.below(3) > 0 { return none }
  cash = tonight.crews[letter].cash
  rng.choice(Listed.all.filter(record => {
    record.is_exclusive() and record.price <= cash and tonight.buyer_of(record) is none
  }))
}

// Until the points double, it saves a new special for when its call-out would sway someone.
fn would_play(tonight: Night, letter: Letter, prospect: Prospect) -> Bool {
  is_saved = prospect.record is :special(_)
    and prospect.called_out == 0
    and not tonight.has_been_played(prospect.record)
    and tonight.reports.size + 1 < night.first_double_round
  tonight.crews[letter].can_play(prospect.record.selection()) and not is_saved
}

fn worth(prospect: Prospect) -> Int {
  20 * Int(prospect.record.strength())
    + 4 * prospect.fans
    + 6 * prospect.impressed
    + 8 * prospect.called_out
    - 5 * prospect.remember
}
