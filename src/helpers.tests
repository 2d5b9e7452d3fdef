// Dancers and plays that several modules' tests use.
import ./appeal { Tastes }
import ./dancer { Dancer, Habits }
import ./records { Listed, Special }
import ./sound { Aim, Door, Letter, Play, Round, Stack }

// Loves roots and the zinc riddim, dislikes ska, and walks four doors a round.
pub fn pearl_at(door: Door) -> Dancer {
  tastes = Tastes { loves: :roots, dislikes: :ska, riddim: :zinc }
  Dancer.new("Pearl", tastes, Habits { pace: 4, spot: 0 }, door, :east)
}

pub fn played(round: Round, crew: Letter, door: Door, record: Listed, aim: Aim = :wide) -> Play {
  Play { round, crew, stack: Stack { door, aim }, record: :listed(record) }
}

pub const warning: Special = Special {
  crew: :b,
  cut: :first,
  riddim: :ferry,
  style: :dub,
  rival: :a,
}

pub fn dropped(round: Round, door: Door, special: Special) -> Play {
  Play { round, crew: special.crew, stack: Stack { door, aim: :wide }, record: :special(special) }
}
