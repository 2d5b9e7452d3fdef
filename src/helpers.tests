// Dancers and plays that several modules' tests use.
import ./appeal { Tastes }
import ./dancer { Dancer, Habits }
import ./records { Record }
import ./sound { Aim, Door, Letter, Play, Round, Stack }

// Loves roots and the zinc riddim, dislikes ska, and walks four doors a round.
pub fn pearl_at(door: Door) -> Dancer {
  tastes = Tastes { loves: :roots, dislikes: :ska, riddim: :zinc }
  Dancer.new("Pearl", tastes, Habits { pace: 4, spot: 0 }, door, :east)
}

pub fn played(round: Round, crew: Letter, door: Door, record: Record, aim: Aim = :wide) -> Play {
  Play { round, crew, stack: Stack { door, aim }, record }
}
