import ./sound { Letter, Round, Stack }

const roots_fan = Tastes { loves: :roots, dislikes: :ska, riddim: :zinc }

fn played(round: Round, crew: Letter, record: Record) -> Play {
  Play { round, crew, stack: Stack { door: 1, aim: :wide }, record }
}

fn total_for(memory: [Play], record: Record) -> Int {
  excitement(roots_fan, memory, played(3, :b, record)).total()
}

test "tastes add to a record's strength, or take from it" {
  expect total_for([], :seed_and_shell) == 6
  expect total_for([], :bitter_season) == 5 + 4
  expect total_for([], :rent_day) == 6 + 4 + 2
  expect total_for([], :tamarind_jump) == 2 - 4
}

test "an answer is worth six, however many records it answers" {
  expect total_for([played(2, :a, :tamarind_jump)], :seed_and_shell) == 12
  expect total_for([played(2, :a, :tamarind_jump), played(2, :c, :bitter_season)], :seed_and_shell)
    == 12
  expect total_for([played(1, :a, :tamarind_jump)], :seed_and_shell) == 6
}

test "each earlier hearing costs four, whichever crew played it" {
  first = played(1, :a, :seed_and_shell)
  expect total_for([first], :seed_and_shell) == 2
  expect total_for([first, played(2, :b, :seed_and_shell)], :seed_and_shell) == -2
}
