import ./helpers { dropped, warning }
import ./records { Listed, Special }
import ./sound { Letter, Round, Stack }

const roots_fan = Tastes { loves: :roots, dislikes: :ska, riddim: :zinc }

fn played(round: Round, crew: Letter, record: Listed) -> Play {
  Play { round, crew, stack: Stack { door: 1, aim: :wide }, record: :listed(record) }
}

fn total_for(memory: [Play], record: Listed) -> Int {
  excitement(roots_fan, none, memory, played(3, :b, record)).total()
}

test "tastes add to a record's strength, or take from it" {
  expect total_for([], :seed_and_shell) == 6
  expect total_for([], :bitter_season) == 5 + 4
  expect total_for([], :rent_day) == 6 + 4 + 2
  expect total_for([], :tamarind_jump) == 2 - 4
}

test "an answer is worth six, however many records it answers" {
  expect total_for([played(2, :a, :tamarind_jump)], :seed_and_shell) == 12
  expect total_for([played(2, :a, :tamarind_jump), played(2, :c, :bitter_season)], :seed_and_shell)
    == 12
  expect total_for([played(1, :a, :tamarind_jump)], :seed_and_shell) == 6
}

test "each earlier hearing costs four, whichever crew played it" {
  first = played(1, :a, :seed_and_shell)
  expect total_for([first], :seed_and_shell) == 2
  expect total_for([first, played(2, :b, :seed_and_shell)], :seed_and_shell) == -2
}

test "a special answers, and is answered, as a record of strength nine" {
  play = dropped(2, 1, warning)
  expect excitement(roots_fan, none, [played(1, :a, :kiss_them_bye)], play).total() == 9 + 6
  expect excitement(roots_fan, none, [played(1, :a, :overboard)], play).total() == 9
  expect excitement(roots_fan, none, [play], played(3, :a, :overboard)).total() == 10 + 6
  expect excitement(roots_fan, none, [play], played(3, :a, :kiss_them_bye)).total() == 8
}

test "a special goes stale, but not from hearing another of the same riddim and style" {
  play = dropped(2, 1, warning)
  expect excitement(roots_fan, none, [dropped(1, 1, warning)], play).total() == 9 - 4
  other = each(Special { ..warning, crew: :c }, Special { ..warning, cut: :second })
  expect excitement(roots_fan, none, [dropped(1, 1, other)], play).total() == 9
}
