import ./helpers { dropped, played, warning }
import ./records { Listed, Special }

const roots_fan = Tastes { loves: :roots, dislikes: :ska, riddim: :zinc }

fn total_for(memory: [Play], record: Listed) -> Int {
  excitement(roots_fan, none, memory, played(3, :b, 1, record)).total()
}

test "tastes add to a record's strength, or take from it" {
  expect total_for([], :seed_and_shell) == 6
  expect total_for([], :bitter_season) == 5 + 4
  expect total_for([], :rent_day) == 6 + 4 + 2
  expect total_for([], :tamarind_jump) == 2 - 4
}

test "an answer is worth six, however many records it answers" {
  expect total_for([played(2, :a, 1, :tamarind_jump)], :seed_and_shell) == 12
  expect total_for(
    [played(2, :a, 1, :tamarind_jump), played(2, :c, 1, :bitter_season)],
    :seed_and_shell,
  ) == 12
  expect total_for([played(1, :a, 1, :tamarind_jump)], :seed_and_shell) == 6
}

test "each earlier hearing costs four, whichever crew played it" {
  first = played(1, :a, 1, :seed_and_shell)
  expect total_for([first], :seed_and_shell) == 2
  expect total_for([first, played(2, :b, 1, :seed_and_shell)], :seed_and_shell) == -2
}

test "a special answers, and is answered, as a record of strength nine" {
  play = dropped(2, 1, warning)
  expect excitement(roots_fan, none, [played(1, :a, 1, :kiss_them_bye)], play).total() == 9 + 6
  expect excitement(roots_fan, none, [played(1, :a, 1, :overboard)], play).total() == 9
  expect excitement(roots_fan, none, [play], played(3, :a, 1, :overboard)).total() == 10 + 6
  expect excitement(roots_fan, none, [play], played(3, :a, 1, :kiss_them_bye)).total() == 8
}

test "a special goes stale, but not from hearing another of the same riddim and style" {
  play = dropped(2, 1, warning)
  expect excitement(roots_fan, none, [dropped(1, 1, warning)], play).total() == 9 - 4
  other = each(Special { ..warning, crew: :c }, Special { ..warning, cut: :second })
  expect excitement(roots_fan, none, [dropped(1, 1, other)], play).total() == 9
}
