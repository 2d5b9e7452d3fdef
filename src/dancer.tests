import ./helpers { dropped, pearl_at, played, warning }
import ./records { Listed }

test "a dancer walks toward a record that they like, and remembers it" {
  play = played(1, :a, 17, :rent_day)
  pearl = pearl_at(10).after([play])
  expect pearl.crew == :a and pearl.door == 14 and pearl.memory == [play]
}

test "a favourite record is wasted on a dancer one door out of earshot" {
  pearl = pearl_at(10).after([played(1, :a, 18, :rent_day)])
  expect pearl.crew is none and pearl.memory.is_empty()
  expect pearl == pearl_at(10).after([])
  expect pearl_at(10).after([played(1, :a, 18, :rent_day, :west)]).crew == :a
}

test "a dancer remembers a record that they walked away from" {
  pearl = pearl_at(10).after([played(1, :a, 10, :tamarind_jump)])
  expect pearl.crew is none and pearl.memory.size == 1
}

test "an answer wins a dancer who heard the original, and not one who came later" {
  original = played(1, :a, 10, :last_boat)
  next_round = [played(2, :a, 10, :slip_away), played(2, :b, 14, :wave_to_me)]
  expect pearl_at(10).after([original]).after(next_round).crew == :b
  expect pearl_at(10).after(next_round).crew == :a
}

test "a fresh record beats a stronger one that the dancer remembers" {
  next_round = [played(2, :a, 10, :slip_away), played(2, :b, 12, :wave_to_me)]
  expect pearl_at(10).after([played(1, :a, 10, :slip_away)]).after(next_round).crew == :b
  expect pearl_at(10).after([played(1, :a, 10, :last_boat)]).after([next_round[0]]).crew == :a
}

test "every three doors to a stack cost it a point, either way" {
  (doors, cost) = each((0, 0), (2, 0), (3, 1), (5, 1), (6, 2), (9, 3), (11, 3), (12, 4))
  door = 18 + each(-1, 1) * doors
  expect pearl_at(18).pull_of(played(1, :a, door, :slip_away)).total() == 7 - cost
}

test "a dancer's own crew gains two after one round, and one less for each round after that" {
  var pearl = pearl_at(10), gains = List<Int>()
  for at, record in [Listed.rent_day, :deep_crossing, :bitter_season, :old_root, :rust_chamber] {
    pearl = pearl.after([played(at + 1, :a, 10, record)])
    own = played(at + 2, :a, 10, :sly_darling)
    gains.push(pearl.pull_of(own).total() - pearl.pull_of(Play { ..own, crew: :b }).total())
  }

  expect gains == [2, 1, 0, -1, -2]
}

test "a score of four draws a dancer, and three doesn't" {
  expect pearl_at(10).after([played(1, :a, 10, :too_bright)]).crew == :a
  expect pearl_at(10).after([played(1, :a, 13, :too_bright)]).crew is none
}

test "a tie goes to the nearer stack, then to the one ahead, whatever the order of the plays" {
  (west, east, winner) = each((9, 12, Letter.a), (8, 12, Letter.b))
  plays = [played(1, :a, west, :slip_away), played(1, :b, east, :switch_dem)]
  expect pearl_at(10).after(plays).crew == winner
  expect pearl_at(10).after(plays.reversed()).crew == winner
}

test "a wanderer turns round at the end of the street" {
  var pearl = pearl_at(30), doors = List<Int>()
  for _ in 0..4 {
    pearl = pearl.after([])
    doors.push(pearl.door)
  }

  expect doors == [34, 36, 32, 28]
}

test "a call-out is worth four to its rival's dancers, and nothing to anyone else" {
  play = dropped(2, 10, warning)
  expect pearl_at(10).pull_of(play).excitement.total() == 9
  (crew, total) = each((Letter.a, 13), (Letter.b, 9), (Letter.c, 9))
  pearl = pearl_at(10).after([played(1, crew, 10, :rent_day)])
  expect pearl.pull_of(play).excitement.total() == total
}

test "a call-out is spent on a dancer who has heard it, even before they joined its rival" {
  (door, total) = each((14, 9 - 4), (30, 9 + 4))
  pearl = pearl_at(10).after([played(1, :a, 10, :rent_day), dropped(1, door, warning)])
  expect pearl.crew == :a and pearl.pull_of(dropped(2, 10, warning)).total() == total
}
