import ./helpers { pearl_at, played }

test "a dancer walks toward a record that they like, and remembers it" {
  play = played(1, :a, 17, :rent_day)
  pearl = pearl_at(10).after([play])
  expect pearl.crew == :a and pearl.door == 14 and pearl.memory == [play]
}

test "a favourite record is wasted on a dancer one door out of earshot" {
  pearl = pearl_at(10).after([played(1, :a, 18, :rent_day)])
  expect pearl.crew is none and pearl.memory.is_empty()
  expect pearl == pearl_at(10).after([])
  expect pearl_at(10).after([played(1, :a, 18, :rent_day, :west)]).crew == :a
}

test "a dancer remembers a record that they walked away from" {
  pearl = pearl_at(10).after([played(1, :a, 10, :tamarind_jump)])
  expect pearl.crew is none and pearl.memory.size == 1
}

test "an answer wins a dancer who heard the original, and not one who came later" {
  original = played(1, :a, 10, :last_boat)
  next_round = [played(2, :a, 10, :slip_away), played(2, :b, 14, :wave_to_me)]
  expect pearl_at(10).after([original]).after(next_round).crew == :b
  expect pearl_at(10).after(next_round).crew == :a
}

test "a fresh record beats a stronger one that the dancer remembers" {
  next_round = [played(2, :a, 10, :slip_away), played(2, :b, 12, :wave_to_me)]
  expect pearl_at(10).after([played(1, :a, 10, :slip_away)]).after(next_round).crew == :b
  expect pearl_at(10).after([played(1, :a, 10, :last_boat)]).after([next_round[0]]).crew == :a
}

test "a tie goes to the nearer stack, then to the one ahead, whatever the order of the plays" {
  (west, east, winner) = each((9, 12, Letter.a), (8, 12, Letter.b))
  plays = [played(1, :a, west, :slip_away), played(1, :b, east, :switch_dem)]
  expect pearl_at(10).after(plays).crew == winner
  expect pearl_at(10).after(plays.reversed()).crew == winner
}

test "a wanderer turns round at the end of the street" {
  var pearl = pearl_at(30), doors = List<Int>()
  for _ in 0..4 {
    pearl = pearl.after([])
    doors.push(pearl.door)
  }

  expect doors == [34, 36, 32, 28]
}
