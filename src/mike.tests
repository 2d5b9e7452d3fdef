// How many lines a crew gets out, if it talks until it's refused.
fn Mike.rant(edit self, letter: Letter, now: MonotonicTime) -> Int {
  var lines = 0
  loop {
    self = @after_line(letter, now) catch _ { return lines }
    lines += 1
  }
}

test "a crew can say a hundred lines at once, and that leaves each of the others ten" {
  now = Clock.monotonic()
  var mike = Mike.new(now)
  expect Letter.all.map(letter => mike.rant(letter, now)) == [100, 10, 10, 10, 10, 10]
  expect Letter.all.map(letter => mike.rant(letter, now + 1h)) == [100, 10, 10, 10, 10, 10]
}

test "however much the others say, a crew can say a line every five seconds" {
  start = Clock.monotonic()
  var mike = Mike.new(start), others = 0
  for letter in Letter.all { _ = mike.rant(letter, start) }
  for second in 1..=60 {
    now = start + 1s * second
    for letter in Letter.all[1..] { others += mike.rant(letter, now) }
    expect mike.rant(:a, now) == if second % 5 == 0 { 1 } else { 0 }
  }

  expect others == 5 * 12 + 60
}

type Milliseconds = Int where 0 <= it <= 6000
type Rants = List<(Milliseconds, Letter)> where it.size <= 12

test "whoever has talked, a refusal gives just the time until a line would go out" (rants: Rants) {
  var now = Clock.monotonic()
  var mike = Mike.new(now)
  for (pause, letter) in rants {
    now = now + 1ms * pause
    _ = mike.rant(letter, now)
    _ = mike.after_line(letter, now) catch :too_much_talk(time_left) {
      expect mike.after_line(letter, now + time_left - 1us) fails :too_much_talk(_)
      _ = mike.after_line(letter, now + time_left)
    }
  }
}
