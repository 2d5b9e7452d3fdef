// A time can have run out a moment before the game is woken to act on it.
test "every countdown is rounded up, and none says 0s" {
  (left, words) =
    each((-1ms, "1s"), (0s, "1s"), (1us, "1s"), (1s, "1s"), (1s + 1us, "2s"), (119.5s, "120s"))
  reasons = [Refusal.awaiting(["Lion"], left), :still_reading(left), :too_much_talk(left)]
  for reason in reasons {
    expect refusal(Night.new([]), reason).contains("Try again in {words}")
  }

  expect round_call(2, left).contains("It plays in {words}")
}
