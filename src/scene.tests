import ./helpers { pearl_at }

test "the map piles dancers above their doors, and has room for a stack at each end" {
  var tonight = Night.new([pearl_at(1), pearl_at(2), pearl_at(3), pearl_at(16)])
  (west, east, _) = (tonight.join("Lion"), tonight.join("Thunder"), tonight.join("Echo"))
  for order in [night.Order.stack(1), :aim(:west), :queue([:listed(:last_boat)])] {
    tonight.obey(west, order)
  }

  for order in [night.Order.stack(36), :aim(:east)] { tonight.obey(east, order) }
  tonight.play_round()
  expect map(tonight).lines() == [
    "  a",
    "  aa                                    .",
    "<<A________________________________________________<C>__________________B>>_",
    "  1     4       8       12      16      20      24      28      32      36",
  ]
}

test "a dancer's story has what they heard and why they moved" {
  var tonight = Night.new([pearl_at(18)])
  letter = tonight.join("Lion")
  tonight.obey(letter, :queue([:listed(:last_boat), :listed(:last_boat)]))
  for _ in 0..3 { tonight.play_round() }
  expect story(tonight, tonight.dancers[0]) == """
    Pearl is at door 26, wandering.
    Loves roots and the zinc riddim. Can't stand ska.
    10:00pm  heard Lion's "Last Boat Home"
             street -> Lion: liked the sound of "Last Boat Home"
    10:30pm  heard Lion's "Last Boat Home"
             Lion -> street: had heard "Last Boat Home" already
    11:00pm  heard nothing

    """
}
