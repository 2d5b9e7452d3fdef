import ./helpers { pearl_at }

test "a prospect counts only the dancers whom the crew's stack reaches" {
  var tonight = Night.new([pearl_at(18), pearl_at(19), pearl_at(2)])
  (lion, thunder) = (tonight.join("Lion"), tonight.join("Thunder"))
  tonight.obey(lion, :next(:listed(:last_boat)))
  tonight.play_round()
  expect of(tonight, thunder).all(prospect => prospect.impressed == 0 and prospect.remember == 0)

  tonight.obey(thunder, :aim(:east))
  expect of(tonight, thunder).filter(prospect => prospect.record.riddim() == :ferry) == [
    Prospect { record: :listed(:last_boat), fans: 0, remember: 2, impressed: 0 },
    Prospect { record: :listed(:wave_to_me), fans: 0, remember: 0, impressed: 2 },
  ]
}

test "a special is no answer while it's being pressed" {
  var tonight = Night.new(List.filled(21, pearl_at(18)) + List.filled(20, pearl_at(10)))
  (lion, thunder) = (tonight.join("Lion"), tonight.join("Thunder"))
  tonight.obey(lion, :queue([:listed(:last_boat), :listed(:last_boat)]))
  tonight.obey(thunder, :next(:listed(:slip_away)))
  tonight.play_round()
  for order in [night.Order.aim(:east), :cut(:ferry, :dub, "Lion")] { tonight.obey(thunder, order) }
  expect of(tonight, thunder)[12].impressed == 0

  tonight.play_round()
  expect of(tonight, thunder)[12].impressed == 21
}
