import ./helpers { pearl_at }

test "a prospect counts only the dancers whom the crew's stack reaches" {
  var tonight = Night.new([pearl_at(18), pearl_at(19), pearl_at(2)])
  (lion, thunder) = (tonight.join("Lion"), tonight.join("Thunder"))
  tonight.obey(lion, :next(:listed(:last_boat)))
  tonight.play_round()
  expect of(tonight, thunder).all(prospect => prospect.impressed == 0 and prospect.remember == 0)

  tonight.obey(thunder, :aim(:east))
  expect of(tonight, thunder).filter(prospect => prospect.record.riddim() == :ferry) == [
    Prospect { record: :listed(:last_boat), fans: 0, remember: 2, impressed: 0 },
    Prospect { record: :listed(:wave_to_me), fans: 0, remember: 0, impressed: 2 },
  ]
}
