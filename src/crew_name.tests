test "a name is two to twelve letters or digits" {
  expect Name.of(each("Jo", "Channel9", "TwelveLetter")) is not none
  for name in ["J", "ThirteenLettr", "a b", "a\u{1b}[2J", "Zoë"] { expect Name.of(name) is none }
}

test "a crew can't pass for the wanderers in a report" {
  expect Name.of(each("street", "Street")) is none
  expect Name.of("Streets") is not none
}
