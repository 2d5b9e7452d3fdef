test "commands ignore case and spacing, but a name keeps its capitals" {
  expect parse("  JOIN  McLion ") == :join("McLion")
  expect parse("Queue 1  36") == :order(:queue([:listed(:tamarind_jump), :listed(:hard_shell)]))
  expect parse("stack 36") == :order(:stack(36))
}

test "a bad word or a number out of range is refused" {
  line = each(
    "join",
    "join two words",
    "join street",
    "join STREET",
    "stack 0",
    "stack 37",
    "stack 99999999999999999999",
    "aim up",
    "queue",
    "queue 1 x",
    "next 0",
    "next -1",
    "next 999",
    "crate",
    "crate soca",
    "clear 1",
  )
  expect parse(line) fails BadCommand { .. }
}
