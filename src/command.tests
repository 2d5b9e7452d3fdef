test "commands ignore case and spacing, but a name keeps its capitals" {
  expect parse("  JOIN  McLion ") == :join("McLion")
  expect parse("Queue 1  36") == :order(:queue([:listed(:tamarind_jump), :listed(:hard_shell)]))
  expect parse("queue 48 49 51")
    == :order(:queue([:listed(:only_our_sound), :special(:first), :special(:third)]))
  expect parse("Cut FERRY  dub Tiger") == :order(:cut(:ferry, :dub, "tiger"))
  expect parse("stack 36") == :order(:stack(36))
}

test "a bad word or a number out of range is refused" {
  line = each(
    "join",
    "join two words",
    "join street",
    "join STREET",
    "stack 0",
    "stack 37",
    "stack 99999999999999999999",
    "aim up",
    "queue",
    "queue 1 x",
    "next 0",
    "next -1",
    "next 52",
    "next 999",
    "buy 49",
    "crate",
    "crate soca",
    "clear 1",
  )
  expect parse(line) fails BadCommand { .. }
}

test "a mistyped cut shows its form, the riddims and the styles" {
  line =
    each("cut", "cut ferry dub", "cut dub ferry Tiger", "cut ferry soca Jo", "cut zinc ska Jo 2")
  advice = """
    To cut a special, type `cut RIDDIM STYLE RIVAL`.
    Riddims: tamarind, zinc, ferry, lantern, mongoose, almond.
    Styles: ska, rocksteady, lovers, roots, dub, dancehall.
    """
  _ = parse(line) catch e {
    expect e.advice == advice
    return
  }

  panic("it was accepted")
}

test "what's said keeps its case and its inner spaces, and is never taken for a command" {
  expect parse(" \tSaY   Come  AGAIN, Lion  ") == :say("Come  AGAIN, Lion")
  expect parse("say say") == :say("say")
  expect parse("say  {"x".repeat(200)}  ") == :say("x".repeat(200))
}

test "only a space or a printable ASCII character can be said, wherever it stands" {
  code = each(0..=255)
  odd = Char(u8(code))
  line = each("say {odd}ab", "say a{odd}b", "say ab{odd}")
  if 32 <= code <= 126 {
    expect parse(line) == :say(line[4..].trim())
  } else {
    expect parse(line) fails BadCommand { .. }
  }
}
