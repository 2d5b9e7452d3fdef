// The example in README.md, and the headings there and in the pages beside it.
import server/scenarios
import ../main { with_options }
import ./helpers { send }

const readme: [u8] = embed "../../README.md"
const notes: [u8] = embed "../../NOTES.md"
const agents: [u8] = embed "../../AGENTS.md"

fn as_block(text: Str) -> Text {
  "\n\n{text.trim().lines().map(line => "    {line}").join("\n")}\n\n"
}

fn is_heading(line: Str) -> Bool { line.starts_with("#") }

test "the first round goes just as README.md shows it" with scenarios {
  expect readme.contains("tmp/main --listen 127.0.0.1:7000 --seed 7\n")
  with_options(["--seed", "7"], () => {
    orders = "join Lion\ncrate heavy\naim west\nqueue 10 16 11 5\n"
    expect readme.contains(as_block("{orders}ready\n"))
    _ = send("lion", orders)
    expect readme.contains(as_block(send("lion", "ready\n")))
    expect send("lion", "ready\n")
      .contains("Ironwood -> Lion: heard Ironwood's \"Last Boat Home\", then the answer")
  })
}

test "README.md has these headings, in this order" {
  expect readme.utf8_lossy().lines().filter(is_heading) == [
    "# Sound System Street",
    "## Your first round",
    "## Starting a server",
    "## The rules of play",
    "### Winning dancers",
    "### Specials",
    "### On the mike",
    "### Coming and going",
    "## What's proved",
    "## What's only tested",
  ]
}

test "the rules of play begin under their heading" {
  expect readme.contains("\n## The rules of play\nA night has 16 rounds.")
}

test "the rules for specials begin under their heading" {
  expect readme.contains("\n### Specials\nA crew that's behind can fight back with a special")
}

// Refilling a paragraph can take its heading in with it. The heading then starts in mid-line, fills
// the line or has a sentence's punctuation.
fn is_just_a_title(line: Str) -> Bool {
  is_heading(line) and line.size <= 50 and not line.bytes.any(byte => ".:!?".bytes.has(byte))
}

test "every heading is just a title, on a line of its own" {
  lines = each(readme, notes, agents).utf8_lossy().lines()
  expect lines.filter(line => line.contains("# ") and not is_just_a_title(line)) == []
}
