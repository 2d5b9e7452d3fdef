// Turns a player's line into a command.
import ./crew_name { Name }
import ./mike { Words }
import ./night { Order }
import ./records { Crate, Cut, Listed, Riddim, Selection, Style }
import ./sound { Aim, Door, Round }

pub type Command =
  | help
  | crates
  | crate(Crate)
  | join(Name)
  | resume(key: Text)
  | records
  | studio
  | order(Order)
  | ready
  | again
  | say(Words)
  | look
  | crowd
  | dancers
  | dancer(name: Text)
  | report(Round?)

// A line that isn't a command. `advice` is what to tell the player.
pub data BadCommand { advice: Text }

// Quitting is the connection's business, and reaches the game only as a departure.
pub fn is_quit(line: Str) -> Bool { line.trim().equals_no_case_ascii("quit") }

// Whether a line that begins with these bytes is a `say`.
pub fn is_say(start: [u8]) -> Bool { start.lower_ascii().words().first() == "say" }

pub fn parse(line: Str) -> Command fails BadCommand {
  lower = line.lower_ascii()
  words = lower.words().list()
  match words {
    ["help"] => :help
    ["crates"] => :crates
    ["crates", name] => :crate(parse_crate(name))
    ["join", ..] => :join(parse_name(line.trim()["join".size..].trim()))
    ["resume", key] => :resume(key)
    ["records"] => :records
    ["crate", name] => :order(:crate(parse_crate(name)))
    ["stack", door] => :order(:stack(parse_door(door)))
    ["aim", way] => :order(:aim(parse_aim(way)))
    ["queue", _, ..] => :order(:queue(words[1..].map(parse_record)))
    ["next", number] => :order(:next(parse_record(number)))
    ["clear"] => :order(:clear)
    ["studio"] => :studio
    ["buy", number] => :order(:buy(parse_purchase(number)))
    ["cut", ..] => :order(parse_cut(words[1..]) else fail BadCommand { advice: cut_form() })
    ["ready"] => :ready
    ["again"] => :again
    ["say"] => fail BadCommand { advice: "To talk on the mike, type `say TEXT`." }
    ["say", ..] => :say(parse_words(line.trim_start()["say".size..].trim_chars(" ")))
    ["look"] => :look
    ["crowd"] => :crowd
    ["dancers"] => :dancers
    ["dancer", name] => :dancer(name)
    ["report"] => :report(none)
    ["report", round] => :report(parse_round(round))
    else => fail BadCommand { advice: "That isn't a command. `help` shows how each one goes." }
  }
}

fn parse_name(word: Str) -> Name {
  if word.equals_no_case_ascii(crew_name.no_crew_name) {
    fail BadCommand { advice: "Reports use that name for the wanderers. Pick another." }
  }

  Name.of(word)
    else fail BadCommand { advice: "A name is 2 to {crew_name.max_name_size} letters or digits." }
}

pub const rule_for_words =
  "You can say 1 to {mike.max_words_size} characters, each a space or printable ASCII."

fn parse_words(text: Str) -> Words {
  Words.of(text) else fail BadCommand { advice: rule_for_words }
}

fn parse_crate(name: Str) -> Crate {
  Crate.from_name(name) else fail BadCommand { advice: "There's no such crate. Try `crates`." }
}

fn parse_aim(way: Str) -> Aim {
  Aim.from_name(way) else fail BadCommand { advice: "Aim `west`, `east` or `wide`." }
}

fn parse_door(word: Str) -> Door { parse_number(word, "Doors", sound.last_door) }

fn parse_round(word: Str) -> Round { parse_number(word, "Rounds", sound.last_round) }

fn parse_record(word: Str) -> Selection {
  at = parse_number(word, "Records", Listed.all.size + Cut.all.size) - 1
  if at < Listed.all.size {
    :listed(Listed.all[at])
  } else {
    :special(Cut.all[at - Listed.all.size])
  }
}

fn parse_purchase(word: Str) -> Listed {
  :listed(listed) = parse_record(word)
    else fail BadCommand { advice: "Specials aren't for sale. `studio` says how to cut your own." }
  listed
}

fn parse_cut(words: [Str]) -> Order? {
  [riddim, style, rival] = words else return none
  Order.cut(try Riddim.from_name(riddim), try Style.from_name(style), rival)
}

pub fn cut_form() -> Text {
  """
    To cut a special, type `cut RIDDIM STYLE RIVAL`.
    Riddims: {Riddim.all.map(riddim => riddim.name).join(", ")}.
    Styles: {Style.all.map(style => style.name).join(", ")}.
    """
}

fn parse_number(word: Str, things: Str, last: Int) -> Int {
  if word.to_int() is some(number) and 1 <= number <= last { return number }
  fail BadCommand { advice: "{things} go by number, from 1 to {last}." }
}
