import random
import ./crowd
import ./dancer { Dancer, Habits }
import ./helpers { dropped, pearl_at, played, warning }
import ./records { Riddim, Selection, Style }
import ./sound { Aim, last_door }

test time_of {
  1  => "10:00pm"
  4  => "11:30pm"
  5  => "12:00am"
  16 => "5:30am"
}

test "each reason has its own words" {
  var tonight = Night.new([])
  _ = (tonight.join("Lion"), tonight.join("Thunder"))
  (reason, words) = each(
    (
      Reason.answered(played(1, :b, 10, :last_boat)),
      `heard Thunder's "Last Boat Home", then the answer`,
    ),
    (Reason.called_out(:b), "heard Thunder called out"),
    (Reason.loves_style(:listed(:rent_day)), "love roots"),
    (Reason.loves_riddim(:listed(:rent_day)), "love the zinc riddim"),
    (
      Reason.stronger(:listed(:slip_away), :listed(:moth_echo)),
      `"Slip the Trap" is stronger than "Moth Echo"`,
    ),
    (Reason.good_tune(:listed(:last_boat)), `liked the sound of "Last Boat Home"`),
    (Reason.nearer, "it was nearer"),
    (Reason.lost_the_sound, "couldn't hear their crew"),
    (Reason.heard_before(:listed(:last_boat)), `had heard "Last Boat Home" already`),
    (Reason.dislikes_style(:listed(:fowl_coop)), "can't stand ska"),
    (Reason.too_weak(:listed(:moth_echo)), `"Moth Echo" was too weak`),
    (Reason.too_far, "it wasn't worth the walk"),
    (Reason.restless, "restless after so long with one crew"),
  )
  expect reason_text(tonight, reason) == words
}

test "a report shows the plays, an answer, and who it moved" {
  var tonight = Night.new([pearl_at(18), pearl_at(19)])
  (first, second) = (tonight.join("Lion"), tonight.join("Thunder"))
  tonight.obey(first, :queue([:listed(:last_boat), :listed(:slip_away)]))
  tonight.play_round()
  tonight.obey(second, :aim(:east))
  tonight.obey(second, :next(:listed(:wave_to_me)))
  tonight.play_round()
  expect full(tonight, tonight.reports[1]) == """

    === 10:30pm, round 2 of 16 ===
    Lion plays "Slip the Trap" (mongoose riddim, rocksteady, strength 7)
    Thunder plays "Wave from the Pier" (ferry riddim, lovers, strength 6)
      ...an ANSWER to Lion's "Last Boat Home"!
    Who moved, and why:
      2 Lion -> Thunder: heard Lion's "Last Boat Home", then the answer
          Pearl, Pearl

    """
  expect dawn(tonight).contains("Lion and Thunder share the crown!")
}

test "a report announces a special, with its crew and its rival in the title" {
  var tonight = Night.new([])
  _ = (tonight.join("Tiger"), tonight.join("Lion"))
  expect play_text(tonight, dropped(1, 10, warning))
    == "Lion drops its SPECIAL \"Lion Warns Tiger\" (ferry riddim, dub, strength 9)\n"
}

test "the full report names just the dancers who changed crews" (seed: Int) {
  var tonight = Night.new(crowd.gather(seed))
  for name in ["Lion", "Thunder", "Echo"] {
    letter = tonight.join("{name}")
    tonight.obey(letter, :queue(tonight.crews[letter].records().map(record => record.selection())))
  }

  for round in 0..last_round {
    before = copy tonight.dancers
    tonight.play_round()
    named = full(tonight, tonight.reports[round])
      .lines()
      .filter(line => line.starts_with("      "))
      .flat_map(line => line.split(',').map(name => "{name.trim()}"))
    for at, person in tonight.dancers {
      has_moved = person.crew != before[at].crew
      expect named.count(name => name == person.name) == if has_moved { 1 } else { 0 }
    }
  }
}

// ## Reading a report as a player would
// These judge the printed words by what happened on the street, and never look at a Reason.

// What a report says of one dancer that it names.
data Entry { name: Text, route: Text, words: Text }

// `unnamed` is how many more dancers it says have moved.
data Reading { entries: List<Entry> = [], unnamed: Int = 0 }

fn split_at(text: Str, mark: Str) -> (Text, Text) {
  (before, after) = text.cut_text(mark)
  ("{before}", "{after else ""}")
}

fn number_in(text: Str) -> Int { text.trim().to_int() else panic("{text} isn't a number") }

fn read_moves(text: Str) -> Reading {
  var reading = Reading {}
  list = split_at(text, "Who moved, and why:\n").1
  for lines in list.lines().chunks(2) {
    [heading, names_line] = lines else {
      reading.unnamed += number_in(split_at(lines[0], " more moved.").0)
      continue
    }

    (count, move) = split_at(heading.trim(), " ")
    (route, words) = split_at(move, ": ")
    (listed, rest) = split_at(names_line, " and ")
    names = listed.split(',').map(name => "{name.trim()}")
    more = if rest.is_empty() { 0 } else { number_in(rest.trim_suffix(" more")) }
    expect number_in(count) == names.size + more
    reading.unnamed += more
    for name in names { reading.entries.push(Entry { name, route, words }) }
  }

  reading
}

// All that could truly be said of why `person`, as they were before the round, went to crew `to`.
fn true_words(tonight: Night, plays: [Play], person: Dancer, to: Letter?) -> List<Text> {
  heard = plays.filter(play => play.stack.reaches(person.door))
  former = heard.first_where(play => play.crew == person.crew)
  chosen = heard.first_where(play => play.crew == to)
  var words = List<Text>()
  is_answer = chosen is some(new) and person.memory.any(original => new.answers(original))
  if chosen is some(new) and is_called_out(person, new.record) {
    if is_answer {
      return draws(tonight, person, new).filter(each => each.ends_with("the answer"))
    }

    return ["heard {place_of(tonight, person)} called out"]
  }

  if person.crew is not none and former is none and not is_answer {
    words.push("couldn't hear their crew")
  }

  if person.rounds_with_crew >= 4 { words.push("restless after so long with one crew") }
  if chosen is some(new) { words.append(draws(tonight, person, new)) }
  if former is some(left) { words.append(drawbacks(tonight, person, left)) }
  if former is some(left) and chosen is some(new) {
    if doors_to(person, new) < doors_to(person, left) { words.push("it was nearer") }
    if new.record.strength() > left.record.strength() {
      words.push(
        "\"{title(tonight, new.record)}\" is stronger than \"{title(tonight, left.record)}\""
      )
    }
  }

  words
}

fn is_called_out(person: Dancer, record: Record) -> Bool {
  record is :special(special)
    and person.crew == special.rival
    and person.memory.all(heard => heard.record != record)
}

fn draws(tonight: Night, person: Dancer, play: Play) -> List<Text> {
  record = play.record
  var words = List<Text>()
  for original in person.memory.filter(heard => play.answers(heard)) {
    rival = tonight.crews[original.crew].name
    words.push("heard {rival}'s \"{title(tonight, original.record)}\", then the answer")
  }

  if record.style() == person.tastes.loves { words.push("love {record.style().name}") }
  if record.riddim() == person.tastes.riddim {
    words.push("love the {record.riddim().name} riddim")
  }

  if record.strength() >= 4 {
    words.push("liked the sound of \"{title(tonight, record)}\"")
  }

  words
}

fn drawbacks(tonight: Night, person: Dancer, play: Play) -> List<Text> {
  record = play.record
  var words = List<Text>()
  if person.memory.any(heard => heard.record == record) {
    words.push("had heard \"{title(tonight, record)}\" already")
  }

  if record.style() == person.tastes.dislikes { words.push("can't stand {record.style().name}") }
  if record.strength() < 4 { words.push("\"{title(tonight, record)}\" was too weak") }
  if doors_to(person, play) >= 3 { words.push("it wasn't worth the walk") }
  words
}

fn title(tonight: Night, record: Record) -> Text {
  match record {
    :listed(listed) => listed.title
    :special(special) => {
      verb = ["Warns", "Floors", "Buries"][record.number() - 49]
      "{tonight.crews[special.crew].name} {verb} {tonight.crews[special.rival].name}"
    }
  }
}

fn doors_to(person: Dancer, play: Play) -> Int { (play.stack.door - person.door).abs() }

fn place_of(tonight: Night, person: Dancer) -> Text {
  if person.crew is some(letter) { tonight.crews[letter].name } else { "street" }
}

// Checks both forms of the latest report. `before` is the crowd as that round began.
fn expect_true_reports(tonight: Night, before: [Dancer]) {
  report = tonight.reports[tonight.reports.size - 1]
  (long, short) = (read_moves(full(tonight, report)), read_moves(brief(tonight, report)))
  for at, person in before {
    now = tonight.dancers[at]
    entries = long.entries.filter(entry => entry.name == person.name)
    expect entries.size == if now.crew == person.crew { 0 } else { 1 }
    for entry in entries {
      expect entry.route == "{place_of(tonight, person)} -> {place_of(tonight, now)}"
      expect true_words(tonight, report.plays, person, now.crew).has(entry.words)
    }
  }

  expect long.unnamed == 0
    and long.entries.all(entry => before.any(each => each.name == entry.name))
  expect short.entries.all(entry => long.entries.has(entry))
  expect short.entries.size + short.unnamed == long.entries.size
}

type Crews = Int where 1 <= it <= 6

// Plays a night between crews that aim, move, cut and pick at random, and checks its reports.
fn checked_night(seed: Int, crews: Crews) -> Night {
  var tonight = Night.new(crowd.gather(seed)), rng = random.new(seed)
  letters = List.filled_by(crews, number => number).map(number => tonight.join("Crew{number}"))
  while not tonight.is_over() {
    for letter in letters {
      if rng.below(12) == 0 {
        tonight.obey(letter, :stack(rng.between(1, last_door))) catch :too_close(_) {}
      }

      tonight.obey(letter, :aim(Aim.all[rng.below(3)]))
      rival = tonight.crews[letters[rng.below(crews)]].name
      cut = night.Order.cut(Riddim.all[rng.below(6)], Style.all[rng.below(6)], rival)
      tonight.obey(letter, cut) catch _ {}  // Most are refused.
      own = tonight.crews[letter]
      choices = own.records().map(record => record.selection()).filter(each => own.can_play(each))
      tonight.obey(letter, :next(choices[rng.below(choices.size)]))
    }

    before = copy tonight.dancers
    tonight.play_round()
    expect_true_reports(tonight, before)
  }

  tonight
}

test "what a report prints about each dancer is true of them" (seed: Int, crews: Crews) {
  _ = checked_night(seed, crews)
}

test "such nights have every kind of reason, apart from the two about distance" {
  kinds = [1, 2, 3, 4, 5, 6]
    .flat_map(crews => checked_night(crews, crews).reports)
    .flat_map(report => report.moves)
    .filter(move => move.reason is not (:nearer | :too_far))
    .map(move => split_at("{move.reason}", "(").0)
  expect Set.of(kinds).size == 11
}

// Dancers soon reach their crew's stack, so random play almost never gives these reasons.
test "a slow walker gives up on a distant stack, or takes a nearer one" {
  (own, rival, reason) = each(
    (Selection.listed(:burrow_version), Selection.listed(:sly_darling), Reason.too_far),
    (Selection.listed(:seed_and_shell), Selection.listed(:trim_the_wick), Reason.nearer),
  )
  pearl = Dancer.new("Pearl", pearl_at(18).tastes, Habits { pace: 3, spot: 0 }, 18, :east)
  var tonight = Night.new([pearl])
  (lion, thunder) = (tonight.join("Lion"), tonight.join("Thunder"))
  for order in [
    night.Order.crate(:heavy),
    :stack(30),
    :aim(:west),
    :queue([:listed(:rent_day), own]),
  ] {
    tonight.obey(lion, order)
  }

  tonight.play_round()
  for order in [night.Order.stack(21), :next(rival)] { tonight.obey(thunder, order) }
  before = copy tonight.dancers
  tonight.play_round()
  expect tonight.reports[1].moves.map(move => move.reason) == [reason]
  expect_true_reports(tonight, before)
}
