// The text that players get when they ask about something. Each view ends with a newline.
import unicode
import ./command
import ./crew
import ./night { Night }
import ./prospects
import ./records { Crate, Cut, Listed, Record, Special }
import ./refusals { Refusal }
import ./report
import ./sound { Aim, Letter, Round, Stack }

pub const welcome = """
  Welcome to Sound System Street, where crews play till dawn for one crowd.
  Type `join NAME` to bring a crew, or `help` to learn how. Or stay and watch.

  """

pub const help = """
  A crew earns a dollar and a point for each of its dancers in each of 16 rounds.
  The last four count double points, and the most points wins. Dancers like strong
  records in their own style, and tire of repeats. To win a rival's dancers,
  answer: in the very next round, play a stronger record on the same riddim, aimed
  at those who heard the original.

  If you fall behind, cut a special: a secret record of strength 9 that calls out a
  crew with more points, and sways its dancers the first time that they hear it.
  You may cut three, for $20, $40 and $60, and they're your records 49, 50 and 51.
  Pressing takes a round, so the last chance is before round 15 plays.

  Setting up
    join NAME       bring a crew onto the street
    resume KEY      take your crew back after losing your connection
    crates [NAME]   list the crates, or the records in one
    crate NAME      choose your crate, until your first record plays
    stack DOOR      place your speakers (once you've played, this costs a round)
  Playing
    aim WAY         west or east (12 doors ahead, 2 behind), or wide (7 each way)
    queue N ...     add records to your queue, by number
    next N          put a record at the front of your queue
    clear           empty your queue
    studio          the exclusives, each sold to just one crew, and specials
    buy N           buy an exclusive
    cut RIDDIM STYLE RIVAL
                    cut a special, as in `cut ferry dub Tiger`
    say TEXT        talk on the mike, to everyone who's connected
    ready           the round plays when every player is ready, or time is up
    again           after dawn, start another night
  Looking around
    report [ROUND]  everyone who moved, and why
    look            the map and the scores
    crowd           what tonight's crowd likes
    dancers         where everyone is, and their tastes
    dancer NAME     one dancer's tastes, and their memory of the night
    records         your records, and how each stands with those in earshot
    help, quit

  Once your crew has played, the street waits two minutes for a lost connection,
  and not for `quit`.

  """

pub fn first_steps(key: Str) -> Text {
  """
    If you lose your connection after your first record, come back with
    `resume {key}`.
    Now see the `crowd` and your `records`, `queue` a few by number, and say `ready`.

    """
}

pub fn refusal(tonight: Night, reason: Refusal) -> Text {
  match reason {
    :no_crew => "You need a crew for that. Try `join NAME`."
    :already_joined => "You already have a crew."
    :street_full => "There's no room for another crew, but you're welcome to watch."
    :name_taken => "Another crew has that name."
    :too_close(neighbour) => "That's too close to {neighbour}. Stay {night.least_gap} doors away."
    :crate_is_open => "You've played from your crate, so it's yours till dawn."
    :not_yours(record) => "You don't have {numbered(tonight, :listed(record))}. Try `records`."
    :queue_full => "A queue holds {crew.max_queue_size} records at most."
    :not_for_sale(record) =>
      "{numbered(tonight, :listed(record))} isn't an exclusive. Try `studio`."
    :sold(record, owner) => "{owner} has the only copy of {numbered(tonight, :listed(record))}."
    :too_dear(record) =>
      "{numbered(tonight, :listed(record))} costs ${record.price}, which is more than you have."
    :too_late_to_cut =>
      "It's too late to cut a special. Pressing takes a round, and only one is left."
    :no_cuts_left => "You've cut three specials, which is the limit for a night."
    :no_such_crew => "No crew here has that name. Try `look`."
    :own_crew => "You can't call out your own crew. Name one that's ahead of you on points."
    :not_ahead(rival) => "{rival} isn't ahead of you. A special names a crew with more points."
    :cut_too_dear(cut) => "Your {cut.name} special costs ${cut.price}, which is more than you have."
    :not_cut(cut) => "You have no record {cut.number()} until you cut it. Try `studio`."
    :being_pressed(cut) =>
      "Your {cut.number()} is still being pressed. Queue it once the coming round has played."
    :no_such_dancer => "Nobody here has that name. Try `dancers`."
    :not_played_yet => "That round hasn't been played yet."
    :just_played(round) => "That `ready` came too late: round {round} has just played. "
      + "You aren't ready for round {round + 1}."
    :night_is_over => "The night is over. Type `again` for another."
    :night_is_not_over => "This night isn't over yet."
    :still_reading(left) =>
      "The players are still reading tonight's reports. Try again in {in_seconds(left)}, "
        + "or sooner if a player starts the next night with `again`."
    :awaiting(names, left) =>
      "The street is waiting for {names.join(", ")} to come back. Try again in {in_seconds(left)}."
    :too_much_talk(left) =>
      "That's too much talk at once, so nobody heard that line. Try again in {in_seconds(left)}."
  }
}

fn numbered(tonight: Night, record: Record) -> Text {
  "{record.number()} {report.quoted(tonight, record)}"
}

// Only for the crew's own player, since it shows the queue.
pub fn status(tonight: Night, letter: Letter) -> Text {
  own = tonight.crews[letter]
  next = match own.next_record() {
    some(record) => numbered(tonight, record)
    none => if own.is_carrying { "silence, while you carry the stack" } else { "silence" }
  }

  queue = own.queued().map(record => "{record.number()}").join(" ")
  "{own.name} ({letter.mark()}): door {own.stack.door}, aimed {own.stack.aim.name}, {own.crate.name} crate, "
    + "${own.cash}.\nUp next: {next}. Queue: {if queue.is_empty() { "empty" } else { queue }}.\n"
}

pub fn own_records(tonight: Night, letter: Letter) -> Text {
  var rows: List<List<Text>> = [record_headings() + ["fans", "heard", "answer"]]
  for each in prospects.of(tonight, letter) {
    counts = [each.fans, each.remember, each.impressed]
    cells = match each.record {
      :listed(listed) => listed_cells(listed)
      :special(_) =>
        record_cells(each.record, report.title_of(tonight, each.record), tonight.crews[letter].name)
    }

    rows.push(cells + counts.map(n => if n == 0 { "-" } else { "{n}" }))
  }

  unicode.format_table(rows, [:right])
    + "Of the dancers in your earshot, `fans` love the style, `heard` remember the record,\n"
    + "and `answer` heard a rival's weaker version in the last round.\n"
    + tonight.crews[letter].own_specials().map(special => special_text(tonight, special)).join("")
}

pub fn newest_special(tonight: Night, letter: Letter) -> Text {
  special_text(
    tonight,
    tonight.crews[letter].own_specials().last() else panic("it has just cut one"),
  )
}

fn special_text(tonight: Night, special: Special) -> Text {
  state = if tonight.crews[special.crew].can_play(:special(special.cut)) {
    "It's ready to play."
  } else {
    "It's being pressed, and can be queued once the coming round has played."
  }

  "Your special {numbered(tonight, :special(special))} ({special.riddim.name} riddim, "
    + "{special.style.name}) calls out {report.name_of(tonight, special.rival)}. {state}\n"
}

// Points out a crew's two most promising answers, if it has any.
pub fn answers(tonight: Night, letter: Letter) -> Text {
  open = prospects.of(tonight, letter)
    .filter(each => each.impressed > 0)
    .sorted_by(each => each.remember - each.impressed)
  var text = ""
  for each in open.first_items(2) {
    text.add("You can answer with {numbered(tonight, each.record)}: ")
    text.add("{each.impressed} in earshot heard the original")
    text.add(if each.remember > 0 { ", but {each.remember} know yours.\n" } else { ".\n" })
  }

  text
}

// For each special that a crew has yet to play, how many of its rival's dancers each aim would
// reach. This is for just after a round, when none is being pressed.
pub fn call_outs(tonight: Night, letter: Letter) -> Text {
  own = tonight.crews[letter]
  var text = ""
  for special in own.own_specials() {
    if tonight.has_been_played(:special(special)) { continue }
    targets = tonight.dancers.filter(person => person.crew == special.rival)
    reaches = Aim.all.map(aim => {
      "{aim.name} {targets.count(person => Stack { ..own.stack, aim }.reaches(person.door))}"
    })

    text.add("Of {report.name_of(tonight, special.rival)}'s dancers, your special ")
    text.add("{numbered(tonight, :special(special))} would reach: {reaches.join(", ")}.\n")
  }

  text
}

pub fn crates() -> Text {
  var text = "Each crate has twelve records. `crates NAME` lists them.\n"
  for crate in Crate.all {
    text.add("  {crate.name.pad_end(12)}{crate.styles[0]} and {crate.styles[1]}\n")
  }

  text
}

pub fn crate(chosen: Crate) -> Text {
  unicode.format_table([record_headings()] + chosen.records().map(listed_cells), [:right])
}

pub fn studio(tonight: Night) -> Text {
  var rows: List<List<Text>> = [record_headings() + ["price"]]
  for record in Listed.all.filter(each => each.is_exclusive()) {
    price = match tonight.buyer_of(record) {
      some(buyer) => "sold to {report.name_of(tonight, buyer)}"
      none => "${record.price}"
    }

    rows.push(listed_cells(record) + [price])
  }

  unicode.format_table(rows, [:right]) + specials_on_offer()
}

fn specials_on_offer() -> Text {
  prices = Cut.all.map(cut => "{cut.number()} for ${cut.price}").join(", ")
  """

    A special is a one-off record of strength {records.special_strength} that names a rival with more points
    than you. It scores +4 with that rival's dancers, the first time that they hear it.
    You may cut three a night: {prices}.
    Each is secret until it plays. Pressing takes a round, so you can't queue it until
    the coming round has played, or cut one once round 15 has.
    {command.cut_form()}

    """
}

fn record_headings() -> List<Text> { ["no.", "title", "singer", "riddim", "style", "strength"] }

fn listed_cells(listed: Listed) -> List<Text> {
  record_cells(:listed(listed), listed.title, listed.singer)
}

fn record_cells(record: Record, title: Str, singer: Str) -> List<Text> {
  [
    "{record.number()}",
    title,
    singer,
    record.riddim().name,
    record.style().name,
    "{record.strength()}",
  ]
}

pub fn waiting_for(
  tonight: Night,
  letters: [Letter],
  away: [Letter],
  time_left: Duration?,
) -> Text {
  names = letters.map(letter => {
    report.name_of(tonight, letter) + if away.has(letter) { " (away)" } else { "" }
  })

  "Waiting for {names.join(", ")}. {when_it_plays(time_left)}\n"
}

pub fn round_call(round: Round, time_left: Duration?) -> Text {
  stakes = if night.points_per_dancer(round) > 1 { ", for DOUBLE POINTS" } else { "" }
  "Next: round {round} at {report.time_of(round)}{stakes}. {when_it_plays(time_left)}\n"
}

fn when_it_plays(time_left: Duration?) -> Text {
  left = time_left else return "The clock starts when a player says `ready`."
  "It plays in {in_seconds(left)}, or when all are `ready`."
}

// A time that has just run out is still a moment away, since the game has yet to act on it.
fn in_seconds(left: Duration) -> Text { "{max(left.round_up(1s), 1s).seconds()}s" }

pub fn purchase(tonight: Night, buyer: Letter, record: Listed) -> Text {
  "{report.name_of(tonight, buyer)} buys {report.quoted(tonight, :listed(record))} from the studio.\n"
}
