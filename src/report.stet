// The street report: what was played in a round, who moved and why.
import unicode
import ./crew_name { no_crew_name }
import ./moves { Move, Reason }
import ./night { Night, Report }
import ./records { Record }
import ./sound { Letter, Play, Round, last_round }

const groups_in_brief = 6
const names_in_brief = 3

// The first round is at ten at night, and each lasts half an hour.
pub fn time_of(round: Round) -> Text {
  hour = (22 + (round - 1) / 2) % 24
  minutes = if round % 2 == 1 { "00" } else { "30" }
  "{(hour + 11) % 12 + 1}:{minutes}{if hour < 12 { "am" } else { "pm" }}"
}

// What everyone is sent when a round ends. It has only the largest moves.
pub fn brief(tonight: Night, report: Report) -> Text {
  groups = groups_of(report.moves)
  shown = groups.first_items(groups_in_brief)
  var text = opening(tonight, report)
  for group in shown { text.add(group_text(tonight, group, names_in_brief)) }
  unshown = report.moves.size - shown.sum(group => group.size)
  if unshown > 0 {
    text.add("  {unshown} more moved. `report` names everyone.\n")
  }

  text
}

pub fn full(tonight: Night, report: Report) -> Text {
  var text = opening(tonight, report)
  for group in groups_of(report.moves) { text.add(group_text(tonight, group, group.size)) }
  text
}

fn opening(tonight: Night, report: Report) -> Text {
  var text = "\n=== {time_of(report.round)}, round {report.round} of {last_round} ===\n"
  for play in report.plays { text.add(play_text(tonight, play)) }
  if report.plays.is_empty() { text.add("Every stack is silent.\n") }
  text + if report.moves.is_empty() { "Nobody changed crews.\n" } else { "Who moved, and why:\n" }
}

fn play_text(tonight: Night, play: Play) -> Text {
  record = play.record
  verb = match record {
    :listed(listed) => if listed.is_exclusive() { "drops its EXCLUSIVE" } else { "plays" }
    :special(_) => "drops its SPECIAL"
  }

  var text = "{name_of(tonight, play.crew)} {verb} {quoted(tonight, record)} "
    + "({record.riddim().name} riddim, {record.style().name}, strength {record.strength()})\n"
  if play.round == 1 { return text }
  for original in tonight.reports[play.round - 2].plays {
    if play.answers(original) {
      rival = name_of(tonight, original.crew)
      text.add("  ...an ANSWER to {rival}'s {quoted(tonight, original.record)}!\n")
    }
  }

  text
}

// Gathers the dancers who made the same move for the same reason, largest group first.
fn groups_of(all: [Move]) -> List<List<Move>> {
  var groups = List<List<Move>>()
  for move in all {
    match groups.find_where(group => Move { ..group[0], name: move.name } == move) {
      some(at) => groups[at].push(move)
      none => groups.push([move])
    }
  }

  groups.sorted_by(group => -group.size)
}

fn group_text(tonight: Night, group: [Move], max_names: Int) -> Text {
  var names = group.first_items(max_names).map(move => move.name).join(", ")
  if group.size > max_names { names.add(" and {group.size - max_names} more") }
  "{"{group.size}".pad_start(3)} {move_text(tonight, group[0])}\n      {names}\n"
}

pub fn move_text(tonight: Night, move: Move) -> Text {
  route = "{name_of(tonight, move.from)} -> {name_of(tonight, move.to)}"
  "{route}: {reason_text(tonight, move.reason)}"
}

fn reason_text(tonight: Night, reason: Reason) -> Text {
  match reason {
    :answered(original) => "heard {name_of(tonight, original.crew)}'s {quoted(tonight, original.record)}, then the answer"
    :called_out(rival) => "heard {name_of(tonight, rival)} called out"
    :loves_style(record) => "love {record.style().name}"
    :loves_riddim(record) => "love the {record.riddim().name} riddim"
    :stronger(new, former) => "{quoted(tonight, new)} is stronger than {quoted(tonight, former)}"
    :good_tune(record) => "liked the sound of {quoted(tonight, record)}"
    :nearer => "it was nearer"
    :lost_the_sound => "couldn't hear their crew"
    :heard_before(record) => "had heard {quoted(tonight, record)} already"
    :dislikes_style(record) => "can't stand {record.style().name}"
    :too_weak(record) => "{quoted(tonight, record)} was too weak"
    :too_far => "it wasn't worth the walk"
    :restless => "restless after so long with one crew"
  }
}

pub fn name_of(tonight: Night, letter: Letter?) -> Text {
  tonight.crews[letter else return no_crew_name].name
}

// Both of a special's crews have scored, so they've played, and they stay until dawn.
pub fn title_of(tonight: Night, record: Record) -> Text {
  match record {
    :listed(listed) => listed.title
    :special(special) =>
      "{name_of(tonight, special.crew)} {special.cut.verb} {name_of(tonight, special.rival)}"
  }
}

pub fn quoted(tonight: Night, record: Record) -> Text { "\"{title_of(tonight, record)}\"" }

pub fn scores(tonight: Night) -> Text {
  var rows: List<List<Text>> = [["", "crew", "dancers", "points", "cash"]]
  for letter in tonight.crews.keys().sorted_by(each => -tonight.crews[each].points) {
    own = tonight.crews[letter]
    rows.push([
      letter.mark(),
      own.name,
      "{tonight.crowd_of(letter)}",
      "{own.points}",
      "${own.cash}",
    ])
  }

  rows.push(["", "(wandering)", "{tonight.crowd_of(none)}"])
  unicode.format_table(rows, [:left, :left, :right, :right, :right])
}

pub fn dawn(tonight: Night) -> Text {
  names = tonight.leaders().map(letter => name_of(tonight, letter))
  verdict = match names {
    [] => "Nobody danced, so nobody wins."
    [winner] => "{winner} rules the street!"
    else => "{names.join(" and ")} share the crown!"
  }

  "\n=== 6:00am. The sun is up. {verdict} ===\nType `again` for another night.\n"
}
