// What anyone on the street can see: the stacks, the crowd and each dancer.
import unicode
import ./dancer { Dancer }
import ./night { Night }
import ./records { Riddim, Style }
import ./report { name_of, quoted, time_of }
import ./sound { Door, last_door }

// On the map each door is two columns wide, and there's a margin for the arrows of an end stack.
const margin = 2
const map_width = 2 * last_door + 2 * margin

fn column_of(door: Door) -> Int { margin + 2 * (door - 1) }

pub const map_key = "<A> is a stack and its aim, a is one of its dancers, and . is a wanderer.\n"

// The dancers are piled up above the door where they stand.
pub fn map(tonight: Night) -> Text {
  var rows = List<List<u8>>(), drawn = List.filled(last_door + 1, 0)
  for person in tonight.dancers.sorted_by(each => each.crew is none) {
    (row, side) = (drawn[person.door] / 2, drawn[person.door] % 2)
    drawn[person.door] += 1
    if row == rows.size { rows.push(List.filled(map_width, u8(' '))) }
    draw(edit rows[row], column_of(person.door) + side, person.crew?.name else ".")
  }

  var stacks = List.filled(map_width, u8('_')), numbers = List.filled(map_width, u8(' '))
  for letter, own in tonight.crews {
    column = column_of(own.stack.door)
    match own.stack.aim {
      :wide => draw(edit stacks, column - 1, "<{letter.mark()}>")
      :west => draw(edit stacks, column - 2, "<<{letter.mark()}")
      :east => draw(edit stacks, column, "{letter.mark()}>>")
    }
  }

  for door in 1..=last_door {
    if door == 1 or door % 4 == 0 { draw(edit numbers, column_of(door), "{door}") }
  }

  (rows.reversed() + [stacks, numbers]).map(row => "{row.utf8_lossy().trim_end()}\n").join("")
}

fn draw(edit row: List<u8>, column: Int, text: Str) {
  for at, byte in text.bytes { row[column + at] = byte }
}

pub fn tastes(tonight: Night) -> Text {
  var styles: List<List<Text>> = [["style", "love it", "dislike it"]]
  for style in Style.all {
    fans = tonight.dancers.count(person => person.tastes.loves == style)
    critics = tonight.dancers.count(person => person.tastes.dislikes == style)
    styles.push([style.name, "{fans}", "{critics}"])
  }

  riddims = Riddim.all.map(riddim => {
    "{riddim.name} {tonight.dancers.count(person => person.tastes.riddim == riddim)}"
  })

  unicode.format_table(styles, [:left, :right, :right]) + "Favourites: {riddims.join(", ")}.\n"
}

// Everyone, from west to east.
pub fn dancers(tonight: Night) -> Text {
  var rows: List<List<Text>> = [["door", "name", "with", "loves", "dislikes", "riddim"]]
  for person in tonight.dancers.sorted_by(each => each.door) {
    (crew, likes) = (name_of(tonight, person.crew), person.tastes)
    rows.push([
      "{person.door}",
      person.name,
      crew,
      likes.loves.name,
      likes.dislikes.name,
      likes.riddim.name,
    ])
  }

  unicode.format_table(rows, [:right])
}

// One dancer's tastes, and their night so far.
pub fn story(tonight: Night, person: Dancer) -> Text {
  doing = if person.crew is none { "wandering" } else { "with {name_of(tonight, person.crew)}" }
  var text = """
    {person.name} is at door {person.door}, {doing}.
    Loves {person.tastes.loves.name} and the {person.tastes.riddim.name} riddim. Can't stand {person.tastes.dislikes.name}.

    """
  for past in tonight.reports {
    heard = person.memory
      .filter(play => play.round == past.round)
      .map(play => "{name_of(tonight, play.crew)}'s {quoted(tonight, play.record)}")
    what = if heard.is_empty() { "nothing" } else { heard.join(", ") }
    text.add("{time_of(past.round).pad_start(7)}  heard {what}\n")
    if past.moves.first_where(move => move.name == person.name) is some(move) {
      text.add("         {report.move_text(tonight, move)}\n")
    }
  }

  text
}
