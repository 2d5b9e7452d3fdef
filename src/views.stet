// The text that players get when they ask about something. Each view ends with a newline.
import unicode
import ./records { Crate, Record }

pub fn crates() -> Text {
  var text = "Each crate has twelve records. `crates NAME` lists them.\n"
  for crate in Crate.all {
    text.add("  {crate.name.pad_end(12)}{crate.styles[0]} and {crate.styles[1]}\n")
  }

  text
}

pub fn crate(chosen: Crate) -> Text {
  unicode.format_table([record_headings()] + chosen.records().map(record_cells), [:right])
}

fn record_headings() -> List<Text> { ["no.", "title", "singer", "riddim", "style", "strength"] }

fn record_cells(record: Record) -> List<Text> {
  [
    "{record.number()}",
    record.title,
    record.singer,
    record.riddim.name,
    record.style.name,
    "{record.strength}",
  ]
}
