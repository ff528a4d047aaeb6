// Prints the keyed roster, in the order of calls.
import csv
import unicode
import ./calls
import ./roster { Roster }

const key_heading = "dispatch_key"

// Leaves out the keys of an earlier run, so that nobody can sort by yesterday's.
fn without_old_key(header: [Text], cells: [Text]) -> List<Text> {
  var kept = List<Text>()
  for position, cell in cells {
    if header[position] != key_heading { kept.push(cell) }
  }

  kept
}

pub fn as_table(hall: Roster) -> Text {
  var lines: List<List<Text>> = [
    ["turn"] + without_old_key(hall.header, hall.header) + [key_heading],
  ]
  for index, call in calls.line_up(hall.compiled, hall.workers) {
    lines.push(
      ["{index + 1}"] + without_old_key(hall.header, hall.rows[call.row].cells) + [call.key]
    )
  }

  unicode.format_table(lines, [:right])
}

// The key comes first, so that sorting whole lines works too. `Writer.for_people` would break that,
// since it quotes some keys.
pub fn as_csv(hall: Roster) -> Text {
  var writer = csv.Writer.for_programs(',', line_ending: :lf)
  writer.write_row([key_heading] + without_old_key(hall.header, hall.header))
  for call in calls.line_up(hall.compiled, hall.workers) {
    writer.write_row([call.key] + without_old_key(hall.header, hall.rows[call.row].cells))
  }

  writer.take_text()
}
