// Prints the keyed roster, in the order of calls.
import csv
import unicode
import ./calls
import ./roster { Roster, is_named }

const key_heading = "dispatch_key"

// Leaves out the keys of an earlier run, so that nobody can sort by yesterday's.
fn kept_columns(header: [Text]) -> List<Int> {
  var kept = List<Int>()
  for position, heading in header {
    if not is_named(heading, key_heading) { kept.push(position) }
  }

  kept
}

fn pick(cells: [Text], columns: [Int]) -> List<Text> { columns.map(position => cells[position]) }

pub fn as_table(hall: Roster) -> Text {
  columns = kept_columns(hall.header)
  var lines: List<List<Text>> = [["turn"] + pick(hall.header, columns) + [key_heading]]
  for index, call in calls.line_up(hall.compiled, hall.workers) {
    lines.push(["{index + 1}"] + pick(hall.rows[call.row].cells, columns) + [call.key])
  }

  unicode.format_table(lines, [:right])
}

// The key comes first, so that sorting whole lines works too. `Writer.for_people` would break that,
// since it quotes some keys.
pub fn as_csv(hall: Roster) -> Text {
  columns = kept_columns(hall.header)
  var writer = csv.Writer.for_programs(',', line_ending: :lf)
  writer.write_row([key_heading] + pick(hall.header, columns))
  for call in calls.line_up(hall.compiled, hall.workers) {
    writer.write_row([call.key] + pick(hall.rows[call.row].cells, columns))
  }

  writer.take_text()
}
