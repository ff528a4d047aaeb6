// Prints the keyed roster, in the order of calls.
import csv
import unicode
import ./lineup
import ./headers { Header, is_named, key_heading }
import ./roster { Roster }

spec fn kept_positions(header: [Text]) -> [Int] {
  range_list(0, header.size)
    .filter(at => header.get(at) is some(heading) and not is_named(heading, key_heading))
}

spec fn cells_at(cells: [Text], columns: [Int]) -> [Text] {
  columns.map(at => cells.get(at) else "")
}

// What's printed of the header, or of a row.
spec fn shown(hall: Roster, cells: [Text]) -> [Text] {
  cells_at(cells, kept_positions(hall.header.cells))
}

// Leaving out old keys never loses a column that the rules declare.
pub proof fn every_field_is_shown(hall: Roster) {
  claim every field in hall.compiled.fields {
    any at in kept_positions(hall.header.cells) {
      is_named(hall.header.cells[at], field.name.written)
    }
  }
}

spec fn csv_line(first: Text, rest: [Text]) -> [u8] {
  csv.format_row([first] + rest, rest.size + 1, ',') + ['\n']
}

// Leaves out the keys of an earlier run, so that nobody can sort by yesterday's.
fn kept_columns(header: Header) -> List<Int> {
  claim result == kept_positions(header.cells)

  var kept = List<Int>()
  for position in 0..header.cells.size {
    if not header.holds_keys_at(position) { kept.push(position) }
  }

  kept
}

fn pick(cells: [Text], columns: [Int]) -> List<Text> {
  claim result == cells_at(cells, columns)

  columns.map(position => cells[position])
}

fn table_lines(hall: Roster) -> List<List<Text>> {
  // Each entry has a line, with its turn, the row that its key was made from, and that key.
  claim if lineup.of(hall.compiled, hall.workers) returns called {
    result.size == called.size + 1 and every at, entry in called {
      result[at + 1] == ["{at + 1}"] + shown(hall, hall.rows[entry.row].cells) + [entry.key]
    }
  }

  columns = kept_columns(hall.header)
  var lines: List<List<Text>> = [["turn"] + pick(hall.header.cells, columns) + [key_heading]]
  for index, entry in lineup.of(hall.compiled, hall.workers) {
    lines.push(["{index + 1}"] + pick(hall.rows[entry.row].cells, columns) + [entry.key])
  }

  lines
}

pub fn as_table(hall: Roster) -> Text { unicode.format_table(table_lines(hall), [:right]) }

// The key comes first, so that sorting whole lines works too, unless a cell has a line break.
// `Writer.for_people` would break that, since it quotes some keys.
pub fn as_csv(hall: Roster) -> Text {
  // Each entry has a line, with its key and the row that the key was made from.
  claim if lineup.of(hall.compiled, hall.workers) returns called {
    result.bytes
      == csv_line(key_heading, shown(hall, hall.header.cells))
        + called.flat_map(entry => csv_line(entry.key, shown(hall, hall.rows[entry.row].cells)))
  }

  columns = kept_columns(hall.header)
  var writer = csv.Writer.for_programs(',', line_ending: :lf)
  writer.write_row([key_heading] + pick(hall.header.cells, columns))
  for entry in lineup.of(hall.compiled, hall.workers) {
    writer.write_row([entry.key] + pick(hall.rows[entry.row].cells, columns))
  }

  writer.take_text()
}
