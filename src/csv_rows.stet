// Turns a roster's text into a header and rows of cells. It's read as CSV, except that spaces
// beside quotes are dropped, blank rows are left out, and stray quotes are refused.
import csv
import unicode
import ./mistakes { Problem }
import ./padding { is_padding }

// A row as it was written, including the columns that the rules don't declare.
pub data Row { line: Int, cells: List<Text> }

spec fn is_filled(record: [List<u8>]) -> Bool {
  opaque  // or the proof of `read_filled_rows` gets lost in its characters
  any cell in record {
    any code in utf8_chars(cell) { not is_blank_char(code) }
  }
}

spec fn filled_records(text: [u8]) -> List<List<List<u8>>> {
  csv.table_of(text, ',').filter(record => is_filled(record))
}

pub spec fn are_cells_of(cells: [Text], record: [List<u8>]) -> Bool {
  cells.size == record.size and every at in 0..cells.size { cells[at].bytes == record[at] }
}

// Of the file's records that aren't blank, the header is the first and the rows are all the others.
pub spec fn is_whole_file(header: [Text], rows: [Row], text: [u8]) -> Bool {
  records = filled_records(csv.without_bom(text, true))
  if records.size == 0 { return header.size == 0 and rows.size == 0 }
  are_cells_of(header, records[0])
    and rows.size == records.size - 1
    and every at in 0..rows.size { are_cells_of(rows[at].cells, records[at + 1]) }
}

// What a row is to its file, which decides how a stray quote in it can be recognized.
type Role = blank | lone_header | ordinary

// A ditto mark is alone in its cell, so what it seems to quote begins with the end of that cell.
fn follows_ditto_mark(cell: Str) -> Bool {
  if not (cell.has('\n') or cell.has('\r')) { return false }
  unicode.trim_where(cell, is_padding).get(0) is some(',' | '\n' | '\r')
}

// CSV takes all that's between two stray quotes, such as ditto marks, for one cell, and so joins
// their rows into one. Unlike a note of several lines, that begins where a cell would end, or has a
// whole row's commas on each line.
fn has_stray_quote(cells: [Text], role: Role) -> Bool {
  if cells.any(cell => follows_ditto_mark(cell)) { return true }
  if not cells.any(cell => cell.has('\n')) { return false }

  typed = cells.join(",")
  match role {
    :blank => false

    // A header that has taken in every row may be wider than any of them, so commas tell nothing.
    :lone_header => typed.lines().size > 1
    :ordinary => typed.lines().count(line => line.count(",") >= cells.size - 1) > 1
  }
}

fn demand_no_stray_quote(line: Int, cells: [Text], role: Role) {
  if has_stray_quote(cells, role) {
    fail Problem {
      line,
      message: "a quote runs on into what looks like another row. "
        + "Remove the quote or the line break",
    }
  }
}

// A spreadsheet saves a blank row as a line of commas.
fn is_blank_row(cells: [Text]) -> Bool {
  claim every record: List<List<u8>> {
    if are_cells_of(cells, record) { result != is_filled(record) }
  }

  cells.all(cell => cell.is_blank())
}

fn read_filled_rows(text: Str) -> List<Row> {
  spec filled = filled_records(csv.without_bom(text.bytes, true))
  claim if succeeds {
    result.size == filled.size
      and every at in 0..result.size { are_cells_of(result[at].cells, filled[at]) }
  }

  var reader = csv.reader(text, ','), rows = List<Row>()
  while reader.next() {
    invariant rows.size <= filled.size and filled[rows.size..] == filled_records(reader.remaining())
    invariant every at in 0..rows.size { are_cells_of(rows[at].cells, filled[at]) }
    invariant reader.separator_byte() == ',' and not reader.is_exact()

    if is_blank_row(reader.row) {
      demand_no_stray_quote(reader.line, reader.row, :blank)
    } else {
      rows.push(Row { line: reader.line, cells: reader.row })
    }
  }

  rows
}

// Returns the header, and the rows below it. An empty file has a header with no cells.
pub fn read(text: Str) -> (Row, List<Row>) {
  claim if succeeds {
    is_whole_file(result.0.cells, result.1, padding.drop_around_quotes(text).bytes)
  }

  claim if succeeds {
    every row in result.1 { row.cells.size == result.0.cells.size }
  }

  var rows = read_filled_rows(padding.drop_around_quotes(text)) catch csv.ParseError(e) {
    fail Problem { line: e.line, message: "{e.kind.message()}" }
  }

  if rows.is_empty() { return (Row { line: 1, cells: [] }, []) }
  role: Role = if rows.size == 1 { :lone_header } else { :ordinary }
  for row in rows {
    if row.cells.size != rows[0].cells.size {
      fail Problem { line: row.line, message: "{csv.ErrorKind.wrong_cell_count.message()}" }
    }

    demand_no_stray_quote(row.line, row.cells, role)
  }

  header = rows.remove(0)
  (header, rows)
}
