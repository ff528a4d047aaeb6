// Reads a roster: a CSV file with a header, and a row for each worker.
import csv
import text_search
import unicode
import ./calls { all_differ }
import ./fields { Field, Mistake }
import ./order { Worker }
import ./parse { Problem }
import ./recipe { Recipe }
import ./values { Value }

// A row as it was written, including the columns that the rules don't declare.
pub data Row { line: Int, cells: List<Text> }

pub type Roster {
  pub readonly compiled: Recipe,
  pub readonly header: List<Text>,
  pub readonly rows: List<Row>,
  pub readonly workers: List<Worker>,  // one for each row
}
  claim all_differ(@workers, @compiled.id_field)

data Column { field: Field, position: Int }

const list_separators = ascii_set(";,")

pub fn is_named(heading: Str, name: Str) -> Bool {
  text_search.equals_no_case(unicode.trim(heading), name)
}

fn find_column(header: [Text], field: Field) -> Column {
  position = header.find_where(heading => is_named(heading, field.name))
    else fail Problem { line: none, message: "no column is named {field.name}" }
  if header.count(heading => is_named(heading, field.name)) > 1 {
    fail Problem { line: none, message: "more than one column is named {field.name}" }
  }

  Column { field, position }
}

fn read_list(field: Field, cell: Str) -> List<Value> {
  var items = List<Value>()
  for piece in cell.split_in(list_separators) {
    item = unicode.trim(piece)
    if not item.is_empty() { items.push(field.read(item)) }
  }

  items
}

fn read_worker(columns: [Column], cells: [Text]) -> Worker {
  var worker = Worker {}
  for column in columns {
    field = column.field
    cell = unicode.trim(cells[column.position])
    if field.kind is :any_of(_) {
      worker.lists[field.name] = read_list(field, cell)
    } else if not cell.is_empty() {
      worker.values[field.name] = field.read(cell)
    } else if field.presence is not :optional {
      fail Mistake { message: "{field.name} is empty, but isn't declared optional" }
    }
  }

  worker
}

fn read_table(text: Str) -> (List<Text>, List<Row>) {
  var reader = csv.named_reader(text, ','), rows = List<Row>()
  while reader.next() {
    // A spreadsheet saves a blank row as a line of commas.
    if reader.row.all(cell => cell.is_blank()) { continue }
    rows.push(Row { line: reader.line, cells: reader.row })
  }

  (reader.names, rows)
}

fn demand_unique(field: Field, workers: [Worker], rows: [Row]) {
  claim succeeds == all_differ(workers, field)

  repeat = calls.find_repeat(workers, field) else return
  value = workers[repeat.first_row].value(field) else panic("a unique field is required")
  first_line = rows[repeat.first_row].line
  fail Problem {
    line: rows[repeat.second_row].line,
    message: "{field.name} must be unique, but {field.show(value)} is on line {first_line} too",
  }
}

pub fn read(text: Str, take compiled: Recipe) -> Roster {
  (header, rows) = read_table(text) catch e {
    fail Problem { line: e.line, message: "{e.kind.message()}" }
  }

  columns = compiled.fields.map(field => find_column(header, field))
  workers = rows.map(row => read_worker(columns, row.cells) catch mistake {
    fail Problem { line: row.line, message: mistake.message }
  })

  demand_unique(compiled.id_field, workers, rows)
  for field in compiled.fields {
    if field.presence is :unique and field != compiled.id_field {
      demand_unique(field, workers, rows)
    }
  }

  Roster { compiled, header, rows, workers }
}
