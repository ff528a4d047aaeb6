// Reads a roster: a CSV file with a header, and a row for each worker.
import unicode
import ./calls { all_differ }
import ./csv_rows { Row, is_whole_file }
import ./fields { Field, stands_for }
import ./mistakes { Mistake, Problem }
import ./names { Name }
import ./order { Worker }
import ./padding
import ./recipe { Recipe }
import ./values { Value }

// The keyed roster replaces any column that has this heading.
pub const key_heading = "dispatch_key"

pub type Roster {
  pub readonly compiled: Recipe,
  pub readonly header: List<Text>,
  pub readonly rows: List<Row>,
  pub readonly workers: List<Worker>,
  headings: List<Name>,  // the header again, for looking up a column on each line of a call
}
  claim all_differ(@workers, @compiled.id_field)
  claim every field in @compiled.fields {
    any at in 0..@header.size {
      is_named(@header[at], field.name) and not is_named(@header[at], key_heading)
    }
  }

  // There's one worker for each row, with that row's values.
  claim @workers.size == @rows.size and every at in 0..@rows.size {
    comes_from(@workers[at], @compiled.fields, @header, @rows[at].cells)
  }

data Column { field: Field, position: Int }

const list_separators = ascii_set(";,")

pub fn is_named(heading: Str, name: Str) -> Bool { names.are_same(unicode.trim(heading), name) }

pub fn Roster.column_named(self, name: Str) -> Int? { names.find(@headings, name) }

// The items are all the choices that the cell names, and no others.
spec fn is_list_of(items: [Value], field: Field, cell: Str) -> Bool {
  pieces = cell.split_in(list_separators)
  (every item in items {
    any piece in pieces { stands_for(field.kind, unicode.trim(piece), item) }
  })
    and every piece in pieces {
      unicode.trim(piece) == ""
        or any item in items { stands_for(field.kind, unicode.trim(piece), item) }
    }
}

// The worker has what the cell says. Only an optional field's empty cell is missing.
spec fn has_cell(worker: Worker, field: Field, cell: Str) -> Bool {
  opaque  // or the proof of `read` gets lost in its cases
  if field.kind is :any_of(_) {
    return worker.lists.get(field.name) is some(items) and is_list_of(items, field, cell)
  }

  match worker.value(field) {
    some(value) => cell != "" and stands_for(field.kind, cell, value)
    none => cell == "" and field.presence is :optional
  }
}

// Each field has a column, and the worker has what's in that column.
pub spec fn comes_from(worker: Worker, fields: [Field], header: [Text], cells: [Text]) -> Bool {
  cells.size == header.size and every field in fields {
    any at in 0..header.size {
      is_named(header[at], field.name) and has_cell(worker, field, unicode.trim(cells[at]))
    }
  }
}

fn find_column(header: [Text], line: Int, field: Field) -> Column {
  claim if succeeds {
    result.field == field
      and 0 <= result.position < header.size
      and is_named(header[result.position], field.name)
      and not is_named(header[result.position], key_heading)
  }

  position = header.find_where(heading => is_named(heading, field.name))
    else fail Problem { line: none, message: "no column is named {field.name}" }
  if header.count(heading => is_named(heading, field.name)) > 1 {
    fail Problem { line, message: "more than one column is named {field.name}" }
  }

  if is_named(header[position], key_heading) {
    fail Problem {
      line: none,
      message: "the new keys would replace {field.name}. Give that field another name",
    }
  }

  Column { field, position }
}

fn read_list(field: Field, cell: Str) -> List<Value> {
  claim if succeeds { is_list_of(result, field, cell) }

  var items = List<Value>()
  for piece in cell.split_in(list_separators) {
    item = unicode.trim(piece)
    if not item.is_empty() { items.push(field.read(item)) }
  }

  items
}

spec fn has_cells(worker: Worker, columns: [Column], cells: [Text]) -> Bool {
  every column in columns {
    0 <= column.position < cells.size
      and has_cell(worker, column.field, unicode.trim(cells[column.position]))
  }
}

fn read_worker(columns: [Column], cells: [Text]) -> Worker {
  proved require every j in 0..columns.size {
    every i in 0..j { columns[i].field.name != columns[j].field.name }
  }

  claim if succeeds { has_cells(result, columns, cells) }

  var worker = Worker {}
  for at, column in columns {
    invariant has_cells(worker, columns[..at], cells)
    invariant every later in at..columns.size { worker.value(columns[later].field) is none }

    field = column.field
    cell = unicode.trim(cells[column.position])
    if field.kind is :any_of(_) {
      worker.lists[field.name] = read_list(field, cell)
    } else if not cell.is_empty() {
      worker.values[field.name] = field.read(cell)
    } else if field.presence is not :optional {
      fail Mistake { message: "{field.name} is empty, but isn't declared optional" }
    }
  }

  worker
}

fn demand_unique(field: Field, workers: [Worker], rows: [Row]) {
  claim succeeds == all_differ(workers, field)

  repeat = calls.find_repeat(workers, field) else return
  value = workers[repeat.first_row].value(field) else panic("a unique field is required")
  first_line = rows[repeat.first_row].line
  fail Problem {
    line: rows[repeat.second_row].line,
    message: "{field.name} must be unique, but {field.show(value)} is on line {first_line} too",
  }
}

pub fn read(text: Str, take compiled: Recipe) -> Roster {
  claim if succeeds { result.compiled == compiled }
  claim if succeeds {
    is_whole_file(result.header, result.rows, padding.drop_around_quotes(text).bytes)
  }

  claim if succeeds {
    every field in compiled.fields {
      if field.presence is :unique { all_differ(result.workers, field) }
    }
  }

  (top, rows) = csv_rows.read(text)
  header = top.cells
  columns = compiled.fields.map(field => find_column(header, top.line, field))
  workers = rows.map(row => read_worker(columns, row.cells) catch mistake {
    fail Problem { line: row.line, message: mistake.message }
  })

  demand_unique(compiled.id_field, workers, rows)
  for field in compiled.fields {
    if field.presence is :unique and field != compiled.id_field {
      demand_unique(field, workers, rows)
    }
  }

  headings = header.map(heading => Name(unicode.trim(heading)))
  Roster { compiled, header, rows, workers, headings }
}
