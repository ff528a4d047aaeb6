// Reads a worker's values from the cells of their row.
import unicode
import ./fields { Field, stands_for }
import ./headers { Column, is_named }
import ./mistakes { Mistake }
import ./order { Worker }
import ./values { Value }

const list_separators = ascii_set(";,")

// The items are all the choices that the cell names, and no others.
spec fn is_list_of(items: [Value], field: Field, cell: Str) -> Bool {
  pieces = cell.split_in(list_separators)
  (every item in items {
    any piece in pieces { stands_for(field.kind, unicode.trim(piece), item) }
  })
    and every piece in pieces {
      unicode.trim(piece) == ""
        or any item in items { stands_for(field.kind, unicode.trim(piece), item) }
    }
}

// The worker has what the cell says. Only an optional field's empty cell is missing.
spec fn has_cell(worker: Worker, field: Field, cell: Str) -> Bool {
  opaque  // or the proof of `roster.read` gets lost in its cases
  if field.kind is :any_of(_) {
    return worker.lists.get(field.name.caseless) is some(items) and is_list_of(items, field, cell)
  }

  match worker.value(field) {
    some(value) => cell != "" and stands_for(field.kind, cell, value)
    none => cell == "" and field.presence is :optional
  }
}

// Each field has a column, and the worker has what's in that column.
pub spec fn comes_from(worker: Worker, fields: [Field], header: [Text], cells: [Text]) -> Bool {
  cells.size == header.size and every field in fields {
    any at in 0..header.size {
      is_named(header[at], field.name.written) and has_cell(worker, field, unicode.trim(cells[at]))
    }
  }
}

fn read_list(field: Field, cell: Str) -> List<Value> {
  claim if succeeds { is_list_of(result, field, cell) }

  var items = List<Value>()
  for piece in cell.split_in(list_separators) {
    item = unicode.trim(piece)
    if not item.is_empty() { items.push(field.read(item)) }
  }

  items
}

spec fn has_cells(worker: Worker, columns: [Column], cells: [Text]) -> Bool {
  every column in columns {
    0 <= column.position < cells.size
      and has_cell(worker, column.field, unicode.trim(cells[column.position]))
  }
}

pub fn read_worker(columns: [Column], cells: [Text]) -> Worker {
  proved require every j in 0..columns.size {
    every i in 0..j { not columns[i].field.name.is_same_as(columns[j].field.name) }
  }

  claim if succeeds { has_cells(result, columns, cells) }

  var worker = Worker {}
  for at, column in columns {
    invariant has_cells(worker, columns[..at], cells)
    invariant every later in at..columns.size { worker.value(columns[later].field) is none }

    field = column.field
    cell = unicode.trim(cells[column.position])
    if field.kind is :any_of(_) {
      worker.lists[field.name.caseless] = read_list(field, cell)
    } else if not cell.is_empty() {
      worker.values[field.name.caseless] = field.read(cell)
    } else if field.presence is not :optional {
      fail Mistake { message: "{field.name} is empty, but isn't declared optional" }
    }
  }

  worker
}
