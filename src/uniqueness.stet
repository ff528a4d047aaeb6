// Refuses a roster in which two workers have the same value in a unique field.
import ./csv_rows { Row }
import ./fields { Field }
import ./mistakes { Problem }
import ./order { Worker }
import ./values { Value }

// Two rows have the same value in a unique field.
data Repeat { first_row: Int, second_row: Int }

pub spec fn all_differ(workers: [Worker], field: Field) -> Bool {
  every j in 0..workers.size {
    every i in 0..j { workers[i].value(field) != workers[j].value(field) }
  }
}

fn find_repeat(workers: [Worker], field: Field) -> Repeat? {
  claim (result is none) == all_differ(workers, field)

  var seen = Map<Value?, Int>()
  for row, worker in workers {
    invariant all_differ(workers[..row], field)
    invariant every i in 0..row { seen.has(workers[i].value(field)) }
    invariant every known, i in seen { 0 <= i < row and workers[i].value(field) == known }

    value = worker.value(field)
    if seen.get(value) is some(first_row) { return Repeat { first_row, second_row: row } }
    seen[value] = row
  }

  none
}

pub fn demand_unique(field: Field, workers: [Worker], rows: [Row]) {
  claim succeeds == all_differ(workers, field)

  repeat = find_repeat(workers, field) else return
  value = workers[repeat.first_row].value(field) else panic("a unique field is required")
  first_line = rows[repeat.first_row].line
  fail Problem {
    line: rows[repeat.second_row].line,
    message: "{field.name} must be unique, but {field.show(value)} is on line {first_line} too",
  }
}
