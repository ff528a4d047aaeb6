// A roster: a CSV file with a header, and a row for each worker.
import unicode
import ./csv_rows { Row, is_whole_file }
import ./headers { Header, is_named, key_heading }
import ./mistakes { Problem }
import ./names { Name }
import ./order { Worker }
import ./padding
import ./recipe { Recipe }
import ./uniqueness { all_differ, demand_unique }
import ./workers { comes_from, read_worker }

pub type Roster {
  pub readonly compiled: Recipe,
  pub readonly header: Header,
  pub readonly rows: List<Row>,
  pub readonly workers: List<Worker>,
}
  claim all_differ(@workers, @compiled.id_field)
  claim every field in @compiled.fields {
    any at in 0..@header.cells.size {
      is_named(@header.cells[at], field.name.written)
        and not is_named(@header.cells[at], key_heading)
    }
  }

  // There's one worker for each row, with that row's values.
  claim @workers.size == @rows.size and every at in 0..@rows.size {
    comes_from(@workers[at], @compiled.fields, @header.cells, @rows[at].cells)
  }

// Returns the cell without its spaces, or none if it's empty or there's no such column.
pub fn Roster.cell_under(self, row: Int, name: Name) -> Text? {
  position = try @header.find(name)
  cell = unicode.trim(@rows[row].cells[position])
  if cell.is_empty() { none } else { cell }
}

pub fn read(text: Str, take compiled: Recipe) -> Roster {
  claim if succeeds { result.compiled == compiled }
  claim if succeeds {
    is_whole_file(result.header.cells, result.rows, padding.drop_around_quotes(text).bytes)
  }

  claim if succeeds {
    every field in compiled.fields {
      if field.presence is :unique { all_differ(result.workers, field) }
    }
  }

  (top, rows) = csv_rows.read(text)
  header = Header(top)
  columns = compiled.fields.map(field => header.column_for(field))
  workers = rows.map(row => read_worker(columns, row.cells) catch mistake {
    fail Problem { line: row.line, message: mistake.message }
  })

  demand_unique(compiled.id_field, workers, rows)
  for field in compiled.fields {
    if field.presence is :unique and field != compiled.id_field {
      demand_unique(field, workers, rows)
    }
  }

  Roster { compiled, header, rows, workers }
}
