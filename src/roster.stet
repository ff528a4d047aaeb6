// A roster: a CSV file with a header, and a row for each worker.
import unicode
import ./csv_rows { Row, is_whole_file }
import ./headers { find_column, is_named, key_heading }
import ./mistakes { Problem }
import ./names { Name }
import ./order { Worker }
import ./padding
import ./recipe { Recipe }
import ./uniqueness { all_differ, demand_unique }
import ./workers { comes_from, read_worker }

pub type Roster {
  pub readonly compiled: Recipe,
  pub readonly header: List<Text>,
  pub readonly rows: List<Row>,
  pub readonly workers: List<Worker>,
  headings: List<Name>,  // the header again, for looking up a column on each line of a call
}
  claim all_differ(@workers, @compiled.id_field)
  claim every field in @compiled.fields {
    any at in 0..@header.size {
      is_named(@header[at], field.name) and not is_named(@header[at], key_heading)
    }
  }

  // There's one worker for each row, with that row's values.
  claim @workers.size == @rows.size and every at in 0..@rows.size {
    comes_from(@workers[at], @compiled.fields, @header, @rows[at].cells)
  }

pub fn Roster.column_named(self, name: Str) -> Int? { names.find(@headings, name) }

pub fn read(text: Str, take compiled: Recipe) -> Roster {
  claim if succeeds { result.compiled == compiled }
  claim if succeeds {
    is_whole_file(result.header, result.rows, padding.drop_around_quotes(text).bytes)
  }

  claim if succeeds {
    every field in compiled.fields {
      if field.presence is :unique { all_differ(result.workers, field) }
    }
  }

  (top, rows) = csv_rows.read(text)
  header = top.cells
  columns = compiled.fields.map(field => find_column(header, top.line, field))
  workers = rows.map(row => read_worker(columns, row.cells) catch mistake {
    fail Problem { line: row.line, message: mistake.message }
  })

  demand_unique(compiled.id_field, workers, rows)
  for field in compiled.fields {
    if field.presence is :unique and field != compiled.id_field {
      demand_unique(field, workers, rows)
    }
  }

  headings = header.map(heading => Name(unicode.trim(heading)))
  Roster { compiled, header, rows, workers, headings }
}
