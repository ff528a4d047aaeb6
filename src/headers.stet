// Finds each field's column, by the headings in a roster's first row.
import unicode
import ./csv_rows { Row }
import ./fields { Field }
import ./mistakes { Problem }
import ./names { Name }

// The keyed roster replaces any column that has this heading.
pub const key_heading = "dispatch_key"

// The cells are as they were written, for printing. Each one's name has no spaces around it.
pub type Header { line: Int, pub readonly cells: List<Text>, headings: List<Name> }
  claim @headings.size == @cells.size
    and every at in 0..@cells.size { @headings[at].written == unicode.trim(@cells[at]) }

pub data Column { field: Field, position: Int }

// For claims, which speak of the cells as they were written.
pub fn is_named(cell: Str, name: Str) -> Bool { names.are_same(unicode.trim(cell), name) }

pub fn Header.new(row: Row) -> Header {
  claim result.cells == row.cells

  headings = row.cells.map(cell => Name(unicode.trim(cell)))
  Header { line: row.line, cells: row.cells, headings }
}

pub fn Header.find(self, name: Name) -> Int? { names.find(@headings, name) }

pub fn Header.holds_keys_at(self, position: Int) -> Bool {
  require 0 <= position < @cells.size
  claim result == is_named(@cells[position], key_heading)

  @headings[position].is_same_as(Name(key_heading))
}

pub fn Header.column_for(self, field: Field) -> Column {
  claim if succeeds {
    result.field == field
      and 0 <= result.position < @cells.size
      and is_named(@cells[result.position], field.name.written)
      and not is_named(@cells[result.position], key_heading)
  }

  position = @find(field.name)
    else fail Problem { line: none, message: "no column is named {field.name}" }
  if names.find(@headings[position + 1..], field.name) is not none {
    fail Problem { line: @line, message: "more than one column is named {field.name}" }
  }

  if @holds_keys_at(position) {
    fail Problem {
      line: none,
      message: "the new keys would replace {field.name}. Give that field another name",
    }
  }

  Column { field, position }
}
