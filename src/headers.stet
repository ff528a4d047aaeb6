// Finds each field's column, by the headings in a roster's first row.
import unicode
import ./fields { Field }
import ./mistakes { Problem }
import ./names

// The keyed roster replaces any column that has this heading.
pub const key_heading = "dispatch_key"

pub data Column { field: Field, position: Int }

pub fn is_named(heading: Str, name: Str) -> Bool { names.are_same(unicode.trim(heading), name) }

pub fn find_column(header: [Text], line: Int, field: Field) -> Column {
  claim if succeeds {
    result.field == field
      and 0 <= result.position < header.size
      and is_named(header[result.position], field.name)
      and not is_named(header[result.position], key_heading)
  }

  position = header.find_where(heading => is_named(heading, field.name))
    else fail Problem { line: none, message: "no column is named {field.name}" }
  if header.count(heading => is_named(heading, field.name)) > 1 {
    fail Problem { line, message: "more than one column is named {field.name}" }
  }

  if is_named(header[position], key_heading) {
    fail Problem {
      line: none,
      message: "the new keys would replace {field.name}. Give that field another name",
    }
  }

  Column { field, position }
}
