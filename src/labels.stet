// Names a worker in the output of `why` and `call`.
import ./names { Name }
import ./roster { Roster }

const name_heading = Name("name")

// Such as "card 7".
pub fn short_label(hall: Roster, row: Int) -> Text {
  field = hall.compiled.id_field
  id = hall.cell_under(row, field.name) else panic("a unique field is required")
  "{field.name} {id}"
}

// Such as "Émile Roy (card 7)", if the roster has their name.
pub fn full_label(hall: Roster, row: Int) -> Text {
  name = hall.cell_under(row, name_heading) else return short_label(hall, row)
  if hall.compiled.id_field.name.is_same_as(name_heading) { return name }
  "{name} ({short_label(hall, row)})"
}
