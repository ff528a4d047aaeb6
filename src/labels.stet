// Names a worker in the output of `why` and `call`.
import ./names { Name }
import ./roster { Roster }

// Such as "card 7".
pub fn short_label(hall: Roster, row: Int) -> Text {
  field = hall.compiled.id_field
  id = hall.cell_under(row, field.name) else panic("a unique field is required")
  "{field.name} {id}"
}

// Such as "Émile Roy (card 7)", if the roster has their name.
pub fn full_label(hall: Roster, row: Int) -> Text {
  heading = Name("name")
  name = hall.cell_under(row, heading) else return short_label(hall, row)
  if hall.compiled.id_field.name.is_same_as(heading) { return name }
  "{name} ({short_label(hall, row)})"
}
