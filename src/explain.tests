import ./instructions
import ./listing
import ./samples { recipe_of }

const hall_rules: Str = embed "../examples/hall.rules"
const hall_roster: Str = embed "../examples/roster.csv"

// Changes one byte, or truncates the text there.
fn damaged(text: Str, position: u16, new_byte: u8?) -> Text {
  var bytes = copy text.bytes
  index = Int(position) % bytes.size
  if new_byte is some(byte) { bytes[index] = byte } else { bytes.truncate(index) }
  bytes.utf8_lossy()
}

test "damaged files are refused or answered, and never crash" (
  in_rules: Bool,
  position: u16,
  new_byte: u8?,
) {
  rules: Text = if in_rules { damaged(hall_rules, position, new_byte) } else { hall_rules }
  rows: Text = if in_rules { hall_roster } else { damaged(hall_roster, position, new_byte) }
  compiled = recipe_of(rules, "400") catch _ { return }
  expect instructions.of(compiled).contains("Rule 1:")
  hall = roster.read(rows, compiled) catch _ { return }
  expect listing.as_table(hall).lines().size == hall.workers.size + 1
  explanation = between(hall, "12", "58") catch _ { return }
  expect explanation.contains(" goes before ")
}
