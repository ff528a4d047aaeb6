// The hall that most tests of `dispatch call` share.
import server/scenarios { write_file }
import ./commands { with_files }

const hall_fields = """
  field card: unique number
  field class: one of A, B, casual
  field hours: optional number with 1 decimal
  field skills: any of crane, lasher, "top handler"
  by class
  when class is not casual: by hours, missing last
  """

pub const hall_roster = """
  card,name,class,hours,skills
  377,Sam Ortiz,casual,,
  12,Lin,A,32.5,lasher
  204,Ada Okafor,B,18,top handler
  7,Émile Roy,A,8,crane;lasher
  1001,Tui Faleolo,casual,,lasher
  31,Marta Kowalski,A,20,crane
  400,Kim Park,casual,,
  44,Dee Walker,A,,
  0512,,casual,,
  """

pub fn with_hall(scene: fn()) { with_files("{hall_fields}\nby card", hall_roster, scene) }

// Adds a rule by which the casuals rotate from --start.
pub fn rotate_casuals(direction: Str = "") {
  rule = "when class is casual: by card {direction} rotating from --start"
  write_file("rules", "{hall_fields}\n{rule}\nby card")
}
