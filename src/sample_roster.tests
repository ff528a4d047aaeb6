// The rules and headings that the tests of reading a roster share.
import ./samples { roster_of }

pub const rules = """
  field card: unique number
  field name: unique text
  field hours: optional number
  field skills: any of crane, winch
  by card
  """

pub const headings = "card,name,hours,skills\n"

pub fn complaint(text: Str) -> (Int?, Text) {
  _ = roster_of(rules, text) catch problem { return (problem.line, problem.message) }
  (none, "accepted")
}
