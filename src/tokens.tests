test "signs need no spaces, and a comment ends the line" {
  var line = Tokens("WHEN hours<=-1.5:# by name")
  expect line.eat("when")
  expect line.next_text("a field") == "hours"
  expect not line.eat("<")
  line.demand("<=")
  expect line.next_text("a value") == "-1.5"
  expect line.next_text("a value") fails Mistake { message: "expected a value, but found `:`" }
  line.demand(":")
  expect line.is_at_end()
}

test "quotes protect keywords, signs and spaces" {
  var line = Tokens(`"missing" "card #, old"`)
  expect not line.eat("missing")
  expect line.next_text("a value") == "missing"
  expect line.next_text("a value") == "card #, old"
  expect Tokens(each(`by "card`, `by ""`)) fails Mistake { .. }
}

test "spaces at the ends of a quoted text are dropped, as they are from a cell" {
  var line = Tokens("\"\u{a0}casual \u{a0}\"")
  expect line.next_text("a choice") == "casual"
}
