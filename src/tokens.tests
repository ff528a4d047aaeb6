test "signs need no spaces, and a comment ends the line" {
  var line = Tokens("WHEN hours<=-1.5:# by name")
  expect line.eat("when")
  expect line.next_text("a field") == "hours"
  expect not line.eat("<")
  line.demand("<=")
  expect line.next_text("a value") == "-1.5"
  expect line.next_text("a value") fails Mistake { message: "expected a value, but found `:`" }
  line.demand(":")
  expect line.is_at_end()
}

test "quotes protect keywords, signs and spaces" {
  var line = Tokens(`"missing" "card #, old"`)
  expect not line.eat("missing")
  expect line.next_text("a value") == "missing"
  expect line.next_text("a value") == "card #, old"
  expect Tokens(each(`by "card`, `by ""`)) fails Mistake { .. }
}

test "spaces at the ends of a quoted text are dropped, as they are from a cell" {
  var line = Tokens("\"\u{a0}casual \u{a0}\"")
  expect line.next_text("a choice") == "casual"
}

test "a # begins a comment only at the start of a line, or before a space or the line's end" {
  before = each("", " ", "\t\u{a0}", "need 1 crane ", "by card\t", `need 1 "crane"`, "A,", "x <")
  tokens = Tokens(before).remaining
  expect Tokens("{before}#").remaining == tokens
  for code in 0..0x3100 {
    next = Char.of(u32(code)) else continue
    if is_line_break(next) { continue }

    line = "{before}#{next} if skills has crane"
    if before.is_blank() or next.is_space() {
      expect Tokens(line).remaining == tokens
    } else {
      expect Tokens(line) fails Mistake { .. }
    }
  }
}
