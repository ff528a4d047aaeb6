import ./parse

const declarations = """
  field card: unique number
  field class: one of A, missing, "day casual"
  field "hours worked": optional number with 1 decimal
  field skills: any of crane, winch
  field name: text
  """

fn refusal_of(text: Str) -> Problem {
  book = parse.rulebook(text)
  _ = recipe.compile(book) catch refusal { return of_refusal(refusal, book) }
  panic("the rules were accepted")
}

test "a rule is worded as it's written" {
  line = each(
    `by "hours worked" descending rotating from -0.5, missing first`,
    `when class is not "missing" or "day casual" and skills lacks crane: by card`,
    `when card < 1 and card <= 2 and card > 3 and name >= "m": last if skills has winch`,
    `first if "hours worked" is 0.0 or missing`,
  )

  expect of_rule(parse.rulebook("{declarations}\n{line}").rules[0]) == line
}

test "a refusal says what to write" {
  expect refusal_of("").message.contains("Declare one")
  expect refusal_of("{declarations}\nby name").message.contains("Add `by card` as the last rule")
  expect refusal_of("{declarations}\nby card\nby name").message.contains("Line 6 has one")

  problem = refusal_of("{declarations}\nwhen skills has crane: by name\nby card")
  expect problem.line == 6
  expect problem.message.ends_with("`first if skills has crane`")
}
