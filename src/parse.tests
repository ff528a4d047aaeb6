import ./order { Worker }

const declarations = """
  field card: unique number
  field class: one of A, B, "day casual"
  field hours: optional number with 1 decimal
  field skills: any of crane, winch
  """

fn rule_of(line: Str, start: Text? = none) -> Rule {
  rulebook("{declarations}\n{line}", start).rules[0]
}

fn complaint(line: Str, start: Text? = none) -> Text {
  _ = rulebook("{declarations}\n{line}", start) catch problem { return problem.message }
  "accepted"
}

test "a rule has a direction, a rotation and a place for missing values" {
  rule = rule_of("by Hours descending, rotating from --start, missing first", "-2.5")
  expect rule.line == 5
  expect rule.ordering
    is :by(Sorting { is_descending: true, start: some(:number(-25)), missing: :first, .. })
}

test "each condition is met by the right hours" {
  cases: List<(Text, List<Bool>)> = [
    // For no hours, 3.9, 4.0 and 4.1.
    ("< 4", [false, true, false, false]),
    ("<= 4", [false, true, true, false]),
    ("> 4", [false, false, false, true]),
    (">= 4", [false, false, true, true]),
    ("is 4", [false, false, true, false]),
    ("is not 4", [true, true, false, true]),
    ("is missing or 4.1", [true, false, false, true]),
    ("is not missing or 4.1", [false, true, true, false]),
  ]

  var workers: List<Worker> = [Worker {}]
  for tenths in 39..=41 {
    workers.push(Worker { values: Map.of_pairs([("hours", :number(tenths))]) })
  }

  for (condition, expected) in cases {
    rule = rule_of("when hours {condition}: by card")
    expect workers.map(worker => rule.applies_to(worker)) == expected
  }
}

test "the order of alternatives doesn't matter" {
  expect rule_of(`last if class is "day casual" or A`)
    == rule_of(`last if class is a or "day casual"`)
}

test "a mistake in a declaration is explained" {
  expect complaint("field CARD: text") == "CARD is declared twice"
  expect complaint("field x: one of a, A") == "A is listed twice"
  expect complaint("field x: any of a;b").starts_with("a choice can't have")
  expect complaint("field x: unique any of a").ends_with("isn't marked unique")
  expect complaint("field x: unique optional text").ends_with("but found `optional`")
  expect complaint("field x: number with 19 decimals").ends_with("0 to 18 decimals, not 19")
}

test "a mistake in a rule is explained" {
  expect complaint("by age") == "no field above this line is named age"
  expect complaint("by hours").starts_with("expected `missing first` or `missing last`")
  expect complaint("by card, missing last").starts_with("card can't be missing")
  expect complaint("first if card is missing").starts_with("card can't be missing")
  expect complaint("by card decending") == "expected the end of the line, but found `decending`"
  expect complaint("by skills").starts_with("a list has no order")
  expect complaint("first if skills has cran") == `skills must be one of crane, winch, not "cran"`
  expect complaint("when class is A by card") == "expected `:`, but found `by`"
}

test "--start is needed exactly when a rule uses it" {
  expect complaint("by card rotating from --start") == "give the card to rotate from, with --start"
  expect complaint("by card rotating from --start", "x").starts_with("--start: card must be")
  expect complaint("by card rotating from 4", "5").starts_with("--start was given")
}

test "a comment doesn't take the end of a value" {
  expect complaint("field gang: text\nfirst if gang is pier#4")
    == "`#` touches `pier`. Put a space before a comment, or quotes around a value with `#` in it"
}

test "a comment doesn't take the rule below it" {
  expect complaint("# steady hands first\rby class") == "a line has to end with LF or CR LF"
}

test "whatever is in the middle of a value, it's read whole or refused" {
  for code in 0..0x3000 {
    typed = "a{Char.of(u32(code)) else continue}4"
    rule = rule_of("field gang: text\nby gang rotating from {typed}") catch _ { continue }
    expect rule.ordering is :by(sorting) and sorting.start == :text(fields.normalize(typed))
  }
}

test "however lines end, every rule is read or the file is refused" {
  line_ends: List<Text> = ["\n", "\r\n", "\r", "\u{b}", "\u{c}", "\u{85}", "\u{2028}", "\u{2029}"]
  var text = "{declarations}\n"
  for rule in ["by class", "by card"] { text += "{each("", " # why")}{each(line_ends)}{rule}" }

  book = rulebook(text) catch _ {
    expect text.lines().any(line => line_ends.any(end => line.contains(end)))
    return
  }

  expect book.rules.size == 2
}

test "a word processor's quotes don't become part of a text" {
  expect complaint("field gang: text\nfirst if gang is “night”")
    == `only straight double quotes (") can go around a name or a value, but found “night”`
}

test "a keyword doesn't become a text" {
  expect complaint("field gang: optional text\nfirst if gang >= --start")
    == "expected a value, but found `--start`"
  expect complaint("field gang: optional text\nfirst if gang > missing")
    == "expected a value, but found `missing`"
}

const places_for_a_value: List<Text> = [
  "first if gang is",
  "first if gang is not day or",
  "last if gang <",
  "by gang rotating from",
]

test "wherever a value goes, its quotes are left out of it or refused" {
  place = "field gang: text\n{each(places_for_a_value)}"
  marks = "\"'`‘’‚“”„«»‹›".char_list()
  for opening in marks {
    for closing in marks {
      rule = rule_of("{place} {opening}night{closing}") catch _ { continue }
      expect rule == rule_of("{place} night")
    }
  }
}

test "wherever a value goes, a word that can stand for one is a text only in quotes" {
  place = "field gang: text\n{each(places_for_a_value)}"
  word = each("missing", "MISSING", "--start")
  expect complaint("{place} \"{word}\"") == "accepted"
  expect rule_of("{place} {word}") fails Problem { .. }
}
