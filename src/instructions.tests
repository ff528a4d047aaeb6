import ./parse

fn steps_of(line: Str) -> List<Text> {
  rule_steps(parse.rulebook("field class: one of A, B\nfield name: text\n{line}").rules[0])
}

test "descending choices are listed already flipped" {
  expect steps_of("by class descending") == ["Write 498.998 for A, 498.997 for B."]
}

test "a descending rotation begins at or below its start" {
  expect steps_of("by name descending rotating from M")
    == [`Begin with 001 if name <= "m", and otherwise with 002.`, "Write name as TEXT, FLIPPED."]
}

test "those who go last get the later group" {
  expect steps_of("last if class is B") == ["Write 002 if class is B, and otherwise 001."]
}
