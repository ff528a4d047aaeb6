import ./samples { card, first_if, has_crane, hours, rule_by, skills, under_forty }

fn refusal_of(rules: [Rule]) -> Refusal? {
  book = Rulebook { fields: [card, hours, skills], rules }
  _ = compile(book) catch refusal { return refusal }
  none
}

test "rules have to end by ordering everyone by a unique field" {
  expect refusal_of([rule_by(hours), rule_by(card)]) is none
  expect refusal_of([]) == :could_tie
  expect refusal_of([rule_by(hours)]) == :could_tie
  expect refusal_of([rule_by(card), rule_by(hours)]) == :could_tie
  expect refusal_of([first_if(has_crane), rule_by(card, [has_crane])]) == :could_tie
  expect refusal_of([first_if(Condition { ..under_forty, field: card })]) == :could_tie
}

test "a condition has to be settled by an earlier rule" {
  drivers_by_hours = rule_by(hours, [has_crane])
  expect refusal_of([first_if(has_crane), drivers_by_hours, rule_by(card)]) is none
  expect refusal_of([drivers_by_hours, first_if(has_crane), rule_by(card)])
    == :unsettled(1, has_crane)
}

test "a rule settles the opposite condition, and any test of the field that it orders by" {
  lacks_crane = Condition { ..has_crane, is_negated: true }
  expect refusal_of([first_if(has_crane), rule_by(hours, [lacks_crane]), rule_by(card)]) is none
  expect refusal_of([rule_by(hours), first_if(has_crane, [under_forty]), rule_by(card)]) is none
}

test "a conditional rule settles only under its own conditions" {
  above: List<Rule> = [first_if(has_crane), rule_by(hours, [has_crane])]
  expect refusal_of(above + [rule_by(card, [under_forty, has_crane]), rule_by(card)]) is none
  expect refusal_of(above + [rule_by(card, [under_forty]), rule_by(card)])
    == :unsettled(1, under_forty)
}
