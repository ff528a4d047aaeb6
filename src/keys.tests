import ./samples { card, first_if, has_crane, hours, rule_by, skills, worker_with }

fn part_for(sorting: Sorting, value: Value?) -> Text { spell(encode_sorting(sorting, value)) }

test "a key has a part for each rule, even one that doesn't apply" {
  rules = [first_if(has_crane), rule_by(hours, [has_crane]), rule_by(card)]
  compiled = recipe.compile(recipe.Rulebook { fields: [card, hours, skills], rules })
  expect build(compiled, worker_with(7, 1250, drives_crane: true)) == "K-001-502.001.250-501.007"
  expect build(compiled, worker_with(7, 1250)) == "K-002-000-501.007"
}

test "a missing value keeps its place in either direction, and in a rotation" {
  start: Value? = if each(false, true) { :number(5) } else { none }
  sorting = Sorting { field: hours, is_descending: each(false, true), start }
  expect part_for(Sorting { ..sorting, missing: :first }, none) == "-000"
  expect part_for(Sorting { ..sorting, missing: :last }, none) == "-999"
}

test "a rotation begins at its start, and wraps around" {
  upward = Sorting { field: card, start: :number(40) }
  expect part_for(upward, :number(40)) == "-001.501.040"
  expect part_for(upward, :number(39)) == "-002.501.039"

  downward = Sorting { ..upward, is_descending: true }
  expect part_for(downward, :number(40)) == "-001.498.959"
  expect part_for(downward, :number(41)) == "-002.498.958"
}
