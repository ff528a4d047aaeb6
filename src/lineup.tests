import ./samples { card, hours, rule_by, worker_with }

test "workers are called from the most negative number up, and a missing one last" {
  book = recipe.Rulebook { fields: [card, hours], rules: [rule_by(hours), rule_by(card)] }
  compiled = recipe.compile(book)
  workers = [
    worker_with(1),
    worker_with(20, 9),
    worker_with(3, 9),
    worker_with(4, -2),
    worker_with(5, -1000),
    worker_with(6, 1000),
  ]

  expect of(compiled, workers).map(entry => entry.row) == [4, 3, 2, 1, 5, 0]
  expect of(compiled, []).is_empty()
}
