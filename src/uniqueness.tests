import ./samples { card, worker_with }

test "a repeat names both rows" {
  workers = [worker_with(1), worker_with(2), worker_with(3), worker_with(2, 8)]
  expect find_repeat(workers, card) == Repeat { first_row: 1, second_row: 3 }
  expect find_repeat(workers[..3], card) is none
}
