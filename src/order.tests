import ./samples { card, has_crane, hours, rule_by, under_forty, worker_with }

test "a limit leaves out itself and a missing value" {
  expect worker_with(1, each(-50, 39)).meets(under_forty)
  expect not worker_with(1, 40).meets(under_forty)
  expect not worker_with(1).meets(under_forty)
}

test "a condition can ask for a missing value, which isn't zero" {
  is_missing = Condition { field: hours, test: :among([none]) }
  expect worker_with(1).meets(is_missing)
  expect worker_with(1, 0).meets(Condition { ..is_missing, is_negated: true })
}

test "a rule applies to those who meet all its conditions" {
  rule = rule_by(card, [has_crane, under_forty])
  expect rule.applies_to(worker_with(1, 5, drives_crane: true))
  expect not rule.applies_to(worker_with(1, 50, drives_crane: true))
  expect not rule.applies_to(worker_with(1, 5))
}
