part of keys

proof fn skip_same_start(start: [u8], a: [u8], b: [u8]) {
  claim (start + a).less(start + b) == a.less(b)
}

proof fn digits_keep_order(separator: u8, a: Group, b: Group, after_a: [u8], after_b: [u8]) {
  require a < b
  claim (spelled_group(separator, a) + after_a).less(spelled_group(separator, b) + after_b)
}

proof fn spelling_keeps_order(separator: u8, a: [Int], b: [Int], after_a: [u8], after_b: [u8]) {
  require is_ahead(a, b), groups.all_fit(a), groups.all_fit(b)
  claim (spelled(separator, a) + after_a).less(spelled(separator, b) + after_b)
  decreases a.size

  rest_a = spelled('.', a[1..]) + after_a
  rest_b = spelled('.', b[1..]) + after_b
  if a[0] == b[0] {
    spelling_keeps_order('.', a[1..], b[1..], after_a, after_b)
    skip_same_start(spelled_group(separator, a[0]), rest_a, rest_b)
  } else {
    digits_keep_order(separator, a[0], b[0], rest_a, rest_b)
  }
}

proof fn direction_is_kept(sorting: Sorting, a: Value, b: Value) {
  require order.runs_before(sorting, a, b)
  claim is_ahead(directed_groups(sorting, a), directed_groups(sorting, b))

  if sorting.is_descending {
    groups.values_keep_order(b, a)
    groups.flipping_reverses(groups_of(b), groups_of(a))
  }
}

proof fn sorting_is_kept(sorting: Sorting, a: Value?, b: Value?) {
  require order.sorts_before(sorting, a, b)
  claim is_ahead(sorting_groups(sorting, a), sorting_groups(sorting, b))

  if a is some(x) { groups.avoids_the_ends(x) }
  if a is some(x) and b is some(y) and wraps_around(sorting, x) == wraps_around(sorting, y) {
    direction_is_kept(sorting, x, y)
  }
}

proof fn preference_is_kept(rule: Rule, a: Worker, b: Worker, after_a: [u8], after_b: [u8]) {
  require prefers(rule, a, b)
  claim (spelled('-', rule_groups(rule, a)) + after_a).less(
    spelled('-', rule_groups(rule, b)) + after_b
  )

  if rule.ordering is :by(sorting) {
    sorting_is_kept(sorting, a.value(sorting.field), b.value(sorting.field))
  }

  spelling_keeps_order('-', rule_groups(rule, a), rule_groups(rule, b), after_a, after_b)
}

// The first `count` rules leave the two tied, and each of those applies to both or to neither.
spec fn are_level(rules: [Rule], count: Int, a: Worker, b: Worker) -> Bool {
  0 <= count <= rules.size and every i in 0..count {
    ties(rules[i], a, b) and applies(rules[i], a) == applies(rules[i], b)
  }
}

proof fn applies_to_both(rules: [Rule], at: Int, a: Worker, b: Worker) {
  require is_settled(rules, at), are_level(rules, at, a, b)
  claim if applies(rules[at], a) { applies(rules[at], b) }
}

proof fn tie_is_kept(rules: [Rule], at: Int, a: Worker, b: Worker) {
  require is_settled(rules, at), are_level(rules, at, a, b), ties(rules[at], a, b)
  claim rule_groups(rules[at], a) == rule_groups(rules[at], b)
  claim are_level(rules, at + 1, a, b)

  applies_to_both(rules, at, a, b)
  applies_to_both(rules, at, b, a)  // So the rule applies to both or to neither.
}

proof fn parts_keep_order(rules: [Rule], at: Int, a: Worker, b: Worker) {
  require every i in 0..rules.size { is_settled(rules, i) }
  require are_level(rules, at, a, b)
  claim parts_from(rules, at, a).less(parts_from(rules, at, b)) == goes_before(rules, a, b)
  decreases rules.size - at

  if at < rules.size {
    after_a = parts_from(rules, at + 1, a)
    after_b = parts_from(rules, at + 1, b)
    if prefers(rules[at], a, b) {
      preference_is_kept(rules[at], a, b, after_a, after_b)
    } else if prefers(rules[at], b, a) {
      preference_is_kept(rules[at], b, a, after_b, after_a)
    } else {
      tie_is_kept(rules, at, a, b)
      parts_keep_order(rules, at + 1, a, b)

      // Equal parts leave the order to those that follow.
      skip_same_start(spelled('-', rule_groups(rules[at], a)), after_a, after_b)
    }
  }
}

proof fn some_rule_decides(rules: [Rule], count: Int, a: Worker, b: Worker) {
  require 0 <= count <= rules.size
  claim goes_before(rules, a, b)
    or goes_before(rules, b, a)
    or every i in 0..count { ties(rules[i], a, b) }
  decreases count

  if count > 0 {
    at = count - 1
    some_rule_decides(rules, at, a, b)
  }
}

proof fn parts_show_preference(rules: [Rule], at: Int, a: Worker, b: Worker) {
  require is_settled(rules, at), are_level(rules, at, a, b)

  spec part_a = spelled('-', rule_groups(rules[at], a))
  spec part_b = spelled('-', rule_groups(rules[at], b))
  claim if prefers(rules[at], a, b) { part_a.less(part_b) }
  claim if prefers(rules[at], b, a) { part_b.less(part_a) }
  claim if ties(rules[at], a, b) { part_a == part_b and are_level(rules, at + 1, a, b) }

  if prefers(rules[at], a, b) { preference_is_kept(rules[at], a, b, [], []) }
  if prefers(rules[at], b, a) { preference_is_kept(rules[at], b, a, [], []) }
  if ties(rules[at], a, b) { tie_is_kept(rules, at, a, b) }
}

proof fn part_shows_preference(rule: Rule, a: Worker, b: Worker) {
  require applies(rule, a), applies(rule, b)
  claim spelled('-', rule_groups(rule, a)).less(spelled('-', rule_groups(rule, b)))
    == prefers(rule, a, b)

  if prefers(rule, a, b) { preference_is_kept(rule, a, b, [], []) }
  if prefers(rule, b, a) { preference_is_kept(rule, b, a, [], []) }
}
