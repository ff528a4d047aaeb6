// Builds a worker's key, such as K-501.001-001-502.001.250. After the K, each rule has one part,
// which begins with a dash and holds groups of three digits.
//
// Two keys always first differ inside a group. So they sort alike in a list that ignores case or
// punctuation, follows some language's alphabet, or compares runs of digits as numbers. The K stops
// a spreadsheet from taking a key for a number or a date.
import ./groups { Group, flipped, groups_of, is_ahead }
import ./order {
  Rule, Sorting, Worker, applies, decides, goes_before, holds, wraps_around, prefers, ties,
}
import ./recipe { Recipe, is_settled }
import ./values { Value }

part proofs/keys

pub const not_applicable = 0
pub const missing_first = 0
pub const missing_last = 999
pub const early = 1
pub const late = 2

spec fn directed_groups(sorting: Sorting, value: Value) -> [Int] {
  if sorting.is_descending { flipped(groups_of(value)) } else { groups_of(value) }
}

spec fn sorting_groups(sorting: Sorting, value: Value?) -> [Int] {
  known = value else return [if sorting.missing is :first { missing_first } else { missing_last }]
  if sorting.start is none { return directed_groups(sorting, known) }
  [if wraps_around(sorting, known) { late } else { early }] + directed_groups(sorting, known)
}

spec fn rule_groups(rule: Rule, worker: Worker) -> [Int] {
  if not applies(rule, worker) { return [not_applicable] }
  match rule.ordering {
    :by(sorting) => sorting_groups(sorting, worker.value(sorting.field))
    :put(place, condition) => [
      if holds(condition, worker) == (place is :first) { early } else { late },
    ]
  }
}

spec fn digit(n: Int) -> u8 { u8(Int('0') + n.floor_mod(10)) }

spec fn spelled_group(separator: u8, group: Int) -> [u8] {
  [separator, digit(group / 100), digit(group / 10), digit(group)]
}

spec fn spelled(separator: u8, part: [Int]) -> [u8] {
  if part.size == 0 { [] } else { spelled_group(separator, part[0]) + spelled('.', part[1..]) }
}

spec fn parts_from(rules: [Rule], at: Int, worker: Worker) -> [u8] {
  decreases rules.size - at

  if not (0 <= at < rules.size) { return [] }
  spelled('-', rule_groups(rules[at], worker)) + parts_from(rules, at + 1, worker)
}

pub spec fn key_of(rules: [Rule], worker: Worker) -> [u8] { ['K'] + parts_from(rules, 0, worker) }

fn encode_sorting(sorting: Sorting, value: Value?) -> List<Group> {
  claim result == sorting_groups(sorting, value)

  known = value else return [if sorting.missing is :first { missing_first } else { missing_last }]
  var part = groups.encode(known)
  if sorting.is_descending { part = groups.flip(part) }
  if sorting.start is some(start) {
    wraps = if sorting.is_descending { start.is_below(known) } else { known.is_below(start) }
    part.insert(0, if wraps { late } else { early })
  }

  part
}

pub fn encode_rule(rule: Rule, worker: Worker) -> List<Group> {
  claim result == rule_groups(rule, worker)

  if not rule.applies_to(worker) { return [not_applicable] }
  match rule.ordering {
    :by(sorting) => encode_sorting(sorting, worker.value(sorting.field))
    :put(place, condition) => [
      if worker.meets(condition) == (place is :first) { early } else { late },
    ]
  }
}

fn add_group(edit text: Text, separator: Ascii, group: Group) {
  claim text.bytes == (old text).bytes + spelled_group(separator, group)

  text.push(separator)
  text.push('0' + u8(group / 100))
  text.push('0' + u8(group / 10 % 10))
  text.push('0' + u8(group % 10))
}

// Writes one part of a key, with its dash.
pub fn spell(part: [Group]) -> Text {
  claim result.bytes == spelled('-', part)

  var text = "", separator: Ascii = '-'
  for at, group in part {
    invariant text.bytes + spelled(separator, part[at..]) == spelled('-', part)

    add_group(edit text, separator, group)
    separator = '.'
  }

  text
}

pub fn build(compiled: Recipe, worker: Worker) -> Text {
  claim result.bytes == key_of(compiled.rules, worker)

  var key = "K"
  for rule in compiled.rules { key.add(spell(encode_rule(rule, worker))) }

  key
}

// Compares two workers by one rule alone, which applies to them both.
pub fn is_preferred(rule: Rule, a: Worker, b: Worker) -> Bool {
  proved require applies(rule, a) and applies(rule, b)
  claim result == prefers(rule, a, b)

  proof part_shows_preference(rule, a, b)
  spell(encode_rule(rule, a)) < spell(encode_rule(rule, b))
}

// `rule` is a position among the rules.
pub data Decision { rule: Int, favors_first: Bool }

// Finds the first part in which two workers' keys differ.
pub fn decide(compiled: Recipe, a: Worker, b: Worker) -> Decision? {
  claim if result is none { a.value(compiled.id_field) == b.value(compiled.id_field) }

  // It's the first rule that separates the two, and it prefers the one who's said to go first.
  claim if result is some(decision) {
    if decision.favors_first {
      decides(compiled.rules, decision.rule, a, b)
    } else {
      decides(compiled.rules, decision.rule, b, a)
    }
  }

  for at, rule in compiled.rules {
    invariant are_level(compiled.rules, at, a, b)  // No earlier rule separates them.

    part_a = spell(encode_rule(rule, a))
    part_b = spell(encode_rule(rule, b))
    proof parts_show_preference(compiled.rules, at, a, b)
    if part_a != part_b { return Decision { rule: at, favors_first: part_a < part_b } }
  }

  none
}

// Sorting the keys as plain text gives exactly the order that the rules define.
pub proof fn keys_sort_as_the_rules_say(compiled: Recipe, a: Worker, b: Worker) {
  claim key_of(compiled.rules, a).less(key_of(compiled.rules, b))
    == goes_before(compiled.rules, a, b)

  parts_keep_order(compiled.rules, 0, a, b)
}

// Of two workers who differ in the unique field, exactly one goes first.
pub proof fn nobody_is_tied(compiled: Recipe, a: Worker, b: Worker) {
  require a.value(compiled.id_field) != b.value(compiled.id_field)
  claim goes_before(compiled.rules, a, b) != goes_before(compiled.rules, b, a)

  some_rule_decides(compiled.rules, compiled.rules.size, a, b)
}

// Accepted rules never put workers in a circle.
pub proof fn order_is_transitive(compiled: Recipe, a: Worker, b: Worker, c: Worker) {
  require goes_before(compiled.rules, a, b), goes_before(compiled.rules, b, c)
  claim goes_before(compiled.rules, a, c)

  keys_sort_as_the_rules_say(compiled, a, b)
  keys_sort_as_the_rules_say(compiled, b, c)
  keys_sort_as_the_rules_say(compiled, a, c)  // The order of texts is transitive.
}
