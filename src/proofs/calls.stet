part of calls

proof fn keys_are_strict(compiled: Recipe, a: Worker, b: Worker) {
  require a.value(compiled.id_field) != b.value(compiled.id_field)
  require not key_of(compiled.rules, b).less(key_of(compiled.rules, a))
  claim key_of(compiled.rules, a).less(key_of(compiled.rules, b))
    and goes_before(compiled.rules, a, b)

  keys.nobody_is_tied(compiled, a, b)
  keys.keys_sort_as_the_rules_say(compiled, a, b)
}

spec fn keys_rise(calls: [Call]) -> Bool {
  every j in 0..calls.size {
    every i in 0..j { calls[i].key < calls[j].key }
  }
}

spec fn keys_are_among(one: [Call], other: [Call]) -> Bool {
  every call in one {
    any same in other { same.key == call.key }
  }
}

proof fn keys_carry_over(
  compiled: Recipe,
  listed: [Worker],
  shuffled: [Worker],
  one: [Call],
  other: [Call],
) {
  require are_among(listed, shuffled)
  require every call in one {
    0 <= call.row < listed.size and call.key.bytes == key_of(compiled.rules, listed[call.row])
  }

  require every call in other {
    0 <= call.row < shuffled.size and call.key.bytes == key_of(compiled.rules, shuffled[call.row])
  }

  require every row in 0..shuffled.size {
    any call in other { call.row == row }
  }

  claim keys_are_among(one, other)
}

// Everyone who's ahead of a worker in one line is ahead of them in the other.
proof fn is_called_no_sooner(one: [Call], other: [Call], turn: Int, new_turn: Int) {
  require keys_rise(one), keys_rise(other), keys_are_among(one, other)
  require 0 <= turn < one.size, 0 <= new_turn < other.size, one[turn].key == other[new_turn].key
  claim turn <= new_turn
  decreases turn

  if turn > 0 and other.find_where(call => call.key == one[turn - 1].key) is some(earlier) {
    is_called_no_sooner(one, other, turn - 1, earlier)
  }
}
