part of lineup

proof fn keys_are_strict(compiled: Recipe, a: Worker, b: Worker) {
  require a.value(compiled.id_field) != b.value(compiled.id_field)
  require not key_of(compiled.rules, b).less(key_of(compiled.rules, a))
  claim key_of(compiled.rules, a).less(key_of(compiled.rules, b))
    and goes_before(compiled.rules, a, b)

  keys.nobody_is_tied(compiled, a, b)
  keys.keys_sort_as_the_rules_say(compiled, a, b)
}

spec fn keys_rise(entries: [Entry]) -> Bool {
  every j in 0..entries.size {
    every i in 0..j { entries[i].key < entries[j].key }
  }
}

spec fn keys_are_among(one: [Entry], other: [Entry]) -> Bool {
  every entry in one {
    any same in other { same.key == entry.key }
  }
}

proof fn keys_carry_over(
  compiled: Recipe,
  listed: [Worker],
  shuffled: [Worker],
  one: [Entry],
  other: [Entry],
) {
  require are_among(listed, shuffled)
  require every entry in one {
    0 <= entry.row < listed.size and entry.key.bytes == key_of(compiled.rules, listed[entry.row])
  }

  require every entry in other {
    0 <= entry.row < shuffled.size
      and entry.key.bytes == key_of(compiled.rules, shuffled[entry.row])
  }

  require every row in 0..shuffled.size {
    any entry in other { entry.row == row }
  }

  claim keys_are_among(one, other)
}

// Everyone who's ahead of a worker in one line is ahead of them in the other.
proof fn is_called_no_sooner(one: [Entry], other: [Entry], turn: Int, new_turn: Int) {
  require keys_rise(one), keys_rise(other), keys_are_among(one, other)
  require 0 <= turn < one.size, 0 <= new_turn < other.size, one[turn].key == other[new_turn].key
  claim turn <= new_turn
  decreases turn

  if turn > 0 and other.find_where(entry => entry.key == one[turn - 1].key) is some(earlier) {
    is_called_no_sooner(one, other, turn - 1, earlier)
  }
}
