// Lines workers up by their keys, in the order of calls.
import ./keys { key_of }
import ./order { Worker, goes_before }
import ./recipe { Recipe }
import ./uniqueness { all_differ }

part proofs/lineup

// `row` is the worker's position in the roster.
pub data Entry { row: Int, key: Text }

pub fn of(compiled: Recipe, workers: [Worker]) -> List<Entry> {
  proved require all_differ(workers, compiled.id_field)

  // Everyone is called once, with their own key.
  claim result.size == workers.size
  claim every row in 0..workers.size {
    any entry in result { entry.row == row }
  }

  claim every entry in result {
    0 <= entry.row < workers.size and entry.key.bytes == key_of(compiled.rules, workers[entry.row])
  }

  // No two keys are equal, and the rules put each worker before all who are called later.
  claim every j in 0..result.size {
    every i in 0..j {
      result[i].key < result[j].key
        and goes_before(compiled.rules, workers[result[i].row], workers[result[j].row])
    }
  }

  var entries = List<Entry>()
  for row, worker in workers {
    entries.push(Entry { row, key: keys.build(compiled, worker) })
  }

  entries.sort_by(entry => entry.key[..])

  prove every j in 0..entries.size {
    every i in 0..j {
      entries[i].key < entries[j].key
        and goes_before(compiled.rules, workers[entries[i].row], workers[entries[j].row])
    }
  } by {
    keys_are_strict(compiled, workers[entries[i].row], workers[entries[j].row])
  }

  entries
}

pub spec fn are_among(some_workers: [Worker], workers: [Worker]) -> Bool {
  every worker in some_workers {
    any other in workers { identical(worker, other) }
  }
}

// Nobody's turn depends on where their row is.
pub proof fn row_order_is_ignored(
  compiled: Recipe,
  listed: [Worker],
  shuffled: [Worker],
  turn: Int,
  new_turn: Int,
) {
  require all_differ(listed, compiled.id_field), all_differ(shuffled, compiled.id_field)
  require are_among(listed, shuffled), are_among(shuffled, listed)
  require 0 <= turn < listed.size, 0 <= new_turn < shuffled.size

  spec one = of(compiled, listed)
  spec other = of(compiled, shuffled)
  claim if identical(listed[one[turn].row], shuffled[other[new_turn].row]) { turn == new_turn }

  keys_carry_over(compiled, listed, shuffled, one, other)
  keys_carry_over(compiled, shuffled, listed, other, one)
  if one[turn].key == other[new_turn].key {
    is_called_no_sooner(one, other, turn, new_turn)
    is_called_no_sooner(other, one, new_turn, turn)
  }
}
