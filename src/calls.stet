// Lines workers up by their keys.
import ./fields { Field }
import ./keys { key_of }
import ./order { Worker, goes_before }
import ./recipe { Recipe }
import ./values { Value }

// `row` is the worker's position in the roster.
pub data Call { row: Int, key: Text }

// Two rows have the same value in a unique field.
pub data Repeat { first_row: Int, second_row: Int }

pub spec fn all_differ(workers: [Worker], field: Field) -> Bool {
  every j in 0..workers.size {
    every i in 0..j { workers[i].value(field) != workers[j].value(field) }
  }
}

pub fn find_repeat(workers: [Worker], field: Field) -> Repeat? {
  claim (result is none) == all_differ(workers, field)

  var seen = Map<Value?, Int>()
  for row, worker in workers {
    invariant all_differ(workers[..row], field)
    invariant every i in 0..row { seen.has(workers[i].value(field)) }
    invariant every known, i in seen { 0 <= i < row and workers[i].value(field) == known }

    value = worker.value(field)
    if seen.get(value) is some(first_row) { return Repeat { first_row, second_row: row } }
    seen[value] = row
  }

  none
}

pub fn line_up(compiled: Recipe, workers: [Worker]) -> List<Call> {
  proved require all_differ(workers, compiled.id_field)

  // Everyone is called once, with their own key.
  claim result.size == workers.size
  claim every row in 0..workers.size {
    any call in result { call.row == row }
  }

  claim every call in result {
    0 <= call.row < workers.size and call.key.bytes == key_of(compiled.rules, workers[call.row])
  }

  // No two keys are equal, and the rules put each worker before all who are called later.
  claim every j in 0..result.size {
    every i in 0..j {
      result[i].key < result[j].key
        and goes_before(compiled.rules, workers[result[i].row], workers[result[j].row])
    }
  }

  var calls = List<Call>()
  for row, worker in workers { calls.push(Call { row, key: keys.build(compiled, worker) }) }

  calls.sort_by(call => call.key[..])

  prove every j in 0..calls.size {
    every i in 0..j {
      calls[i].key < calls[j].key
        and goes_before(compiled.rules, workers[calls[i].row], workers[calls[j].row])
    }
  } by {
    keys_are_strict(compiled, workers[calls[i].row], workers[calls[j].row])
  }

  calls
}

proof fn keys_are_strict(compiled: Recipe, a: Worker, b: Worker) {
  require a.value(compiled.id_field) != b.value(compiled.id_field)
  require not key_of(compiled.rules, b).less(key_of(compiled.rules, a))
  claim key_of(compiled.rules, a).less(key_of(compiled.rules, b))
    and goes_before(compiled.rules, a, b)

  keys.nobody_is_tied(compiled, a, b)
  keys.keys_sort_as_the_rules_say(compiled, a, b)
}
