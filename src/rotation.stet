// Works out where tomorrow's rotation starts.
import ./hiring { Outcome, Turn }
import ./keys
import ./order { Worker, applies, prefers }
import ./recipe { Rotation }
import ./roster { Roster }
import ./values { Value }

// Those in the rotation who get a job, who wait, or who wait with any value but this one.
type Subset = working | waiting | waiting_except(Value?)

spec fn value_in(today: Rotation, workers: [Worker], turn: Turn) -> Value? {
  (try workers.get(turn.row)).value(today.field)
}

spec fn is_in(today: Rotation, subset: Subset, workers: [Worker], turn: Turn) -> Bool {
  worker = workers.get(turn.row) else return false
  applies(today.rule, worker) and worker.value(today.field) is not none and match subset {
    :working => turn.outcome is :gets(_)
    :waiting => turn.outcome is :waits
    :waiting_except(value) => turn.outcome is :waits and worker.value(today.field) != value
  }
}

spec fn has_any(today: Rotation, subset: Subset, workers: [Worker], turns: [Turn]) -> Bool {
  any turn in turns { is_in(today, subset, workers, turn) }
}

// Of those in the subset, this one is first by the rule, and then by turn.
spec fn is_first(
  today: Rotation,
  subset: Subset,
  workers: [Worker],
  turns: [Turn],
  at: Int,
) -> Bool {
  0 <= at < turns.size
    and is_in(today, subset, workers, turns[at])
    and every other in 0..turns.size {
      if is_in(today, subset, workers, turns[other]) {
        not prefers(today.rule, workers[turns[other].row], workers[turns[at].row])
          and (other >= at
            or prefers(today.rule, workers[turns[at].row], workers[turns[other].row]))
      }
    }
}

fn includes(today: Rotation, subset: Subset, worker: Worker, outcome: Outcome) -> Bool {
  value = worker.value(today.field)
  is_in_subset = match subset {
    :working => outcome is :gets(_)
    :waiting => outcome is :waits
    :waiting_except(passed) => outcome is :waits and value != passed
  }

  is_in_subset and value is not none and today.rule.applies_to(worker)
}

fn find_first(today: Rotation, subset: Subset, workers: [Worker], turns: [Turn]) -> Int? {
  claim (result is not none) == has_any(today, subset, workers, turns)
  claim if result is some(at) { is_first(today, subset, workers, turns, at) }

  var first: Int? = none
  for at, turn in turns {
    invariant if first is some(best) {
      is_first(today, subset, workers, turns[..at], best)
    } else {
      not has_any(today, subset, workers, turns[..at])
    }

    worker = workers[turn.row]
    if not includes(today, subset, worker, turn.outcome) { continue }
    if first is some(best) and not keys.is_preferred(today.rule, worker, workers[turns[best].row]) {
      continue
    }

    first = at
  }

  first
}

// Returns the turn of the worker whose value is the next start, or none if the start stays.
fn next_in_line(today: Rotation, workers: [Worker], turns: [Turn]) -> Int? {
  claim (result is not none)
    == (has_any(today, :working, workers, turns) and has_any(today, :waiting, workers, turns))

  // It's the first who waits, passing over the first value that got work unless nobody else waits.
  claim if result is some(at) {
    any first in 0..turns.size {
      others = Subset.waiting_except(value_in(today, workers, turns[first]))
      in_line = if has_any(today, others, workers, turns) { others } else { Subset.waiting }
      is_first(today, :working, workers, turns, first)
        and is_first(today, in_line, workers, turns, at)
    }
  }

  // Tomorrow never starts at the first value that got work, while someone with another waits.
  claim every first, turn in turns {
    if is_first(today, :working, workers, turns, first)
        and has_any(today, :waiting_except(value_in(today, workers, turn)), workers, turns) {
      result is some(at) and value_in(today, workers, turns[at]) != value_in(today, workers, turn)
    }
  }

  first_to_work = turns[try find_first(today, :working, workers, turns)]
  passed = workers[first_to_work.row].value(today.field)
  find_first(today, :waiting_except(passed), workers, turns)
    else find_first(today, :waiting, workers, turns)
}

pub fn next_start(today: Rotation, hall: Roster, turns: [Turn]) -> Text {
  at = next_in_line(today, hall.workers, turns) else return today.start
  hall.cell_under(turns[at].row, today.field.name)
    else panic("everyone in the rotation has a value")
}
