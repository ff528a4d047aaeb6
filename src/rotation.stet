// Works out where tomorrow's rotation starts.
import ./explain
import ./fields { Field }
import ./hiring { Turn }
import ./keys
import ./order { Rule, Worker, applies, prefers }
import ./parse { Rulebook }
import ./roster { Roster }
import ./values { Value }

// The first rule that's `rotating from --start`, its field, and that start as it was given.
pub data Rotation { rule: Rule, field: Field, start: Text }

pub fn of(book: Rulebook, start: Text?) -> Rotation? {
  rule = book.rules[try book.start_rule]
  :by(sorting) = rule.ordering else panic("only a `by` rule rotates")
  Rotation { rule, field: sorting.field, start: start else panic("that rule needs --start") }
}

spec fn Rotation.has(self, workers: [Worker], turn: Turn) -> Bool {
  worker = workers.get(turn.row) else return false
  applies(@rule, worker) and worker.value(@field) is not none
}

spec fn Rotation.value_in(self, workers: [Worker], turn: Turn) -> Value? {
  (try workers.get(turn.row)).value(@field)
}

// This turn gets a job in the rotation, and by the rule alone, no other that does comes before it.
spec fn Rotation.is_first_to_work(self, workers: [Worker], turns: [Turn], turn: Turn) -> Bool {
  turn.outcome is :gets(_) and @has(workers, turn) and every other in turns {
    if other.outcome is :gets(_) and @has(workers, other) {
      not prefers(@rule, workers[other.row], workers[turn.row])
    }
  }
}

// Someone in the rotation waits, whose value isn't this one.
spec fn Rotation.another_waits(self, workers: [Worker], turns: [Turn], value: Value?) -> Bool {
  any turn in turns {
    turn.outcome is :waits and @has(workers, turn) and @value_in(workers, turn) != value
  }
}

// Of those in the rotation who wait, before `end`, this one is first by the rule, and then by turn.
spec fn Rotation.is_next(self, workers: [Worker], turns: [Turn], end: Int, at: Int) -> Bool {
  0 <= at < end <= turns.size
    and turns[at].outcome is :waits
    and @has(workers, turns[at])
    and every other in 0..end {
      if turns[other].outcome is :waits and @has(workers, turns[other]) {
        not prefers(@rule, workers[turns[other].row], workers[turns[at].row])
          and (other >= at or prefers(@rule, workers[turns[at].row], workers[turns[other].row]))
      }
    }
}

fn Rotation.includes(self, worker: Worker) -> Bool {
  @rule.applies_to(worker) and worker.value(@field) is not none
}

// Returns the turn of the worker whose value is the next start, or none if the start stays.
fn Rotation.next_in_line(self, workers: [Worker], turns: [Turn]) -> Int? {
  spec someone_works = any turn in turns { turn.outcome is :gets(_) and @has(workers, turn) }
  spec someone_waits = any turn in turns { turn.outcome is :waits and @has(workers, turn) }
  claim (result is not none) == (someone_works and someone_waits)
  claim if result is some(at) { @is_next(workers, turns, turns.size, at) }

  // Tomorrow never starts at the first value that got work, while someone with another waits.
  claim every turn in turns {
    if @is_first_to_work(workers, turns, turn)
        and @another_waits(workers, turns, @value_in(workers, turn)) {
      result is some(at) and @value_in(workers, turns[at]) != @value_in(workers, turn)
    }
  }

  if not turns.any(turn => turn.outcome is :gets(_) and @includes(workers[turn.row])) {
    return none
  }

  var first: Int? = none
  for at, turn in turns {
    invariant if first is some(best) {
      @is_next(workers, turns, at, best)
    } else {
      every i in 0..at { not (turns[i].outcome is :waits and @has(workers, turns[i])) }
    }

    worker = workers[turn.row]
    if turn.outcome is not :waits or not @includes(worker) { continue }
    if first is some(best) and not keys.is_preferred(@rule, worker, workers[turns[best].row]) {
      continue
    }

    first = at
  }

  first
}

pub fn Rotation.next_start(self, hall: Roster, turns: [Turn]) -> Text {
  at = @next_in_line(hall.workers, turns) else return @start
  explain.cell_under(hall, turns[at].row, @field.name)
    else panic("everyone in the rotation has a value")
}
