// Works out where tomorrow's rotation starts.
import ./fields { Field }
import ./hiring { Outcome, Turn }
import ./keys
import ./order { Rule, Worker, applies, prefers }
import ./parse { Rulebook }
import ./roster { Roster }
import ./values { Value }

// The first rule that's `rotating from --start`, its field, and that start as it was given.
pub type Rotation { rule: Rule, field: Field, start: Text }
  claim @rule.ordering is :by(sorting) and sorting.field == @field

pub fn of(book: Rulebook, start: Text?) -> Rotation? {
  rule = book.rules[try book.start_rule]
  :by(sorting) = rule.ordering else panic("only a `by` rule rotates")
  Rotation { rule, field: sorting.field, start: start else panic("that rule needs --start") }
}

// Those in the rotation who get a job, who wait, or who wait with any value but this one.
type Group = working | waiting | waiting_except(Value?)

spec fn Rotation.value_in(self, workers: [Worker], turn: Turn) -> Value? {
  (try workers.get(turn.row)).value(@field)
}

spec fn Rotation.has(self, group: Group, workers: [Worker], turn: Turn) -> Bool {
  worker = workers.get(turn.row) else return false
  applies(@rule, worker) and worker.value(@field) is not none and match group {
    :working => turn.outcome is :gets(_)
    :waiting => turn.outcome is :waits
    :waiting_except(value) => turn.outcome is :waits and worker.value(@field) != value
  }
}

spec fn Rotation.has_any(self, group: Group, workers: [Worker], turns: [Turn]) -> Bool {
  any turn in turns { @has(group, workers, turn) }
}

// Of those in the group, this one is first by the rule, and then by turn.
spec fn Rotation.is_first(self, group: Group, workers: [Worker], turns: [Turn], at: Int) -> Bool {
  0 <= at < turns.size and @has(group, workers, turns[at]) and every other in 0..turns.size {
    if @has(group, workers, turns[other]) {
      not prefers(@rule, workers[turns[other].row], workers[turns[at].row])
        and (other >= at or prefers(@rule, workers[turns[at].row], workers[turns[other].row]))
    }
  }
}

fn Rotation.includes(self, group: Group, worker: Worker, outcome: Outcome) -> Bool {
  value = worker.value(@field)
  is_in_group = match group {
    :working => outcome is :gets(_)
    :waiting => outcome is :waits
    :waiting_except(passed) => outcome is :waits and value != passed
  }

  is_in_group and value is not none and @rule.applies_to(worker)
}

fn Rotation.find_first(self, group: Group, workers: [Worker], turns: [Turn]) -> Int? {
  claim (result is not none) == @has_any(group, workers, turns)
  claim if result is some(at) { @is_first(group, workers, turns, at) }

  var first: Int? = none
  for at, turn in turns {
    invariant if first is some(best) {
      @is_first(group, workers, turns[..at], best)
    } else {
      not @has_any(group, workers, turns[..at])
    }

    worker = workers[turn.row]
    if not @includes(group, worker, turn.outcome) { continue }
    if first is some(best) and not keys.is_preferred(@rule, worker, workers[turns[best].row]) {
      continue
    }

    first = at
  }

  first
}

// Returns the turn of the worker whose value is the next start, or none if the start stays.
fn Rotation.next_in_line(self, workers: [Worker], turns: [Turn]) -> Int? {
  claim (result is not none)
    == (@has_any(:working, workers, turns) and @has_any(:waiting, workers, turns))

  // It's the first who waits, passing over the first value that got work unless nobody else waits.
  claim if result is some(at) {
    any first in 0..turns.size {
      others = Group.waiting_except(@value_in(workers, turns[first]))
      in_line = if @has_any(others, workers, turns) { others } else { Group.waiting }
      @is_first(:working, workers, turns, first) and @is_first(in_line, workers, turns, at)
    }
  }

  // Tomorrow never starts at the first value that got work, while someone with another waits.
  claim every first, turn in turns {
    if @is_first(:working, workers, turns, first)
        and @has_any(:waiting_except(@value_in(workers, turn)), workers, turns) {
      result is some(at) and @value_in(workers, turns[at]) != @value_in(workers, turn)
    }
  }

  first_to_work = turns[try @find_first(:working, workers, turns)]
  passed = workers[first_to_work.row].value(@field)
  @find_first(:waiting_except(passed), workers, turns) else @find_first(:waiting, workers, turns)
}

pub fn Rotation.next_start(self, hall: Roster, turns: [Turn]) -> Text {
  at = @next_in_line(hall.workers, turns) else return @start
  hall.cell_under(turns[at].row, @field.name) else panic("everyone in the rotation has a value")
}
