// Works out where tomorrow's rotation starts.
import ./explain
import ./fields { Field }
import ./hiring { Turn }
import ./keys
import ./order { Rule, Worker }
import ./parse { Rulebook }
import ./roster { Roster }

// The first rule that's `rotating from --start`, its field, and that start as it was given.
pub data Rotation { rule: Rule, field: Field, start: Text }

pub fn of(book: Rulebook, start: Text?) -> Rotation? {
  rule = book.rules[try book.start_rule]
  :by(sorting) = rule.ordering else panic("only a `by` rule rotates")
  Rotation { rule, field: sorting.field, start: start else panic("that rule needs --start") }
}

fn Rotation.includes(self, worker: Worker) -> Bool {
  @rule.applies_to(worker) and worker.value(@field) is not none
}

// Returns the turn of the worker whose value is the next start, or none if the start stays.
fn Rotation.next_in_line(self, workers: [Worker], turns: [Turn]) -> Int? {
  if not turns.any(turn => turn.outcome is :gets(_) and @includes(workers[turn.row])) {
    return none
  }

  var first: Int? = none
  for at, turn in turns {
    worker = workers[turn.row]
    if turn.outcome is not :waits or not @includes(worker) { continue }
    if first is some(best) and not keys.is_preferred(@rule, worker, workers[turns[best].row]) {
      continue
    }

    first = at
  }

  first
}

pub fn Rotation.next_start(self, hall: Roster, turns: [Turn]) -> Text {
  at = @next_in_line(hall.workers, turns) else return @start
  explain.cell_under(hall, turns[at].row, @field.name)
    else panic("everyone in the rotation has a value")
}
