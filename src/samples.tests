// Fields, workers, rules and rosters that several modules' tests share.
import ./fields { Field }
import ./names { Name }
import ./order { Condition, Rule, Sorting, Worker }
import ./parse
import ./recipe { Recipe }
import ./roster { Roster }
import ./values { Number }
import ./wording

pub const card = Field { name: Name("card"), kind: :number(0), presence: :unique }
pub const hours = Field { name: Name("hours"), kind: :number(0), presence: :optional }
pub const skills = Field { name: Name("skills"), kind: :any_of([Name("crane"), Name("winch")]) }

pub const has_crane = Condition { field: skills, test: :has(:number(1)) }
pub const under_forty = Condition { field: hours, test: :under(:number(40), false, false) }

pub fn worker_with(number: Number, worked: Number? = none, drives_crane: Bool = false) -> Worker {
  var worker = Worker {}
  worker.values["card"] = :number(number)
  if worked is some(n) { worker.values["hours"] = :number(n) }
  worker.lists["skills"] = if drives_crane { [:number(2), :number(1)] } else { [:number(2)] }
  worker
}

pub fn rule_by(field: Field, conditions: [Condition] = []) -> Rule {
  Rule { line: 1, conditions, ordering: :by(Sorting { field }) }
}

pub fn first_if(condition: Condition, conditions: [Condition] = []) -> Rule {
  Rule { line: 1, conditions, ordering: :put(:first, condition) }
}

// These two read files as main does. A mistake in a file is a `Problem`.
pub fn recipe_of(rules: Str, start: Text? = none) -> Recipe {
  book = parse.rulebook(rules, start)
  recipe.compile(book) catch refusal { fail wording.of_refusal(refusal, book) }
}

pub fn roster_of(rules: Str, rows: Str, start: Text? = none) -> Roster {
  roster.read(rows, recipe_of(rules, start))
}
