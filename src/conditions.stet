// Turns a condition as it's written into the form that rules hold. Each claim says, in the terms of
// the rules file, which workers then meet it.
import ./fields { Field }
import ./order { Condition, Worker, holds }
import ./values { Value, is_lower }

// `>=` is held as the opposite of `<`, and `>` as the opposite of `<=`.
pub table Comparison | sign: Str | or_equal: Bool | is_negated: Bool {
  less               | "<"       | false          | false
  at_most            | "<="      | true           | false
  at_least           | ">="      | false          | true
  greater            | ">"       | true           | true
}

pub fn Comparison.held_as(or_equal: Bool, is_negated: Bool) -> Comparison {
  claim never panics

  Comparison.all.first_where(each => each.or_equal == or_equal and each.is_negated == is_negated)
    else panic("the table has every combination")
}

spec fn compares(value: Value?, sign: Str, limit: Value) -> Bool {
  known = value else return false
  (is_lower(known, limit) and (sign == "<" or sign == "<="))
    or (known == limit and (sign == "<=" or sign == ">="))
    or (is_lower(limit, known) and (sign == ">" or sign == ">="))
}

pub fn comparing(field: Field, comparison: Comparison, limit: Value) -> Condition {
  // A roster has a missing value only where the field is optional.
  claim every worker: Worker {
    if worker.value(field) is not none or field.presence is :optional {
      holds(result, worker) == compares(worker.value(field), comparison.sign, limit)
    }
  }

  is_negated = comparison.is_negated

  // A missing value meets no comparison, so it has to pass a test that will be negated.
  or_missing = is_negated and field.presence is :optional
  Condition { field, test: :under(limit, comparison.or_equal, or_missing), is_negated }
}

// `is A or B or missing`, or when it's negated, none of those.
pub fn among(field: Field, listed: [Value], or_missing: Bool, is_negated: Bool) -> Condition {
  claim result.field == field
  claim every worker: Worker {
    (holds(result, worker) != is_negated)
      == if worker.value(field) is some(value) { listed.has(value) } else { or_missing }
  }

  // One order and no repeats, so that `A or B` and `B or A` are the same test.
  var distinct = List<Value>()
  for at, value in listed {
    invariant every each: Value { distinct.has(each) == listed[..at].has(each) }

    distinct.push_unique(value)
  }

  distinct.sort_with((a, b) => a.is_below(b))

  var wanted: List<Value?> = distinct.map(value => some(value))
  if or_missing { wanted.push(none) }
  Condition { field, test: :among(wanted), is_negated }
}
