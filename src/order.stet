// What a rule is, and the order that a list of rules defines. Nothing here knows about keys: the
// spec functions at the end are the standard that keys are proved against.
import ./fields { Field }
import ./values { Value, is_lower }

// Both maps go by the field's caseless name. A missing value has no entry.
pub data Worker {
  values: Map<Text, Value> = Map(),
  lists: Map<Text, List<Value>> = Map(),  // for `any of` fields
}

pub fn Worker.value(self, field: Field) -> Value? { @values.get(field.name.caseless) }

pub type Test =
  | among(List<Value?>)
  | under(limit: Value, or_equal: Bool, or_missing: Bool)
  | has(Value)

// A condition and its opposite share one test, so that a rule which settles one settles both.
pub data Condition { field: Field, test: Test, is_negated: Bool = false }

pub type Place = first | last

pub data Sorting {
  field: Field,
  is_descending: Bool = false,
  start: Value? = none,  // where a rotation begins
  missing: Place = :last,
}

pub type Ordering =
  | by(Sorting)
  | put(Place, Condition)  // where those who meet the condition go

pub data Rule { line: Int, conditions: List<Condition> = [], ordering: Ordering }

// The rule looks at none but these fields. Any other would seem to be missing for everyone.
pub spec fn reads_only(rule: Rule, declared: [Field]) -> Bool {
  is_declared = match rule.ordering {
    :by(sorting) => declared.has(sorting.field) and sorting.field.kind is not :any_of(_)
    :put(_, condition) => declared.has(condition.field)
  }

  is_declared and every condition in rule.conditions { declared.has(condition.field) }
}

fn Worker.passes(self, field: Field, test: Test) -> Bool {
  match test {
    :among(wanted) => wanted.has(@value(field))
    :under(limit, or_equal, or_missing) => {
      value = @value(field) else return or_missing
      value.is_below(limit) or (or_equal and value == limit)
    }
    :has(item) => @lists.get(field.name.caseless) is some(items) and items.has(item)
  }
}

pub fn Worker.meets(self, condition: Condition) -> Bool {
  claim result == holds(condition, self)

  @passes(condition.field, condition.test) != condition.is_negated
}

pub fn Rule.applies_to(self, worker: Worker) -> Bool {
  claim result == applies(self, worker)

  @conditions.all(condition => worker.meets(condition))
}

// What a condition means. It mustn't call `meets`, or a slip there would change the order too.
pub spec fn holds(condition: Condition, worker: Worker) -> Bool {
  value = worker.values.get(condition.field.name.caseless)
  list = worker.lists.get(condition.field.name.caseless)
  match (condition.test, condition.is_negated) {
    (:among(wanted), false) => any each in wanted { value == each }
    (:among(unwanted), true) => every each in unwanted { value != each }
    (:has(item), false) => list is some(items) and any each in items { each == item }
    (:has(item), true) => not (list is some(items) and any each in items { each == item })
    (:under(limit, or_equal, or_missing), is_negated) => {
      known = value else return or_missing != is_negated
      match (or_equal, is_negated) {
        (false, false) => is_lower(known, limit)
        (true, false) => not is_lower(limit, known)
        (false, true) => is_lower(limit, known) or known == limit
        (true, true) => is_lower(limit, known)
      }
    }
  }
}

pub spec fn applies(rule: Rule, worker: Worker) -> Bool {
  every condition in rule.conditions { holds(condition, worker) }
}

pub spec fn runs_before(sorting: Sorting, a: Value, b: Value) -> Bool {
  if sorting.is_descending { is_lower(b, a) } else { is_lower(a, b) }
}

// A rotation runs from its start to the end, and then wraps around to the values that it skipped.
pub spec fn wraps_around(sorting: Sorting, value: Value) -> Bool {
  sorting.start is some(start) and runs_before(sorting, value, start)
}

pub spec fn sorts_before(sorting: Sorting, a: Value?, b: Value?) -> Bool {
  match (a, b) {
    (none, none) => false
    (none, some(_)) => sorting.missing is :first
    (some(_), none) => sorting.missing is :last
    (some(x), some(y)) => if wraps_around(sorting, x) == wraps_around(sorting, y) {
      runs_before(sorting, x, y)
    } else {
      wraps_around(sorting, y)
    }
  }
}

// A rule has a say only between two workers who both meet its conditions.
pub spec fn prefers(rule: Rule, a: Worker, b: Worker) -> Bool {
  if not (applies(rule, a) and applies(rule, b)) { return false }
  match rule.ordering {
    :by(sorting) => sorts_before(sorting, a.value(sorting.field), b.value(sorting.field))
    :put(:first, condition) => holds(condition, a) and not holds(condition, b)
    :put(:last, condition) => holds(condition, b) and not holds(condition, a)
  }
}

pub spec fn ties(rule: Rule, a: Worker, b: Worker) -> Bool {
  not prefers(rule, a, b) and not prefers(rule, b, a)
}

// The rule at this position is the first to separate the two, and it prefers `a`.
pub spec fn decides(rules: [Rule], at: Int, a: Worker, b: Worker) -> Bool {
  0 <= at < rules.size and prefers(rules[at], a, b) and every i in 0..at { ties(rules[i], a, b) }
}

pub spec fn goes_before(rules: [Rule], a: Worker, b: Worker) -> Bool {
  any at in 0..rules.size { decides(rules, at, a, b) }
}
