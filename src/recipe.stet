// Compiles rules into a recipe, or refuses them if they don't define one strict order.
import ./fields { Field, have_own_names }
import ./order { Condition, Rule, reads_only }

// The first rule that's `rotating from --start`, its field, and that start as it was given.
pub type Rotation { pub readonly rule: Rule, pub readonly field: Field, pub readonly start: Text }
  claim @rule.ordering is :by(sorting) and sorting.field == @field

pub fn Rotation.new(rule: Rule, field: Field, start: Str) -> Rotation {
  proved require rule.ordering is :by(sorting) and sorting.field == field

  Rotation { rule, field, start }
}

// What a rules file says, whether or not that defines one order.
pub data Rulebook { fields: List<Field>, rules: List<Rule>, rotation: Rotation? = none }

pub type Refusal = could_tie | unsettled(line: Int, condition: Condition)

// Rules that have been accepted. Each makes one part of a key.
pub type Recipe {
  pub readonly fields: List<Field>,
  pub readonly rules: List<Rule>,
  pub readonly id_field: Field,  // the unique field that the rules end with
  pub readonly rotation: Rotation?,
}
  claim have_own_names(@fields) and every rule in @rules { reads_only(rule, @fields) }
  claim @id_field.presence is :unique and ends_with(@rules, @id_field)
  claim every at in 0..@rules.size { is_settled(@rules, at) }

pub spec fn ends_with(rules: [Rule], field: Field) -> Bool {
  last = rules.last() else return false
  last.conditions.is_empty() and last.ordering is :by(sorting) and sorting.field == field
}

// Two workers who are still tied at this rule either both meet its conditions, or neither does.
// Without that, a conditional rule could put three workers in a circle.
pub spec fn is_settled(rules: [Rule], at: Int) -> Bool {
  rule = rules.get(at) else return false
  every condition in rule.conditions {
    any before in 0..at { settles(rules[before], rule, condition) }
  }
}

// True if `earlier` applies wherever `rule` does, and separates those who meet the condition from
// those who don't.
pub fn settles(earlier: Rule, rule: Rule, condition: Condition) -> Bool {
  separates = match earlier.ordering {
    :by(sorting) => sorting.field == condition.field and condition.test is not :has(_)
    :put(_, asked) => asked.field == condition.field and asked.test == condition.test
  }

  separates and earlier.conditions.all(needed => rule.conditions.has(needed))
}

fn unsettled_condition(rules: [Rule], at: Int) -> Condition? {
  require 0 <= at < rules.size
  claim (result is none) == is_settled(rules, at)

  rule = rules[at]
  rule.conditions.first_where(condition => {
    not rules[..at].any(earlier => settles(earlier, rule, condition))
  })
}

// Returns the unique field that this rule orders everyone by, if it does.
pub fn closing_field(rule: Rule) -> Field? {
  :by(sorting) = rule.ordering else return none
  if rule.conditions.is_empty() and sorting.field.presence is :unique {
    sorting.field
  } else {
    none
  }
}

pub fn compile(book: Rulebook) -> Recipe {
  proved require have_own_names(book.fields)
  proved require every rule in book.rules { reads_only(rule, book.fields) }
  claim if succeeds {
    result.fields == book.fields and result.rules == book.rules and result.rotation == book.rotation
  }

  // Rules are refused for no other reasons.
  claim succeeds
    == ((any field in book.fields { field.presence is :unique and ends_with(book.rules, field) })
      and every at in 0..book.rules.size { is_settled(book.rules, at) })

  for at, rule in book.rules {
    if unsettled_condition(book.rules, at) is some(condition) {
      fail Refusal.unsettled(rule.line, condition)
    }
  }

  last = book.rules.last() else fail Refusal.could_tie
  id_field = closing_field(last) else fail Refusal.could_tie
  Recipe { fields: book.fields, rules: book.rules, id_field, rotation: book.rotation }
}
