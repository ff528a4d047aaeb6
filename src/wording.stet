// Puts rules and refusals into words. A rule is worded as it would be written in a rules file.
import ./conditions { Comparison }
import ./fields { Field }
import ./mistakes { Problem }
import ./order { Condition, Ordering, Rule, Sorting }
import ./recipe { Refusal, Rulebook }
import ./tokens { quote }
import ./values { Value }

fn literal(field: Field, value: Value?) -> Text {
  known = value else return "missing"
  :text(plain) = known else return quote(field.show(known))

  // A straight quote would seem to end the text. A curly one has the same plain form.
  field.show(:text(plain.replace("\"", "”")))
}

pub fn of_condition(condition: Condition) -> Text {
  field = condition.field
  test = match condition.test {
    :among(wanted) => {
      verb = if condition.is_negated { "is not" } else { "is" }
      "{verb} {wanted.map(value => literal(field, value)).join(" or ")}"
    }
    :under(limit, or_equal, _) =>
      "{Comparison.held_as(or_equal, condition.is_negated).sign} {literal(field, limit)}"
    :has(item) => "{if condition.is_negated { "lacks" } else { "has" }} {literal(field, item)}"
  }

  "{quote(field.name.written)} {test}"
}

pub fn of_conditions(conditions: [Condition]) -> Text { conditions.map(of_condition).join(" and ") }

fn of_sorting(sorting: Sorting) -> Text {
  var text = "by {quote(sorting.field.name.written)}"
  if sorting.is_descending { text += " descending" }
  if sorting.start is some(start) { text += " rotating from {literal(sorting.field, start)}" }
  if sorting.field.presence is :optional { text += ", missing {sorting.missing.name}" }
  text
}

fn of_ordering(ordering: Ordering) -> Text {
  match ordering {
    :by(sorting) => of_sorting(sorting)
    :put(place, condition) => "{place.name} if {of_condition(condition)}"
  }
}

pub fn of_rule(rule: Rule) -> Text {
  if rule.conditions.is_empty() { return of_ordering(rule.ordering) }
  "when {of_conditions(rule.conditions)}: {of_ordering(rule.ordering)}"
}

fn advice_on_ties(book: Rulebook) -> Text {
  if book.rules.first_where(rule => recipe.closing_field(rule) is not none) is some(closing) {
    return "Line {closing.line} has one, so no rule after it could ever decide. Make it the last"
  }

  match book.fields.first_where(field => field.presence is :unique) {
    some(field) => "Add `by {quote(field.name.written)}` as the last rule, with no `when`"
    none => "Declare one, as in `field card: unique number`, and end with `by card`"
  }
}

pub fn of_refusal(refusal: Refusal, book: Rulebook) -> Problem {
  match refusal {
    :could_tie => Problem {
      line: none,
      message: "the rules must end with a unique field, so that no two workers are left tied. "
        + advice_on_ties(book),
    }
    :unsettled(line, condition) => Problem {
      line,
      message: "of two workers who are still tied here, only one might meet this condition. "
        + "Say who goes first in an earlier rule, such as `first if {of_condition(condition)}`",
    }
  }
}
