// The values that workers are ordered by.

pub const max_digits = 18
const max_number = 999_999_999_999_999_999

pub type Number = Int where -max_number <= it <= max_number

// Decimals, dates and choices are all held as whole numbers.
pub type Value = number(Number) | text(Text)

// Ascending order. A field's values are all of one kind, so the mixed cases only make it total.
pub spec fn is_lower(a: Value, b: Value) -> Bool {
  match (a, b) {
    (:number(x), :number(y)) => x < y
    (:text(x), :text(y)) => x < y
    (:text(_), :number(_)) => true
    (:number(_), :text(_)) => false
  }
}

pub fn Value.is_below(self, other: Value) -> Bool {
  claim result == is_lower(self, other)

  match self {
    :number(x) => other is :number(y) and x < y
    :text(x) => if other is :text(y) { x < y } else { true }
  }
}
