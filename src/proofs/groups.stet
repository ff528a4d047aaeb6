part of groups

pub proof fn flipping_reverses(a: [Int], b: [Int]) {
  require is_ahead(a, b)
  claim is_ahead(flipped(b), flipped(a))

  if a[0] == b[0] { flipping_reverses(a[1..], b[1..]) }
}

proof fn stays_ahead(a: [Int], b: [Int], x: Int, y: Int) {
  require is_ahead(a, b) or (a == b and x < y)
  claim is_ahead(a + [x], b + [y])

  if a.size > 0 and a[0] == b[0] { stays_ahead(a[1..], b[1..], x, y) }
}

proof fn thousands_keep_order(a: Int, b: Int) {
  require 0 <= a < b
  claim thousands(a).size <= thousands(b).size
  claim if thousands(a).size == thousands(b).size { is_ahead(thousands(a), thousands(b)) }
  decreases b

  if a > 0 {
    if a / 1000 < b / 1000 { thousands_keep_order(a / 1000, b / 1000) }
    if thousands(a).size == thousands(b).size {
      stays_ahead(thousands(a / 1000), thousands(b / 1000), a % 1000, b % 1000)
    }
  }
}

proof fn magnitudes_keep_order(a: Int, b: Int) {
  require 0 <= a < b
  claim is_ahead(counted(a), counted(b))

  thousands_keep_order(a, b)
}

proof fn texts_keep_order(a: [u8], b: [u8]) {
  require a.less(b)
  claim is_ahead(text_groups(a), text_groups(b))

  if a.size > 0 and a[0] == b[0] { texts_keep_order(a[1..], b[1..]) }
}

pub proof fn values_keep_order(a: Value, b: Value) {
  require is_lower(a, b)
  claim is_ahead(groups_of(a), groups_of(b))

  if a is :text(x) and b is :text(y) { texts_keep_order(x.bytes, y.bytes) }
  if a is :number(x) and b is :number(y) {
    if x >= 0 { magnitudes_keep_order(x, y) }
    if y < 0 {
      magnitudes_keep_order(-y, -x)  // The lower of two negative numbers has the larger magnitude.
      flipping_reverses(counted(-y), counted(-x))
    }
  }
}

// This leaves 000 and 999 free to stand for a missing value.
pub proof fn avoids_the_ends(value: Value) {
  claim groups_of(value).size > 0 and 0 < groups_of(value)[0] < 999
}
