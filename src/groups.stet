// Writes a value as groups of three digits, which sort as the values do. No value's groups are the
// beginning of another's, so whatever follows them in a key can't change the order.
import ./values { Number, Value, is_lower }

part proofs/groups

pub type Group = Int where 0 <= it <= 999

pub const number_base = 500
pub const byte_base = 100
pub const end_of_text = 1

// The lists differ before either ends, and `a` is lower at the first difference.
pub spec fn is_ahead(a: [Int], b: [Int]) -> Bool {
  if a.size == 0 or b.size == 0 { return false }
  if a[0] == b[0] { is_ahead(a[1..], b[1..]) } else { a[0] < b[0] }
}

pub spec fn all_fit(groups: [Int]) -> Bool {
  every group in groups { 0 <= group <= 999 }
}

pub spec fn flipped(groups: [Int]) -> [Int] { groups.map(group => 999 - group) }

spec fn thousands(n: Int) -> [Int] {
  claim all_fit(result)

  if n <= 0 { [] } else { thousands(n / 1000) + [n % 1000] }
}

// The count comes first, so that a longer number sorts after a shorter one.
spec fn counted(n: Int) -> [Int] { [number_base + thousands(n).size] + thousands(n) }

spec fn text_groups(text: [u8]) -> [Int] { text.map(byte => byte_base + Int(byte)) + [end_of_text] }

pub spec fn groups_of(value: Value) -> [Int] {
  match value {
    :number(n) => if n < 0 { flipped(counted(-n)) } else { counted(n) }
    :text(text) => text_groups(text.bytes)
  }
}

// Reverses the order in which lists of groups sort.
pub fn flip(groups: [Group]) -> List<Group> {
  claim result == flipped(groups)

  groups.map(group => 999 - group)
}

fn encode_magnitude(magnitude: Number) -> List<Group> {
  require magnitude >= 0
  claim result == counted(magnitude)

  var groups = List<Group>(), rest = magnitude
  while rest > 0 {
    invariant thousands(magnitude) == thousands(rest) + groups

    groups.insert(0, rest % 1000)
    rest /= 1000
  }

  groups.insert(0, number_base + groups.size)
  groups
}

fn encode_text(text: Str) -> List<Group> {
  claim result == text_groups(text.bytes)

  var groups: List<Group> = text.bytes.map(byte => byte_base + Int(byte))
  groups.push(end_of_text)
  groups
}

pub fn encode(value: Value) -> List<Group> {
  claim result == groups_of(value)

  match value {
    :number(n) => if n < 0 { flip(encode_magnitude(-n)) } else { encode_magnitude(n) }
    :text(text) => encode_text(text)
  }
}
