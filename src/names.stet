// Decides whether two headings, fields, choices or jobs have the same name.
import unicode

const dot_above: Char = '\u{307}'

// Drops the differences of case, and of how an accent is stored. Unlike in `fields.normalize`,
// accents still count. `unicode.name_key` would keep ı and İ apart from i.
pub fn key_of(name: Str) -> Text {
  if name.is_ascii() { return name.lower_ascii() }

  // In pieces, İ is an I and a dot, though another accent may come between them.
  var key = "", is_on_i = false
  for char in unicode.nfd(unicode.fold_full(unicode.nfd(name))).chars {
    if unicode.category(char) is not :nonspacing_mark { is_on_i = char is 'i' | 'ı' }
    if not (is_on_i and char == dot_above) {
      key.push_char(if char == 'ı' { 'i' } else { char })
    }
  }

  key
}

pub fn are_same(one: Str, other: Str) -> Bool { key_of(one) == key_of(other) }

// A name as it was written. It keeps its key, for lists that are searched many times.
pub type Name { pub readonly written: Text, key: Text }
  claim @key == key_of(@written)

pub fn Name.new(written: Str) -> Name { Name { written, key: key_of(written) } }

pub fn Name.is_same_as(self, other: Name) -> Bool { @key == other.key }

pub fn join(listed: [Name]) -> Text { listed.map(name => name.written[..]).join(", ") }

pub fn find(listed: [Name], name: Str) -> Int? {
  claim if result is some(at) { 0 <= at < listed.size and are_same(listed[at].written, name) }
  claim every earlier in listed[..result else listed.size] { not are_same(earlier.written, name) }

  wanted = Name(name)
  listed.find_where(each => each.is_same_as(wanted))
}
