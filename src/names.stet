// Decides whether two headings, fields, choices or jobs have the same name.
import unicode

const dot_above: Char = '\u{307}'

// Drops the differences of case, and of how an accent is stored. Unlike in `fields.normalize`,
// accents still count. `unicode.name_key` would keep ı and İ apart from i.
fn caseless_form(name: Str) -> Text {
  if name.is_ascii() { return name.lower_ascii() }

  // In pieces, İ is an I and a dot, though another accent may come between them.
  var form = "", is_on_i = false
  for char in unicode.nfd(unicode.fold_full(unicode.nfd(name))).chars {
    if unicode.category(char) is not :nonspacing_mark { is_on_i = char is 'i' | 'ı' }
    if not (is_on_i and char == dot_above) {
      form.push_char(if char == 'ı' { 'i' } else { char })
    }
  }

  form
}

// For claims. Code keeps a Name, so that its caseless form is worked out once.
pub fn are_same(one: Str, other: Str) -> Bool { caseless_form(one) == caseless_form(other) }

// Compare names by `is_same_as`, search by `find`, and key a Map by `caseless`. `==` also compares
// the spelling, so it's only for values that hold copies of one name, as a field's copies do.
pub type Name { pub readonly written: Text, pub readonly caseless: Text }
  claim @caseless == caseless_form(@written)

Name is Shown {
  fn text(self) -> Text { @written }
}

pub fn Name.new(written: Str) -> Name { Name { written, caseless: caseless_form(written) } }

pub fn Name.is_same_as(self, other: Name) -> Bool {
  claim result == are_same(@written, other.written)

  @caseless == other.caseless
}

pub fn join(listed: [Name]) -> Text { listed.map(name => name.written[..]).join(", ") }

// Something that can be looked up by its name.
pub trait Named { own_name(self) -> read Name }

pub Name is Named {
  fn own_name(self) -> read Name { self }
}

// Returns the position of the first that has this name.
pub fn find<T: Named>(listed: [T], name: Name) -> Int? {
  claim if result is some(at) {
    0 <= at < listed.size and listed[at].own_name().is_same_as(name)
  }

  claim every earlier in listed[..result else listed.size] {
    not earlier.own_name().is_same_as(name)
  }

  listed.find_where(each => each.own_name().is_same_as(name))
}
