// The columns that the rules declare, and how their values are read and shown.
import text_search
import time
import unicode
import ./mistakes { Mistake }
import ./names { Name, Named }
import ./values { Number, Value, max_digits }

part proofs/fields

pub type Decimals = Int where 0 <= it <= max_digits

pub type Kind =
  | number(Decimals)
  | date
  | text
  | one_of(List<Name>)  // ranked as they're listed
  | any_of(List<Name>)  // a worker may have several, as with skills

// A unique field is required too.
pub type Presence = required | optional | unique

pub data Field { name: Name, kind: Kind, presence: Presence = :required }

pub Field is Named {
  fn own_name(self) -> read Name { @name }
}

pub spec fn have_own_names(fields: [Field]) -> Bool {
  every j in 0..fields.size {
    every i in 0..j { not fields[i].name.is_same_as(fields[j].name) }
  }
}

// Drops the differences that shouldn't change anyone's turn: case, accents, spacing, invisible
// characters, and whether a letter is stored whole or in pieces. `fold` alone would leave the
// capitals and the pieces of some alphabets as they are.
pub fn normalize(text: Str) -> Text {
  var visible = ""
  for char in text.chars {
    if not unicode.is_default_ignorable(char) { visible.push_char(unicode.lower_char(char)) }
  }

  // Folding can drop a mark that stood between two pieces, so they're joined again afterward.
  folded = text_search.fold(unicode.nfc(visible))
  unicode.words(unicode.nfc(folded)).join(" ")
}

spec fn without_sign(text: [u8]) -> [u8] {
  if text.size > 0 and (text[0] == '-' or text[0] == '+') { text[1..] } else { text }
}

spec fn are_digits(text: [u8]) -> Bool {
  every byte in text { '0' <= byte <= '9' }
}

// whole.fraction equals number / 10^decimals. It's multiplied out, so no division hides a rounding.
spec fn amounts_to(whole: [u8], fraction: [u8], number: Int, decimals: Int) -> Bool {
  are_digits(whole)
    and are_digits(fraction)
    and number * Int(10).power(fraction.size)
      == value_of_digits(whole + fraction, 10) * Int(10).power(decimals)
}

// The text is digits, with at most a sign and a point, and its value is number / 10^decimals.
pub spec fn is_exactly(text: [u8], number: Int, decimals: Int) -> Bool {
  (whole, rest) = without_sign(text).cut('.')
  fraction = rest else []
  magnitude = if text.size > 0 and text[0] == '-' { -number } else { number }
  whole.size + fraction.size > 0 and amounts_to(whole, fraction, magnitude, decimals)
}

fn read_magnitude(whole: Str, fraction: Str, decimals: Decimals) -> Number? {
  claim if result is some(number) { amounts_to(whole.bytes, fraction.bytes, number, decimals) }
  claim if result is none {
    every number: Number {
      not amounts_to(whole.bytes, fraction.bytes, number, decimals)
    }
  }

  kept = fraction.first_bytes(decimals)
  proof cutting_is_exact(whole.bytes, kept.bytes, fraction.bytes[kept.size..], decimals)
  if fraction.bytes[kept.size..].any(byte => byte != '0') { return none }
  digits = "0{whole}{kept.pad_end(decimals, '0')}"
  Number.of(try digits.parse_digits(10))
}

// Returns a count of the last decimal place, so 12.5 with two decimals is 1250. It never rounds.
fn read_number(text: Str, decimals: Decimals) -> Number? {
  claim if result is some(number) { is_exactly(text.bytes, number, decimals) }
  claim if result is none {
    every number: Number { not is_exactly(text.bytes, number, decimals) }
  }

  unsigned = text.strip_prefix("-") else text.trim_prefix("+")
  (whole, rest) = unsigned.cut('.')
  fraction = rest else ""
  if whole.is_empty() and fraction.is_empty() { return none }
  magnitude = try read_magnitude(whole, fraction, decimals)
  if text.starts_with("-") { -magnitude } else { magnitude }
}

fn show_number(number: Number, decimals: Decimals) -> Text {
  if decimals == 0 { return "{number}" }
  scale = 10.pow(decimals)
  sign = if number < 0 { "-" } else { "" }
  "{sign}{number.abs() / scale}.{(number.abs() % scale).zero_pad(decimals)}"
}

// The text is a day on the calendar, written as YYYY-MM-DD, and the number is YYYYMMDD.
pub spec fn is_day(text: [u8], number: Int) -> Bool {
  date = time.parsed_date(text) else return false
  text == time.date_text(date)
    and number / 10_000 == date.year
    and number / 100 % 100 == date.month
    and number % 100 == date.day
}

pub proof fn earlier_days_are_lower(a: time.Date, b: time.Date, number_a: Int, number_b: Int) {
  require is_day(time.date_text(a), number_a), is_day(time.date_text(b), number_b)
  claim (number_a < number_b) == (time.epoch_day(a) < time.epoch_day(b))

  time.date_text_round_trip(a, [])
  time.date_text_round_trip(b, [])
}

// What a text stands for. `normalize` is taken as given here, and is only tested.
pub spec fn stands_for(kind: Kind, text: Str, value: Value) -> Bool {
  match kind {
    :number(decimals) => value is :number(number) and is_exactly(text.bytes, number, decimals)
    :date => value is :number(number) and is_day(text.bytes, number)
    :text => value is :text(plain) and plain == normalize(text) and plain != ""
    :one_of(choices) | :any_of(choices) => value is :number(rank)
      and 1 <= rank <= choices.size
      and names.are_same(choices[rank - 1].written, text)
      and every earlier in choices[..rank - 1] { not names.are_same(earlier.written, text) }
  }
}

fn Kind.read(self, text: Str) -> Value? {
  claim if result is some(value) { stands_for(self, text, value) }
  claim if result is none {
    every value: Value { not stands_for(self, text, value) }
  }

  match self {
    :number(decimals) => :number(try read_number(text, decimals))
    :date => {
      date = try time.Date.read(text)
      :number(date.year * 10_000 + date.month * 100 + date.day)
    }
    :text => {
      normalized = normalize(text)
      if normalized.is_empty() { none } else { :text(normalized) }
    }
    :one_of(choices) | :any_of(choices) => {
      position = try names.find(choices, Name(text))
      :number(position + 1)
    }
  }
}

pub fn Kind.description(self) -> Text {
  match self {
    :number(0) => "a whole number of up to {max_digits} digits"
    :number(decimals) =>
      "a number with up to {decimals.with_noun("decimal", "decimals")} ({max_digits} digits in all)"
    :date => "a date such as 2027-01-31"
    :text => "some text"
    :one_of(choices) | :any_of(choices) => "one of {names.join(choices)}"
  }
}

// Reads one value. For an `any of` field, that's one item of the list.
pub fn Field.read(self, text: Str) -> Value {
  claim if succeeds { stands_for(@kind, text, result) }
  claim if fails {
    every value: Value { not stands_for(@kind, text, value) }
  }

  @kind.read(text)
    else fail Mistake { message: "{@name} must be {@kind.description()}, not \"{text}\"" }
}

// Shows a value that this field has read.
pub fn Field.show(self, value: Value) -> Text {
  match (@kind, value) {
    (_, :text(text)) => "\"{text}\""
    (:number(decimals), :number(n)) => show_number(n, decimals)
    (:date, :number(n)) =>
      "{(n / 10_000).zero_pad(4)}-{(n / 100 % 100).zero_pad(2)}-{(n % 100).zero_pad(2)}"
    (:one_of(choices) | :any_of(choices), :number(n)) => choices[n - 1].written
    (:text, :number(_)) => panic("a text field reads only texts")
  }
}
