// A clerk, who builds a key from the printed recipe and a worker's cells. The clerk never sees the
// rules, calls none of the program's code, and follows no convention that the recipe doesn't state.
import csv
import unicode

type Kind = number | date | text | ranked(List<Text>) | list

pub type Clerk { kinds: Map<Text, Kind>, rules: List<List<Text>>, spellings: Map<Char, Text> }

// A worker's cells, by their headings.
type Cells = Map<Text, Text>

// The code below follows these words, so a change to them needs a change to it.
const conventions: List<Text> = [
  "A key is the letter K, and then a dash and a part for each rule.",
  "A part is made of three-digit groups, with dots between them.",
  "Before you begin, drop any spaces around each cell.",
  "Only an empty cell is missing, and it meets none of <, <=, > and >=.",
  `Whoever doesn't meet "is A or B" meets "is not A or B".`,
  "An earlier date is lower.",
  "A choice may be in either case, and spaces around it don't count.",
  "Split its digits into groups of three from the right, and pad the first with zeros.",
  "Before them, write 500 plus the count of groups. Zero has no groups.",
  "A negative number is the positive one, FLIPPED.",
  "Take each of the value's groups from 999.",
]

const text_conventions: List<Text> = [
  "Make it PLAIN. Write 100 plus each UTF-8 byte (a is 97), and end with 001.",
  "In an IF, texts compare by these groups, from the left.",
  "Drop invisible characters (Unicode's default ignorables), and use lower case.",
  "Join letters that are stored in pieces (Unicode's NFC).",
  "Replace each character that's listed under SPELLING,",
  "and take the accents (U+0300-U+036F) off any other letter. Then join pieces again.",
  "Leave one ordinary space between words, and none at either end.",
]

// How a choice looks in capitals, which is the same for either case. Both I and İ are capitals of
// i.
fn capitals(choice: Str) -> Text { unicode.nfc(unicode.upper(choice)).replace("İ", "I") }

fn kind_of(description: Str) -> Kind {
  match description {
    "a number" => :number
    "a date" => :date
    "a text" => :text
    "a list of choices, with semicolons or commas between them" => :list
    else => {
      choices = description.strip_prefix("one of these choices, from lowest to highest: ")
        else panic("not a kind of column")
      :ranked(choices.split_text(", ").map(choice => capitals(choice)))
    }
  }
}

fn char_named(name: Str) -> Char {
  hex = name.strip_prefix("U+") else return name.char_list()[0]
  Char.of(u32(hex.parse_digits(16) else panic("not a number"))) else panic("not a character")
}

// Lists the characters in a text such as "æ U+0587 0-9".
fn chars_in(names: Str) -> List<Char> {
  var chars = List<Char>()
  for name in names.words() {
    ends: List<Char> = if name == "-" { ['-'] } else { name.split('-').map(char_named) }
    for code in Int(ends[0])..=Int(ends[ends.size - 1]) {
      chars.push(Char.of(u32(code)) else panic("not a character"))
    }
  }

  chars
}

fn spellings_in(list: Str) -> Map<Char, Text> {
  var spellings = Map<Char, Text>()
  for entry in list.split_text("; ") {
    (written, some(typed)) = entry.cut_text(" for ") else panic("not a spelling")
    for index, char in chars_in(typed) {
      spellings[char] = if written == "nothing" {
        ""
      } else if written.size > 1 and written.has('-') {
        range = chars_in(written)
        "{range[index % range.size]}"
      } else if written.starts_with("U+") {
        chars_in(written).map(each => "{each}").join("")
      } else {
        written
      }
    }
  }

  spellings
}

pub fn Clerk.new(printed: Str) -> Clerk {
  unwrapped = printed.words().list().join(" ")
  for convention in conventions { expect unwrapped.contains(convention) }

  var clerk = Clerk { kinds: Map(), rules: [], spellings: Map() }
  for paragraph in printed.split_text("\n\n") {
    lines: List<Text> = paragraph.lines()[1..].map(line => line.trim().trim_suffix("."))
    if paragraph.starts_with("Rule ") { clerk.rules.push(lines) }
    if not paragraph.starts_with("Columns") { continue }
    for line in lines {
      (name, some(description)) = line.cut_text(" is ") else panic("not a column")
      clerk.kinds[name] = kind_of(description)
    }
  }

  if clerk.kinds.values().has(:text) {
    for convention in text_conventions { expect unwrapped.contains(convention) }
    (_, some(list)) = unwrapped.cut_text("a dash between two is a range. ") else panic("no list")
    clerk.spellings = spellings_in(list.trim_suffix("."))
  }

  clerk
}

fn flipped(groups: [Int]) -> List<Int> { groups.map(group => 999 - group) }

fn groups_in(digits: Str) -> List<Int> {
  digits.split('.').map(group => group.to_int() else panic("not a group"))
}

fn as_number(number: Int) -> List<Int> {
  if number < 0 { return flipped(as_number(-number)) }
  if number == 0 { return [500] }
  groups = groups_in(number.with_commas().replace(",", "."))
  [500 + groups.size] + groups
}

// Multiplies by moving the point, which must leave a whole number.
fn shifted(number: Str, places: Int) -> Int {
  (whole, fraction) = number.cut('.')
  digits = (fraction else "").pad_end(places, '0')
  expect digits[places..].bytes.all(digit => digit == '0')
  "{whole}{digits[..places]}".to_int() else panic("not a number")
}

fn is_accent(char: Char) -> Bool { char is '\u{300}'..='\u{36f}' }

fn without_accents(char: Char) -> Text {
  pieces = unicode.nfd("{char}").char_list()
  if not (unicode.is_letter(char) and pieces.any(is_accent)) { return "{char}" }
  pieces.filter(piece => not is_accent(piece)).map(piece => "{piece}").join("")
}

pub fn Clerk.plain(self, typed: Str) -> Text {
  var visible = "", letters = ""
  for char in typed.chars {
    if not unicode.is_default_ignorable(char) { visible.push_char(char) }
  }

  for char in unicode.nfc(unicode.lower(visible)).chars {
    letters += @spellings.get(char) else without_accents(char)
  }

  unicode.words(unicode.nfc(letters)).join(" ")
}

fn Clerk.as_text(self, typed: Str) -> List<Int> {
  @plain(typed).bytes.map(byte => 100 + Int(byte)) + [1]
}

// Gives something that compares as the value does. The tests' numbers have under three decimals.
fn Clerk.measure(self, column: Str, value: Str) -> List<Int> {
  match @kinds[column] {
    :number => [shifted(value, 3)]
    :date => groups_in(value.replace("-", "."))
    :text => @as_text(value)
    :ranked(choices) => [choices.find(capitals(value)) else panic("not a choice")]
    :list => panic("lists aren't compared")
  }
}

fn unquoted(value: Str) -> Str { value.trim_prefix("\"").trim_suffix("\"") }

fn lists(cell: Str, choice: Str) -> Bool {
  cell.replace(",", ";").split(';').any(item => capitals(item.trim()) == capitals(choice))
}

fn Clerk.meets(self, cells: Cells, clause: Str) -> Bool {
  (column, some(test)) = clause.cut(' ') else panic("not a condition")
  (verb, some(value)) = test.cut(' ') else panic("not a condition")
  cell = cells[column]
  if verb == "has" { return lists(cell, unquoted(value)) }
  if verb == "lacks" { return not lists(cell, unquoted(value)) }
  if verb == "is" {
    if value.strip_prefix("not ") is some(rest) { return not @meets(cells, "{column} is {rest}") }
    return value.split_text(" or ").any(option => {
      if option == "missing" { return cell.is_empty() }
      not cell.is_empty() and @measure(column, cell) == @measure(column, unquoted(option))
    })
  }

  if cell.is_empty() { return false }
  (own, limit) = (@measure(column, cell), @measure(column, unquoted(value)))
  match verb {
    "<" => own < limit
    "<=" => own <= limit
    ">" => own > limit
    ">=" => own >= limit
    else => panic("not a comparison")
  }
}

fn Clerk.written(self, cells: Cells, instruction: Str) -> List<Int> {
  if instruction.strip_suffix(", FLIPPED") is some(rest) { return flipped(@written(cells, rest)) }
  if instruction.strip_suffix(" as TEXT") is some(column) { return @as_text(cells[column]) }
  if instruction.strip_suffix(", in the form YYYYMMDD, as a NUMBER") is some(column) {
    return as_number(shifted(cells[column].replace("-", ""), 0))
  }

  if instruction.strip_suffix(" as a NUMBER") is some(amount) {
    (column, factor) = amount.cut_text(" times ")
    return as_number(shifted(cells[column], (factor else "1").count("0")))
  }

  if instruction.cut_text(", and otherwise ") is (first, some(other)) {
    (digits, some(clause)) = first.cut_text(" if ") else panic("no condition")
    return groups_in(if @meets(cells, clause) { digits } else { other.trim_prefix("with ") })
  }

  // What's left is a list such as "501.001 for A, 501.002 for B".
  for entry in instruction.split_text(", ") {
    (digits, some(choice)) = entry.cut_text(" for ") else panic("not an instruction")
    if @kinds.any((column, kind) => kind is :ranked(_) and lists(cells[column], choice)) {
      return groups_in(digits)
    }
  }

  panic("the worker's choice isn't listed")
}

fn Clerk.part(self, cells: Cells, steps: [Text]) -> List<Int> {
  var part = List<Int>()
  for step in steps {
    (sentence, whole_part) = step.cut_text(" the part is just ")
    if whole_part is some(digits) {
      goes_on = match sentence.strip_prefix("Go on only if ") {
        some(rest) =>
          rest.trim_suffix(". Otherwise").split_text(" and ").all(each => @meets(cells, each))
        none => not @meets(cells, sentence.trim_prefix("If ").trim_suffix(","))
      }

      if not goes_on { return groups_in(digits) }
    } else {
      part.append(@written(cells, step.trim_prefix("Begin with ").trim_prefix("Write ")))
    }
  }

  part
}

fn Clerk.key(self, cells: Cells) -> Text {
  parts = @rules.map(steps => @part(cells, steps).map(group => group.zero_pad(3)).join("."))
  "K-{parts.join("-")}"
}

// Builds each key of a keyed roster by hand, from the cells beside it.
pub fn Clerk.check_keys(self, keyed: Str) {
  rows = csv.rows(keyed, ',')
  expect rows.size > 1
  for row in rows[1..] {
    var cells = Cells()
    for position in 1..row.size { cells[rows[0][position]] = unicode.trim(row[position]) }
    expect @key(cells) == row[0]
  }
}
