// Prints a recipe, in enough detail to build a key by hand or in another program.
import printf
import ./conditions { comparing }
import ./fields { Field, normalize }
import ./groups { Group, byte_base, end_of_text, number_base }
import ./keys { early, late, missing_first, missing_last, not_applicable }
import ./names { Name }
import ./order { Rule, Sorting }
import ./recipe { Recipe }
import ./values { Value }
import ./wording

// A part of a key, without the dash before it.
pub fn digits(part: [Group]) -> Text { keys.spell(part).trim_prefix("-") }

fn digits_of(value: Value) -> Text { digits(groups.encode(value)) }

fn choice_codes(choices: [Name], is_descending: Bool) -> Text {
  var codes = List<Text>()
  for position, choice in choices {
    code = groups.encode(:number(position + 1))
    codes.push("{digits(if is_descending { groups.flip(code) } else { code })} for {choice}")
  }

  codes.join(", ")
}

fn value_step(field: Field, is_descending: Bool) -> Text {
  written = match field.kind {
    :number(0) => "{field.name} as a NUMBER"
    :number(decimals) => "{field.name} times {10.pow(decimals)} as a NUMBER"
    :date => "{field.name}, in the form YYYYMMDD, as a NUMBER"
    :text => "{field.name} as TEXT"
    :one_of(choices) => return "Write {choice_codes(choices, is_descending)}."
    :any_of(_) => panic("the parser refuses to order by a list")
  }

  if is_descending { "Write {written}, FLIPPED." } else { "Write {written}." }
}

fn sorting_steps(sorting: Sorting) -> List<Text> {
  field = sorting.field
  var steps = List<Text>()
  if field.presence is :optional {
    mark: Group = if sorting.missing is :first { missing_first } else { missing_last }
    steps.push("If {field.name} is missing, the part is just {digits([mark])}.")
  }

  if sorting.start is some(start) {
    reached = comparing(field, if sorting.is_descending { :at_most } else { :at_least }, start)
    test = wording.of_condition(reached)
    steps.push("Begin with {digits([early])} if {test}, and otherwise with {digits([late])}.")
  }

  steps.push(value_step(field, sorting.is_descending))
  steps
}

fn rule_steps(rule: Rule) -> List<Text> {
  var steps = List<Text>()
  if not rule.conditions.is_empty() {
    needed = wording.of_conditions(rule.conditions)
    steps.push("Go on only if {needed}. Otherwise the part is just {digits([not_applicable])}.")
  }

  match rule.ordering {
    :by(sorting) => steps.append(sorting_steps(sorting))
    :put(place, condition) => {
      met = digits([if place is :first { early } else { late }])
      unmet = digits([if place is :first { late } else { early }])
      steps.push("Write {met} if {wording.of_condition(condition)}, and otherwise {unmet}.")
    }
  }

  steps
}

fn column_line(field: Field) -> Text {
  kind: Text = match field.kind {
    :number(_) => "a number"
    :date => "a date"
    :text => "a text"
    :one_of(choices) => "one of these choices, from lowest to highest: {names.join(choices)}"
    :any_of(_) => "a list of choices, with semicolons or commas between them"
  }

  "{field.name} is {kind}."
}

fn glossary() -> Text {
  """
    IF       Only an empty cell is missing, and it meets none of <, <=, > and >=.
             Whoever doesn't meet "is A or B" meets "is not A or B".
             A choice may be in either case, and spaces around it don't count.
             An earlier date is lower.
    NUMBER   Split its digits into groups of three from the right, and pad the first with
             zeros. Before them, write {number_base} plus the count of groups. Zero has no groups.
             A negative number is the positive one, FLIPPED.
             So 0 is {digits_of(:number(0))}, 1250 is {digits_of(:number(1250))},
             and -1250 is {digits_of(:number(-1250))}.
    FLIPPED  Take each of the value's groups from 999.
    """
}

// The characters for which `fields.normalize` does anything but take off accents. A test follows
// this list for all of Unicode, so it names any that a new toolchain folds differently.
const spellings = """
  SPELLING Write these. U+ begins a character's number, and a dash between two is a range.
           " for “ ” „ \u{2033}; ' for ʻ ʼ ‘ ’ ′; - for ‐ ‑ ‒ – — −; a for ⱥ; ae for æ ǣ ǽ;
           b for ƀ ƃ ɓ; c for ƈ ȼ; d for ð đ ƌ ɖ ɗ; dz for ǆ ǳ; e for ǝ ɇ ə ɛ; f for ƒ;
           ff for ﬀ; ffi for ﬃ; ffl for ﬄ; fi for ﬁ; fl for ﬂ; g for ǥ ɠ ɣ; h for ħ;
           i for ı ɨ ɩ; ij for ĳ; j for ɉ; k for ĸ ƙ; l for ŀ ł ƚ; lj for ǉ;
           n for ŉ ŋ ƞ ɲ; nj for ǌ; o for ø ǿ ɔ ɵ; oe for œ; p for ƥ; q for ɋ; r for ɍ;
           s for ſ ʃ ẛ; ss for ß; t for ŧ ƭ ʈ ⱦ; u for ʉ ʊ; v for ʋ ʌ; y for ƴ ɏ;
           z for ƶ ǯ ȥ ʒ; μ for µ; σ for ς; ϓ for ϓ; ϔ for ϔ; г for ґ;
           й for й; U+0565 U+057E for U+0587; U+0627 for U+0622 U+0623 U+0625;
           U+0643 for U+06A9; U+0648 for U+0624; U+064A for U+0626 U+0649 U+06CC;
           U+06C1 for U+06C2; U+06D2 for U+06D3; U+06D5 for U+06C0; U+10FB for U+1CBB;
           U+10FC for U+1CBC; U+105C9 for U+105C9; U+105E4 for U+105E4;
           0-9 for U+0660-U+0669 U+06F0-U+06F9 U+0966-U+096F U+09E6-U+09EF U+0E50-U+0E59
           U+1040-U+1049; !-~ for U+FF01-U+FF5E; nothing for U+0300-U+036F U+0591-U+05BD
           U+05BF U+05C1 U+05C2 U+05C7 U+0640 U+064B-U+065F U+0670.
  """

fn glossary_for_texts() -> Text {
  """
    TEXT     Make it PLAIN. Write {byte_base} plus each UTF-8 byte (a is 97),
             and end with {digits([end_of_text])}.
             So Li is {digits_of(:text("li"))}, and Lin is {digits_of(:text("lin"))}.
             In an IF, texts compare by these groups, from the left.
    PLAIN    Drop invisible characters (Unicode's default ignorables), and use lower case.
             Join letters that are stored in pieces (Unicode's NFC). Replace each
             character that's listed under SPELLING, and take the accents
             (U+0300-U+036F) off any other letter. Then join pieces again.
             Leave one ordinary space between words, and none at either end.
             So Strauß is {normalize("Strauß")}, and Núñez–Li is {normalize("Núñez–Li")}.
    {spellings}
    """
}

pub fn of(compiled: Recipe) -> Text {
  var lines: List<Text> = [
    "A key is the letter K, and then a dash and a part for each rule.",
    "A part is made of three-digit groups, with dots between them.",
    "Before you begin, drop any spaces around each cell.",
    "",
    "Columns",
  ]

  for field in compiled.fields { lines.push("  {column_line(field)}") }
  lines.push("")

  for index, rule in compiled.rules {
    lines.push("Rule {index + 1}: {wording.of_rule(rule)}")
    for step in rule_steps(rule) { lines.push("  {step}") }
    lines.push("")
  }

  var sections = lines.map(line => printf.replace_control_chars(line))
  sections.push(glossary())
  if compiled.fields.any(field => field.kind is :text) { sections.push(glossary_for_texts()) }
  "{sections.join("\n")}\n"
}
