// Prints a recipe, in enough detail to build a key by hand or in another program.
import printf
import ./fields { Field }
import ./groups { Group, byte_base, end_of_text, number_base }
import ./keys { early, late, missing_first, missing_last, not_applicable }
import ./order { Rule, Sorting }
import ./recipe { Recipe }
import ./values { Value }
import ./wording

// A part of a key, without the dash before it.
pub fn digits(part: [Group]) -> Text { keys.spell(part).trim_prefix("-") }

fn digits_of(value: Value) -> Text { digits(groups.encode(value)) }

fn choice_codes(choices: [Text], is_descending: Bool) -> Text {
  var codes = List<Text>()
  for position, choice in choices {
    code = groups.encode(:number(position + 1))
    codes.push("{digits(if is_descending { groups.flip(code) } else { code })} for {choice}")
  }

  codes.join(", ")
}

fn value_step(field: Field, is_descending: Bool) -> Text {
  written = match field.kind {
    :number(0) => "{field.name} as a NUMBER"
    :number(decimals) => "{field.name} times {10.pow(decimals)} as a NUMBER"
    :date => "{field.name}, in the form YYYYMMDD, as a NUMBER"
    :text => "{field.name} as TEXT"
    :one_of(choices) => return "Write {choice_codes(choices, is_descending)}."
    :any_of(_) => panic("the parser refuses to order by a list")
  }

  if is_descending { "Write {written}, FLIPPED." } else { "Write {written}." }
}

fn sorting_steps(sorting: Sorting) -> List<Text> {
  field = sorting.field
  var steps = List<Text>()
  if field.presence is :optional {
    mark: Group = if sorting.missing is :first { missing_first } else { missing_last }
    steps.push("If {field.name} is missing, the part is just {digits([mark])}.")
  }

  if sorting.start is some(start) {
    sign = if sorting.is_descending { "<=" } else { ">=" }
    test = "{field.name} {sign} {field.show(start)}"
    steps.push("Begin with {digits([early])} if {test}, and otherwise with {digits([late])}.")
  }

  steps.push(value_step(field, sorting.is_descending))
  steps
}

fn rule_steps(rule: Rule) -> List<Text> {
  var steps = List<Text>()
  if not rule.conditions.is_empty() {
    conditions = wording.of_conditions(rule.conditions)
    steps.push("Go on only if {conditions}. Otherwise the part is just {digits([not_applicable])}.")
  }

  match rule.ordering {
    :by(sorting) => steps.append(sorting_steps(sorting))
    :put(place, condition) => {
      met = digits([if place is :first { early } else { late }])
      unmet = digits([if place is :first { late } else { early }])
      steps.push("Write {met} if {wording.of_condition(condition)}, and otherwise {unmet}.")
    }
  }

  steps
}

fn column_line(field: Field) -> Text {
  kind: Text = match field.kind {
    :number(_) => "a number"
    :date => "a date"
    :text => "a text"
    :one_of(choices) => "one of these choices, from lowest to highest: {choices.join(", ")}"
    :any_of(_) => "a list of choices, with semicolons or commas between them"
  }

  "{field.name} is {kind}."
}

fn glossary() -> Text {
  """
    IF       Only an empty cell is missing, and it meets none of <, <=, > and >=.
             Whoever doesn't meet "is A or B" meets "is not A or B".
             An earlier date is lower. Texts compare by their groups as TEXT, from the left.
             A choice may be in either case, and spaces around it don't count.
    NUMBER   Split its digits into groups of three from the right, and pad the first with
             zeros. Before them, write {number_base} plus the count of groups. Zero has no groups.
             A negative number is the positive one, FLIPPED.
             So 0 is {digits_of(:number(0))}, 1250 is {digits_of(:number(1250))},
             and -1250 is {digits_of(:number(-1250))}.
    TEXT     Use lower case, single spaces and straight quotes, and drop accents. Write
             {byte_base} plus each UTF-8 byte (a is 97), and end with {digits([end_of_text])}.
             So Li is {digits_of(:text("li"))}, and Lin is {digits_of(:text("lin"))}.
    FLIPPED  Take each of the value's groups from 999.
    """
}

pub fn of(compiled: Recipe) -> Text {
  var lines: List<Text> = [
    "A key is the letter K, and then a dash and a part for each rule.",
    "A part is made of three-digit groups, with dots between them.",
    "",
    "Columns",
  ]

  for field in compiled.fields { lines.push("  {column_line(field)}") }
  lines.push("")

  for index, rule in compiled.rules {
    lines.push("Rule {index + 1}: {wording.of_rule(rule)}")
    for step in rule_steps(rule) { lines.push("  {step}") }
    lines.push("")
  }

  "{lines.map(line => printf.replace_control_chars(line)).join("\n")}\n{glossary()}\n"
}
