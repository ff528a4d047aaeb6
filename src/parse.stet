// Reads a rules file, which has one field or one rule on each line. README.md has the grammar.
import ./conditions { Comparison, among, comparing }
import ./fields { Decimals, Field, Kind, Presence, have_own_names }
import ./mistakes { Mistake, Problem }
import ./names { Name }
import ./order { Condition, Ordering, Place, Rule, Sorting, reads_only }
import ./tokens { Tokens }
import ./values { Value, max_digits }

type Parser {
  start: Text?,             // the value of --start
  start_rule: Int? = none,  // the position of the first rule that uses it
  declared: List<Field> = [],
  rules: List<Rule> = [],
}
  claim have_own_names(@declared)
  claim every rule in @rules { reads_only(rule, @declared) }

fn demand_printable(text: Str) {
  if text.char_list().any(char => char.is_unsafe_to_print()) {
    fail Mistake { message: "{text} has a control character, which the recipe can't print" }
  }
}

fn read_value(field: Field, text: Str) -> Value {
  value = field.read(text)
  demand_printable(field.show(value))
  value
}

fn parse_choices(edit line: Tokens) -> List<Name> {
  line.demand("of")
  var choices = List<Name>()
  loop {
    choice = line.next_text("a choice")
    demand_printable(choice)
    if names.find(choices, choice) is not none {
      fail Mistake { message: "{choice} is listed twice" }
    }

    if choice.has(';') or choice.has(',') {
      fail Mistake { message: "a choice can't have `;` or `,` in it, as \"{choice}\" does" }
    }

    choices.push(Name(choice))
    if not line.eat(",") { return choices }
  }
}

fn parse_decimals(edit line: Tokens) -> Decimals {
  if not line.eat("with") { return 0 }
  count = line.next_text("how many decimals")
  if count.parse_digits(10) is some(number) and Decimals.of(number) is some(decimals) {
    if not line.eat("decimal") { line.demand("decimals") }
    return decimals
  }

  fail Mistake { message: "a number can have 0 to {max_digits} decimals, not {count}" }
}

fn parse_kind(edit line: Tokens) -> Kind {
  if line.eat("number") { return :number(parse_decimals(edit line)) }
  if line.eat("date") { return :date }
  if line.eat("text") { return :text }
  if line.eat("one") { return :one_of(parse_choices(edit line)) }
  if line.eat("any") { return :any_of(parse_choices(edit line)) }
  fail line.expected("`number`, `date`, `text`, `one of` or `any of`")
}

fn parse_presence(edit line: Tokens) -> Presence {
  if line.eat("unique") { :unique } else if line.eat("optional") { :optional } else { :required }
}

fn parse_place(edit line: Tokens) -> Place? {
  if line.eat("first") { :first } else if line.eat("last") { :last } else { none }
}

pub fn find_field(declared: [Field], name: Str) -> Field? {
  declared.first_where(field => names.are_same(field.name, name))
}

fn Parser.declaration(self, edit line: Tokens) -> Field {
  claim if succeeds {
    every field in @declared { field.name != result.name }
  }

  name = line.next_text("a field's name")
  demand_printable(name)
  if find_field(@declared, name) is not none {
    fail Mistake { message: "{name} is declared twice" }
  }

  line.demand(":")
  presence = parse_presence(edit line)
  kind = parse_kind(edit line)
  if kind is :any_of(_) and presence is not :required {
    fail Mistake {
      message: "an `any of` field may always be empty, and isn't marked {presence.name}",
    }
  }

  Field { name, kind, presence }
}

fn Parser.field(self, edit line: Tokens) -> Field {
  name = line.next_text("a field's name")
  find_field(@declared, name)
    else fail Mistake { message: "no field above this line is named {name}" }
}

fn demand_optional(field: Field) {
  if field.presence is not :optional {
    fail Mistake { message: "{field.name} can't be missing, since it isn't declared optional" }
  }
}

// Reads what follows `is`.
fn parse_alternatives(edit line: Tokens, field: Field) -> Condition {
  claim if succeeds { result.field == field }

  is_negated = line.eat("not")
  var listed = List<Value>(), or_missing = false
  loop {
    if line.eat("missing") {
      demand_optional(field)
      or_missing = true
    } else {
      listed.push(read_value(field, line.next_value("a value")))
    }

    if not line.eat("or") { return among(field, listed, or_missing, is_negated) }
  }
}

// Reads what follows the field's name in a condition.
pub fn condition_on(field: Field, edit line: Tokens) -> Condition {
  claim if succeeds { result.field == field }

  if field.kind is :any_of(_) {
    is_negated = line.eat("lacks")
    if not is_negated and not line.eat("has") { fail line.expected("`has` or `lacks`") }
    return Condition {
      field,
      test: :has(read_value(field, line.next_value("a value"))),
      is_negated,
    }
  }

  if line.eat("is") { return parse_alternatives(edit line, field) }

  for comparison in Comparison.all {
    if line.eat(comparison.sign) {
      return comparing(field, comparison, read_value(field, line.next_value("a value")))
    }
  }

  fail line.expected("`is`, `is not`, `<`, `<=`, `>` or `>=`")
}

fn Parser.condition(self, edit line: Tokens) -> Condition {
  claim if succeeds { @declared.has(result.field) }

  field = @field(edit line)
  condition_on(field, edit line)
}

fn Parser.rotation_start(edit self, edit line: Tokens, field: Field) -> Value {
  line.demand("from")
  if not line.eat("--start") {
    return read_value(field, line.next_value("a value or `--start`"))
  }

  if @start_rule is none { @start_rule = @rules.size }
  start = @start else fail Mistake { message: "give the {field.name} to rotate from, with --start" }
  read_value(field, start) catch mistake { fail Mistake { message: "--start: {mistake.message}" } }
}

fn Parser.sorting(edit self, edit line: Tokens) -> Sorting {
  field = @field(edit line)
  if field.kind is :any_of(_) {
    fail Mistake { message: "a list has no order. Write `first if {field.name} has ...`" }
  }

  var sorting = Sorting { field }
  if not line.eat("ascending") { sorting.is_descending = line.eat("descending") }
  _ = line.eat(",")
  if line.eat("rotating") {
    sorting.start = @rotation_start(edit line, field)
    _ = line.eat(",")
  }

  if line.eat("missing") {
    demand_optional(field)
    sorting.missing = parse_place(edit line) else fail line.expected("`first` or `last`")
  } else if field.presence is :optional {
    fail line.expected("`missing first` or `missing last`, since {field.name} is optional")
  }

  sorting
}

fn Parser.ordering(edit self, edit line: Tokens) -> Ordering {
  if line.eat("by") { return :by(@sorting(edit line)) }
  place = parse_place(edit line) else fail line.expected("a rule: `by`, `first if` or `last if`")
  line.demand("if")
  :put(place, @condition(edit line))
}

fn Parser.conditions(self, edit line: Tokens) -> List<Condition> {
  claim if succeeds {
    every condition in result { @declared.has(condition.field) }
  }

  if not line.eat("when") { return [] }
  var conditions: List<Condition> = [@condition(edit line)]
  while line.eat("and") { conditions.push(@condition(edit line)) }
  line.demand(":")
  conditions
}

fn Parser.add_line(edit self, number: Int, edit line: Tokens) {
  if line.eat("field") {
    @declared.push(@declaration(edit line))
  } else {
    conditions = @conditions(edit line)
    ordering = @ordering(edit line)
    @rules.push(Rule { line: number, conditions, ordering })
  }
}

// `start_rule` is the position of the first rule that's `rotating from --start`.
pub data Rulebook { fields: List<Field>, rules: List<Rule>, start_rule: Int? }

pub fn rulebook(text: Str, start: Text? = none) -> Rulebook {
  claim if succeeds { have_own_names(result.fields) }
  claim if succeeds {
    every rule in result.rules { reads_only(rule, result.fields) }
  }

  var parser = Parser { start }
  tokens.read_lines(text, (number, edit line) => parser.add_line(number, edit line))

  if start is not none and parser.start_rule is none {
    fail Problem {
      line: none,
      message: "--start was given, but no rule is `rotating from --start`",
    }
  }

  Rulebook { fields: parser.declared, rules: parser.rules, start_rule: parser.start_rule }
}
