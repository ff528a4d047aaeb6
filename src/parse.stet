// Reads a rules file, which has one field or one rule on each line. README.md has the grammar.
import ./clauses { Scope, demand_optional, demand_printable, read_value }
import ./fields { Decimals, Field, Kind, Presence, have_own_names }
import ./mistakes { Mistake, Problem }
import ./names { Name }
import ./order { Condition, Ordering, Place, Rule, Sorting, reads_only }
import ./recipe { Rotation, Rulebook }
import ./tokens { Tokens }
import ./values { Value, max_digits }

type Parser {
  start: Text?,  // the value of --start
  declared: List<Field> = [],
  rules: List<Rule> = [],
  rotation: Rotation? = none,
}
  claim have_own_names(@declared)
  claim every rule in @rules { reads_only(rule, @declared) }

fn parse_choices(edit line: Tokens) -> List<Name> {
  line.demand("of")
  var choices = List<Name>()
  loop {
    choice = line.next_name("a choice")
    demand_printable(choice.written)
    if names.find(choices, choice) is not none {
      fail Mistake { message: "{choice} is listed twice" }
    }

    if choice.written.has(';') or choice.written.has(',') {
      fail Mistake { message: "a choice can't have `;` or `,` in it, as \"{choice}\" does" }
    }

    choices.push(choice)
    if not line.eat(",") { return choices }
  }
}

fn parse_decimals(edit line: Tokens) -> Decimals {
  if not line.eat("with") { return 0 }
  count = line.next_text("how many decimals")
  if count.parse_digits(10) is some(number) and Decimals.of(number) is some(decimals) {
    if not line.eat("decimal") { line.demand("decimals") }
    return decimals
  }

  fail Mistake { message: "a number can have 0 to {max_digits} decimals, not {count}" }
}

fn parse_kind(edit line: Tokens) -> Kind {
  if line.eat("number") { return :number(parse_decimals(edit line)) }
  if line.eat("date") { return :date }
  if line.eat("text") { return :text }
  if line.eat("one") { return :one_of(parse_choices(edit line)) }
  if line.eat("any") { return :any_of(parse_choices(edit line)) }
  fail line.expected("`number`, `date`, `text`, `one of` or `any of`")
}

fn parse_presence(edit line: Tokens) -> Presence {
  if line.eat("unique") { :unique } else if line.eat("optional") { :optional } else { :required }
}

fn parse_place(edit line: Tokens) -> Place? {
  if line.eat("first") { :first } else if line.eat("last") { :last } else { none }
}

fn Parser.scope(self) -> Scope { Scope { declared: @declared, place: "above this line" } }

fn Parser.declaration(self, edit line: Tokens) -> Field {
  claim if succeeds {
    every field in @declared { not field.name.is_same_as(result.name) }
  }

  name = line.next_name("a field's name")
  demand_printable(name.written)
  if names.find(@declared, name) is not none {
    fail Mistake { message: "{name} is declared twice" }
  }

  line.demand(":")
  presence = parse_presence(edit line)
  kind = parse_kind(edit line)
  if kind is :any_of(_) and presence is not :required {
    fail Mistake {
      message: "an `any of` field may always be empty, and isn't marked {presence.name}",
    }
  }

  Field { name, kind, presence }
}

// Reads what follows `rotating`. For `from --start`, it also returns that start as it was given.
fn Parser.rotation_start(self, edit line: Tokens, field: Field) -> (Value, Text?) {
  line.demand("from")
  if not line.eat("--start") {
    return (read_value(field, line.next_value("a value or `--start`")), none)
  }

  given = @start else fail Mistake { message: "give the {field.name} to rotate from, with --start" }
  value = read_value(field, given) catch mistake {
    fail Mistake { message: "--start: {mistake.message}" }
  }

  (value, given)
}

// Reads what follows `by`. If it rotates from --start, it also returns that start as it was given.
fn Parser.sorting(self, edit line: Tokens) -> (Sorting, Text?) {
  field = @scope().field(edit line)
  if field.kind is :any_of(_) {
    fail Mistake { message: "a list has no order. Write `first if {field.name} has ...`" }
  }

  var sorting = Sorting { field }, given: Text? = none
  if not line.eat("ascending") { sorting.is_descending = line.eat("descending") }
  _ = line.eat(",")
  if line.eat("rotating") {
    (start, text) = @rotation_start(edit line, field)
    sorting.start = start
    given = text
    _ = line.eat(",")
  }

  if line.eat("missing") {
    demand_optional(field)
    sorting.missing = parse_place(edit line) else fail line.expected("`first` or `last`")
  } else if field.presence is :optional {
    fail line.expected("`missing first` or `missing last`, since {field.name} is optional")
  }

  (sorting, given)
}

// Reads `first if` or `last if`, and the condition.
fn Parser.placing(self, edit line: Tokens) -> Ordering {
  place = parse_place(edit line) else fail line.expected("a rule: `by`, `first if` or `last if`")
  line.demand("if")
  :put(place, @scope().condition(edit line))
}

fn Parser.when_clause(self, edit line: Tokens) -> List<Condition> {
  claim if succeeds {
    every condition in result { @declared.has(condition.field) }
  }

  if not line.eat("when") { return [] }
  conditions = @scope().conditions(edit line)
  line.demand(":")
  conditions
}

fn Parser.add_rule(edit self, number: Int, edit line: Tokens) {
  conditions = @when_clause(edit line)
  if not line.eat("by") {
    @rules.push(Rule { line: number, conditions, ordering: @placing(edit line) })
    return
  }

  (sorting, given) = @sorting(edit line)
  rule = Rule { line: number, conditions, ordering: :by(sorting) }
  if @rotation is none and given is some(start) { @rotation = Rotation(rule, sorting.field, start) }
  @rules.push(rule)
}

fn Parser.add_line(edit self, number: Int, edit line: Tokens) {
  if line.eat("field") {
    @declared.push(@declaration(edit line))
  } else {
    @add_rule(number, edit line)
  }
}

pub fn rulebook(text: Str, start: Text? = none) -> Rulebook {
  claim if succeeds { have_own_names(result.fields) }
  claim if succeeds {
    every rule in result.rules { reads_only(rule, result.fields) }
  }

  var parser = Parser { start }
  tokens.read_lines(text, (number, edit line) => parser.add_line(number, edit line))

  if start is not none and parser.rotation is none {
    fail Problem {
      line: none,
      message: "--start was given, but no rule is `rotating from --start`",
    }
  }

  Rulebook { fields: parser.declared, rules: parser.rules, rotation: parser.rotation }
}
