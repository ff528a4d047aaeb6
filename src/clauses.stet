// Reads what rules files and jobs files have in common: fields' names, values and conditions.
import ./conditions { Comparison, among, comparing }
import ./fields { Field }
import ./mistakes { Mistake }
import ./names
import ./order { Condition }
import ./tokens { Tokens }
import ./values { Value }

// The fields that a line may name. `place` says where they're declared, as in "in the rules".
pub data Scope { declared: [Field], place: Str }

pub fn has_control_char(text: Str) -> Bool {
  text.char_list().any(char => char.is_unsafe_to_print())
}

pub fn demand_printable(text: Str) {
  if has_control_char(text) {
    fail Mistake { message: "{text} has a control character, which the recipe can't print" }
  }
}

pub fn read_value(field: Field, text: Str) -> Value {
  value = field.read(text)
  demand_printable(field.show(value))
  value
}

pub fn demand_optional(field: Field) {
  if field.presence is not :optional {
    fail Mistake { message: "{field.name} can't be missing, since it isn't declared optional" }
  }
}

// Reads what follows `is`.
fn parse_alternatives(edit line: Tokens, field: Field) -> Condition {
  claim if succeeds { result.field == field }

  is_negated = line.eat("not")
  var listed = List<Value>(), or_missing = false
  loop {
    if line.eat("missing") {
      demand_optional(field)
      or_missing = true
    } else {
      listed.push(read_value(field, line.next_value("a value")))
    }

    if not line.eat("or") { return among(field, listed, or_missing, is_negated) }
  }
}

// Reads what follows the field's name in a condition.
fn condition_on(field: Field, edit line: Tokens) -> Condition {
  claim if succeeds { result.field == field }

  if field.kind is :any_of(_) {
    is_negated = line.eat("lacks")
    if not is_negated and not line.eat("has") { fail line.expected("`has` or `lacks`") }
    return Condition {
      field,
      test: :has(read_value(field, line.next_value("a value"))),
      is_negated,
    }
  }

  if line.eat("is") { return parse_alternatives(edit line, field) }

  for comparison in Comparison.all {
    if line.eat(comparison.sign) {
      return comparing(field, comparison, read_value(field, line.next_value("a value")))
    }
  }

  fail line.expected("`is`, `is not`, `<`, `<=`, `>` or `>=`")
}

pub fn Scope.field(self, edit line: Tokens) -> Field {
  name = line.next_name("a field's name")
  at = names.find(@declared, name)
    else fail Mistake { message: "no field {@place} is named {name}" }
  @declared[at]
}

pub fn Scope.condition(self, edit line: Tokens) -> Condition {
  claim if succeeds { @declared.has(result.field) }

  field = @field(edit line)
  condition_on(field, edit line)
}

// Reads one condition, or several with `and` between them.
pub fn Scope.conditions(self, edit line: Tokens) -> List<Condition> {
  claim if succeeds {
    every condition in result { @declared.has(condition.field) }
  }

  var listed: List<Condition> = [@condition(edit line)]
  while line.eat("and") { listed.push(@condition(edit line)) }
  listed
}
