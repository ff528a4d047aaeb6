// Reads a jobs file, which has one `need` or one `skip` on each line. README.md has the grammar.
import text_search
import ./fields { Field, Mistake }
import ./order { Condition }
import ./parse { Problem }
import ./tokens { Tokens }

const max_count = 1_000_000

pub type Count = Int where 0 <= it <= max_count

pub data Job { name: Text, count: Count, conditions: List<Condition> = [] }
pub data Skip { line: Int, conditions: List<Condition> }

// Both lists are in the file's order.
pub data Sheet { jobs: List<Job> = [], skips: List<Skip> = [] }

// Reads what follows `if`.
fn parse_conditions(edit line: Tokens, declared: [Field]) -> List<Condition> {
  var conditions = List<Condition>()
  loop {
    name = line.next_text("a field's name")
    field = parse.find_field(declared, name)
      else fail Mistake { message: "no field in the rules is named {name}" }
    conditions.push(parse.condition_on(field, edit line))
    if not line.eat("and") { return conditions }
  }
}

fn parse_count(edit line: Tokens) -> Count {
  text = line.next_text("a count of places")
  if text.parse_digits(10) is some(number) and Count.of(number) is some(count) { return count }
  fail Mistake { message: "a job can have 0 to {max_count} places, not {text}" }
}

fn parse_name(edit line: Tokens, earlier: [Job]) -> Text {
  name = line.next_text("a job's name")
  if name.char_list().any(char => char.is_unsafe_to_print()) {
    fail Mistake { message: "{name} has a control character" }
  }

  if earlier.any(job => text_search.equals_no_case(job.name, name)) {
    fail Mistake { message: "{name} is needed twice" }
  }

  name
}

fn Sheet.add_line(edit self, number: Int, text: Str, declared: [Field]) {
  var line = Tokens(text)
  if line.is_at_end() { return }
  if line.eat("need") {
    count = parse_count(edit line)
    name = parse_name(edit line, @jobs)
    conditions: List<Condition> = if line.eat("if") {
      parse_conditions(edit line, declared)
    } else {
      []
    }

    @jobs.push(Job { name, count, conditions })
  } else if line.eat("skip") {
    line.demand("if")
    @skips.push(Skip { line: number, conditions: parse_conditions(edit line, declared) })
  } else {
    fail line.expected("`need` or `skip if`")
  }

  if not line.is_at_end() { fail line.expected("the end of the line") }
}

pub fn read(text: Str, declared: [Field]) -> Sheet {
  var sheet = Sheet {}
  for index, line in text.trim_prefix("\u{feff}").lines() {
    sheet.add_line(index + 1, line, declared) catch mistake {
      fail Problem { line: index + 1, message: mistake.message }
    }
  }

  if sheet.jobs.is_empty() {
    fail Problem {
      line: none,
      message: "there's no job to fill. Add a line such as `need 2 crane`",
    }
  }

  sheet
}
