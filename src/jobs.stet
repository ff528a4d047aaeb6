// Reads a jobs file, which has one `need`, `skip` or `prefer` on each line. README.md has the
// grammar.
import ./clauses { Scope, has_control_char }
import ./fields { Field }
import ./mistakes { Mistake, Problem }
import ./names { Name, Named }
import ./order { Condition }
import ./tokens { Tokens }

const max_count = 1_000_000

pub type Count = Int where 0 <= it <= max_count

pub data Job { name: Name, count: Count, conditions: List<Condition> = [] }

pub Job is Named {
  fn own_name(self) -> read Name { @name }
}

pub data Skip { line: Int, conditions: List<Condition> }

// Whoever meets the conditions asks for the job, which is a position among the sheet's jobs.
pub data Request { job: Int, conditions: List<Condition> }

// Each list is in the file's order.
pub data Sheet { jobs: List<Job> = [], skips: List<Skip> = [], requests: List<Request> = [] }

// A `prefer` line as it's written. Its job may be further down the file.
data Prefer { line: Int, name: Name, conditions: List<Condition> }

fn parse_count(edit line: Tokens) -> Count {
  text = line.next_text("a count of places")
  if text.parse_digits(10) is some(number) and Count.of(number) is some(count) { return count }
  fail Mistake { message: "a job can have 0 to {max_count} places, not {text}" }
}

fn parse_name(edit line: Tokens, earlier: [Job]) -> Name {
  name = line.next_name("a job's name")
  if has_control_char(name.written) { fail Mistake { message: "{name} has a control character" } }
  if names.find(earlier, name) is not none { fail Mistake { message: "{name} is needed twice" } }
  name
}

fn Sheet.add_line(
  edit self,
  edit prefers: List<Prefer>,
  number: Int,
  edit line: Tokens,
  scope: Scope,
) {
  if line.eat("need") {
    count = parse_count(edit line)
    name = parse_name(edit line, @jobs)
    conditions: List<Condition> = if line.eat("if") { scope.conditions(edit line) } else { [] }
    @jobs.push(Job { name, count, conditions })
  } else if line.eat("skip") {
    line.demand("if")
    @skips.push(Skip { line: number, conditions: scope.conditions(edit line) })
  } else if line.eat("prefer") {
    name = line.next_name("a job's name")
    line.demand("if")
    prefers.push(Prefer { line: number, name, conditions: scope.conditions(edit line) })
  } else {
    fail line.expected("`need`, `skip if` or `prefer`")
  }
}

pub fn read(text: Str, declared: [Field]) -> Sheet {
  scope = Scope { declared, place: "in the rules" }
  var sheet = Sheet {}, prefers = List<Prefer>()
  tokens.read_lines(text, (number, edit line) => {
    sheet.add_line(edit prefers, number, edit line, scope)
  })

  for prefer in prefers {
    job = names.find(sheet.jobs, prefer.name)
      else fail Problem { line: prefer.line, message: "no job in this file is named {prefer.name}" }
    sheet.requests.push(Request { job, conditions: prefer.conditions })
  }

  if sheet.jobs.is_empty() {
    fail Problem {
      line: none,
      message: "there's no job to fill. Add a line such as `need 2 crane`",
    }
  }

  sheet
}
