// Reads a jobs file, which has one `need`, `skip` or `prefer` on each line. README.md has the
// grammar.
import ./fields { Field }
import ./mistakes { Mistake, Problem }
import ./names { Name }
import ./order { Condition }
import ./parse
import ./tokens { Tokens }

const max_count = 1_000_000

pub type Count = Int where 0 <= it <= max_count

pub data Job { name: Name, count: Count, conditions: List<Condition> = [] }
pub data Skip { line: Int, conditions: List<Condition> }

// Whoever meets the conditions asks for the job, which is a position among the sheet's jobs.
pub data Request { job: Int, conditions: List<Condition> }

// Each list is in the file's order.
pub data Sheet { jobs: List<Job> = [], skips: List<Skip> = [], requests: List<Request> = [] }

// A `prefer` line as it's written. Its job may be further down the file.
data Prefer { line: Int, name: Text, conditions: List<Condition> }

// Reads what follows `if`.
fn parse_conditions(edit line: Tokens, declared: [Field]) -> List<Condition> {
  var conditions = List<Condition>()
  loop {
    name = line.next_text("a field's name")
    field = parse.find_field(declared, name)
      else fail Mistake { message: "no field in the rules is named {name}" }
    conditions.push(parse.condition_on(field, edit line))
    if not line.eat("and") { return conditions }
  }
}

fn parse_count(edit line: Tokens) -> Count {
  text = line.next_text("a count of places")
  if text.parse_digits(10) is some(number) and Count.of(number) is some(count) { return count }
  fail Mistake { message: "a job can have 0 to {max_count} places, not {text}" }
}

fn find_job(needed: [Job], name: Str) -> Int? {
  wanted = Name(name)
  needed.find_where(job => job.name.is_same_as(wanted))
}

fn parse_name(edit line: Tokens, earlier: [Job]) -> Name {
  name = line.next_text("a job's name")
  if name.char_list().any(char => char.is_unsafe_to_print()) {
    fail Mistake { message: "{name} has a control character" }
  }

  if find_job(earlier, name) is not none { fail Mistake { message: "{name} is needed twice" } }

  Name(name)
}

fn Sheet.add_line(
  edit self,
  edit prefers: List<Prefer>,
  number: Int,
  edit line: Tokens,
  declared: [Field],
) {
  if line.eat("need") {
    count = parse_count(edit line)
    name = parse_name(edit line, @jobs)
    conditions: List<Condition> = if line.eat("if") {
      parse_conditions(edit line, declared)
    } else {
      []
    }

    @jobs.push(Job { name, count, conditions })
  } else if line.eat("skip") {
    line.demand("if")
    @skips.push(Skip { line: number, conditions: parse_conditions(edit line, declared) })
  } else if line.eat("prefer") {
    name = line.next_text("a job's name")
    line.demand("if")
    prefers.push(Prefer { line: number, name, conditions: parse_conditions(edit line, declared) })
  } else {
    fail line.expected("`need`, `skip if` or `prefer`")
  }
}

pub fn read(text: Str, declared: [Field]) -> Sheet {
  var sheet = Sheet {}, prefers = List<Prefer>()
  tokens.read_lines(text, (number, edit line) => {
    sheet.add_line(edit prefers, number, edit line, declared)
  })

  for prefer in prefers {
    job = find_job(sheet.jobs, prefer.name)
      else fail Problem { line: prefer.line, message: "no job in this file is named {prefer.name}" }
    sheet.requests.push(Request { job, conditions: prefer.conditions })
  }

  if sheet.jobs.is_empty() {
    fail Problem {
      line: none,
      message: "there's no job to fill. Add a line such as `need 2 crane`",
    }
  }

  sheet
}
