import server/scenarios
import ./commands { call, printed, refused, with_files }
import ./samples { card, has_crane, hours, skills, under_forty }

fn sheet_of(text: Str) -> Sheet { read(text, [card, hours, skills]) }

fn complaint(text: Str) -> (Int?, Text) {
  _ = sheet_of(text) catch problem { return (problem.line, problem.message) }
  (none, "accepted")
}

// What's said of a line that follows a good one.
fn complaint_about(line: Str) -> Text {
  (number, message) = complaint("need 1 Grúa\n{line}")
  expect number == 2
  message
}

test "needs and skips come in any order, among comments and blank lines" {
  lines: List<Text> = [
    "\u{feff}# Day shift",
    "SKIP IF hours < 40 AND Skills has crane",
    "",
    "Need 002 Crane If skills has crane and hours < 40  # the big one",
    "skip if skills has crane",
    `need 0 "Pier #4,  general"`,
    `need 1000000 "if"`,
  ]

  expect sheet_of(lines.join(each("\n", "\r\n"))) == Sheet {
    jobs: [
      Job { name: Name("Crane"), count: 2, conditions: [has_crane, under_forty] },
      Job { name: Name("Pier #4,  general"), count: 0 },
      Job { name: Name("if"), count: 1_000_000 },
    ],
    skips: [
      Skip { line: 2, conditions: [under_forty, has_crane] },
      Skip { line: 5, conditions: [has_crane] },
    ],
  }
}

test "a prefer line names a job above or below it, in either case" {
  lines: List<Text> = [
    `PREFER " pier #4 " IF hours < 40 AND skills has crane  # and not the crane`,
    "need 1 Grúa",
    `need 0 "Pier #4"`,
    "prefer GRÚA if skills has crane",
    "prefer Grúa if skills has crane",
    "prefer if if hours < 40",
    "need 1 if",
  ]

  expect sheet_of(lines.join("\n")).requests == [
    Request { job: 1, conditions: [under_forty, has_crane] },
    Request { job: 0, conditions: [has_crane] },
    Request { job: 0, conditions: [has_crane] },
    Request { job: 2, conditions: [under_forty] },
  ]
}

test "a prefer line needs a name and a condition" {
  expect complaint_about("prefer") == "expected a job's name, but found the end of the line"
  expect complaint_about("prefer Grúa") == "expected `if`, but found the end of the line"
  expect complaint_about("prefer if card is 7") == "expected `if`, but found `card`"
  expect complaint_about("prefer top handler if card is 7") == "expected `if`, but found `handler`"
}

test "the first unknown job is reported, once every line has been read" {
  expect complaint_about("prefer Grua if card is 7\nprefer gate if card is 7")
    == "no job in this file is named Grua"
  expect complaint("prefer gate if card is 7\nneed 1 yard\nprefer yard")
    == (some(3), "expected `if`, but found the end of the line")
  expect complaint("\nprefer gate if card is 7") == (some(2), "no job in this file is named gate")
}

test "a count is digits, up to a million" {
  count = each("-1", "-0", "+2", "2.0", "1000001", "99999999999999999999", "1_000", "two")
  expect complaint_about("need {count} lasher") == "a job can have 0 to 1000000 places, not {count}"
  expect complaint_about("need 1,000 lasher") == "expected a job's name, but found `,`"
  expect complaint_about("need") == "expected a count of places, but found the end of the line"
}

test "a name can't be repeated in either case, even with no places" {
  expect complaint_about("need 0 GRÚA") == "GRÚA is needed twice"
  expect complaint_about(`need 2 " Grúa "`) == "Grúa is needed twice"
  expect sheet_of("need 1 Grúa\nneed 1 Grua").jobs.size == 2
}

test "a name can't have a control character" {
  name = "a{each("\t", "\u{0}", "\u{1b}", "\u{7f}", "\u{9b}", "\u{202e}")}b"
  expect complaint_about("need 1 \"{name}\"") == "{name} has a control character"
}

test "a mistake in a condition is explained" {
  start = each("need 1 lasher if", "skip if", "skip if card is 7 and", "prefer Grúa if")
  expect complaint_about(start) == "expected a field's name, but found the end of the line"
  expect complaint_about("{start} status is away") == "no field in the rules is named status"
  expect complaint_about("{start} skills has oar").starts_with("skills must be one of")
  expect complaint_about("{start} card is missing").starts_with("card can't be missing")
  expect complaint_about("{start} card is --start") == "expected a value, but found `--start`"
  expect complaint_about("{start} card is 12, 44") == "expected the end of the line, but found `,`"
}

test "any other line is refused" {
  expect complaint_about("by card") == "expected `need`, `skip if` or `prefer`, but found `by`"
  expect complaint_about("field x: text")
    == "expected `need`, `skip if` or `prefer`, but found `field`"
  expect complaint_about("skip card is 7") == "expected `if`, but found `card`"
  expect complaint_about("need 2") == "expected a job's name, but found the end of the line"
  expect complaint_about("need 2 top handler")
    == "expected the end of the line, but found `handler`"
  expect complaint_about("need 2 pier#4").starts_with("`#` touches `pier`")
  expect complaint_about("# away\rskip if card is 7") == "a line has to end with LF or CR LF"
}

test "a file with no need is refused" {
  expect complaint(each("", "# need 1 crane\n", "skip if card is 7"))
    == (none, "there's no job to fill. Add a line such as `need 2 crane`")
}

test "a # in a job's name doesn't take its conditions" with scenarios {
  rules = "field card: unique number\nfield skills: any of crane, lasher\nby card\n"
  rows = "card,skills\n1,\n2,crane\n"
  with_files(rules, rows, () => {
    expect call(["# Day shift", "need 1 crane #2 if skills has crane"]) == refused(
      "today.jobs:2: `#` touches what follows it. "
        + "Put a space after it for a comment, or quotes around a name or a value with `#` in it"
    )
    expect call([`need 1 "crane #2" if skills has crane`])
      == printed(["1. card 1 fits no job", "2. card 2 gets crane #2", "All jobs are filled."])
  })
}

test "wherever a numbered name is typed in a line, it keeps its conditions or is refused" {
  start = each("need 1 lasher if", `need 1 "Pier 4" if`, "skip if", "prefer gate if")
  var line: Text = "{start} skills has crane and hours < 40"
  line.insert(each(1..=line.size), each("#2", " #2", " #B ", " ## "))
  sheet = sheet_of("need 1 gate\n{line}") catch problem {
    expect problem.line == 2
    return
  }

  kept = sheet.jobs.flat_map(job => job.conditions)
    + sheet.skips.flat_map(skip => skip.conditions)
    + sheet.requests.flat_map(request => request.conditions)
  expect (line, kept) == (line, [has_crane, under_forty])
}
