// Goes from the text of generated rules and rosters to what's printed, and compares that with a
// plain model of the order. This covers the parsing and printing on either side of the proofs.
import csv
import time
import ./clerk { Clerk }
import ./explain
import ./instructions
import ./listing
import ./parse
import ./recipe
import ./roster { Roster }
import ./samples { roster_of }

table Class | cell: Str     | rank: Int {
  steady    | "steady"      | 1
  extra     | "Extra Board" | 2
  casual    | "casual"      | 3
}

table Hours  | cell: Str | tenths: Int? {
  missing    | ""        | none
  zero       | "-0"      | 0
  owing_much | "-100"    | -1000
  owing      | "-99.9"   | -999
  few        | "9.50"    | 95
  many       | "100"     | 1000
}

table Name   | cell: Str | rank: Int {
  li         | "Li"      | 1
  li_again   | "LÍ"      | 1
  li_na      | "Li  Na"  | 2
  li_dash_na | "Li–Na"   | 3
  lin        | "lin"     | 4
  ross       | "Roß"     | 5
  roy        | "Roy"     | 6
}

table Since | cell: Str    | rank: Int? {
  missing   | ""           | none
  long_ago  | "0099-12-31" | 1
  year_end  | "2023-12-31" | 2
  january   | "2024-01-31" | 3
  leap_day  | "2024-02-29" | 4
  march     | "2024-03-01" | 5
  far_off   | "9999-12-31" | 6
}

table Skills | cell: Str {
  neither    | ""
  winch      | "winch"
  crane      | "crane"
  both       | "crane;winch"
}

data Person { class: Class, hours: Hours, name: Name, since: Since, skills: Skills, card: i16 }

table Column | declaration: Str {
  class      | `one of steady, "extra board", casual`
  hours      | "optional number with 1 decimal"
  name       | "text"
  nickname   | "optional text"
  since      | "optional date"
  card       | "unique number"
  badge      | "unique text"
  sworn      | "unique date"
}

// A cell, and a number that ranks it in its column. A missing value has no rank.
data Entry { cell: Text, rank: Int? }

fn Person.entry(self, column: Column) -> Entry {
  match column {
    :class => Entry { cell: @class.cell, rank: @class.rank }
    :hours => Entry { cell: @hours.cell, rank: @hours.tenths }
    :nickname if @name is :lin => Entry { cell: "", rank: none }
    :name | :nickname => Entry { cell: @name.cell, rank: @name.rank }
    :since => Entry { cell: @since.cell, rank: @since.rank }
    :card => Entry { cell: "{@card}", rank: Int(@card) }

    // These two are unique since the card is, but each has an order of its own.
    :badge => {
      var rank = 0
      for byte in "{@card}".pad_end(6).bytes { rank = rank * 64 + Int(byte) }
      Entry { cell: "B{@card}", rank }
    }
    :sworn => Entry { cell: "{time.Date.from_day_number(-Int(@card))}", rank: -Int(@card) }
  }
}

// Rules borrow their values from a person, so that somebody is often right at a limit.
fn Person.literal(self, column: Column) -> Text {
  entry = @entry(column)
  if entry.rank is none {
    "missing"
  } else if entry.cell.has(' ') {
    "\"{entry.cell}\""
  } else {
    entry.cell
  }
}

const typical = Person {
  class: :extra,
  hours: :owing,
  name: :li_na,
  since: :leap_day,
  skills: :both,
  card: 2,
}

// A limit or a start can't be missing.
fn Person.or_typical(self, column: Column) -> Person {
  if @entry(column).rank is none { typical } else { self }
}

fn Person.limit_rank(self, column: Column) -> Int {
  @or_typical(column).entry(column).rank else panic("the typical person has every value")
}

table Sign | text: Str {
  less     | "<"
  at_most  | "<="
  greater  | ">"
  at_least | ">="
}

type Skill = winch | crane

type Question =
  | compares(column: Column, sign: Sign, limit: Person)
  | matches(column: Column, one: Person, other: Person?, is_wanted: Bool)
  | knows(skill: Skill, is_wanted: Bool)

fn Question.written(self) -> Text {
  match self {
    :compares(column, sign, limit) =>
      "{column.name} {sign.text} {limit.or_typical(column).literal(column)}"
    :matches(column, one, other, is_wanted) => {
      rest: Text = if other is some(person) { " or {person.literal(column)}" } else { "" }
      "{column.name} {if is_wanted { "is" } else { "is not" }} {one.literal(column)}{rest}"
    }
    :knows(skill, is_wanted) => "skills {if is_wanted { "has" } else { "lacks" }} {skill.name}"
  }
}

fn Person.answers(self, question: Question) -> Bool {
  match question {
    :compares(column, sign, limit) => {
      rank = @entry(column).rank else return false
      match sign {
        :less => rank < limit.limit_rank(column)
        :at_most => rank <= limit.limit_rank(column)
        :greater => rank > limit.limit_rank(column)
        :at_least => rank >= limit.limit_rank(column)
      }
    }
    :matches(column, one, other, is_wanted) =>
      [one, other else one].any(each => each.entry(column).rank == @entry(column).rank) == is_wanted
    :knows(skill, is_wanted) => @skills.cell.contains(skill.name) == is_wanted
  }
}

type Action =
  | sort(column: Column, is_descending: Bool, start: Person?, missing_first: Bool)
  | split(question: Question, go_first: Bool)

data Step { one: Question?, another: Question?, action: Action }

fn Step.questions(self) -> List<Question> { [@one, @another].filter_map(question => question) }

fn Step.line(self) -> Text {
  var line = @questions().map(question => question.written()).join(" and ")
  if not line.is_empty() { line = "when {line}: " }
  match @action {
    :split(question, go_first) =>
      line += "{if go_first { "first" } else { "last" }} if {question.written()}"
    :sort(column, is_descending, start, missing_first) => {
      line += "by {column.name} {if is_descending { "descending" } else { "ascending" }}"
      if start is some(person) {
        line += " rotating from {person.or_typical(column).literal(column)}"
      }

      if column.declaration.starts_with("optional") {
        line += if missing_first { ", missing first" } else { ", missing last" }
      }
    }
  }

  line
}

const circle = 1 << 40  // wider than any column's ranks

// Lower goes first. A rotation is the distance from its start, around the circle.
fn Action.score(self, person: Person) -> Int {
  match self {
    :split(question, go_first) => if person.answers(question) == go_first { 0 } else { 1 }
    :sort(column, is_descending, start, missing_first) => {
      rank = person.entry(column).rank else return if missing_first { -circle } else { circle }
      sign = if is_descending { -1 } else { 1 }
      first = start else return sign * rank
      (sign * (rank - first.limit_rank(column))).floor_mod(circle)
    }
  }
}

fn deciding_step(steps: [Step], a: Person, b: Person) -> Int {
  steps.find_where(step => {
    step.questions().all(question => a.answers(question) and b.answers(question))
      and step.action.score(a) != step.action.score(b)
  }) else panic("their cards differ")
}

fn for_everyone(take action: Action) -> Step { Step { one: none, another: none, action } }

const by_card: Step = for_everyone(:sort(:card, false, none, false))

type Unique = Column where it is :card | :badge | :sworn

data Closing { column: Unique, is_descending: Bool, start: Person? }

fn rules_file(steps: [Step]) -> Text {
  var lines: List<Text> = ["field skills: any of winch, crane"]
  for column in Column.all { lines.push("field {column.name}: {column.declaration}") }
  (lines + steps.map(step => step.line())).join("\n")
}

fn is_refused(steps: [Step]) -> Bool {
  book = parse.rulebook(rules_file(steps))
  _ = recipe.compile(book) catch _ { return true }
  false
}

// Mends refused rules in the way that the refusals advise.
fn mended(drafts: [Step], closing: Closing) -> List<Step> {
  var steps = List<Step>()
  for draft in drafts {
    if is_refused(steps + [draft, by_card]) {
      for question in draft.questions() { steps.push(for_everyone(:split(question, true))) }
    }

    steps.push(draft)
  }

  steps + [for_everyone(:sort(closing.column, closing.is_descending, closing.start, false))]
}

fn Person.cells(self) -> List<Text> {
  Column.all.map(column => @entry(column).cell) + [@skills.cell]
}

fn roster_file(people: [Person], padding: Str = "") -> Text {
  var text = "{Column.all.map(column => column.name).join(",")},skills\n"
  for person in people {
    text += "{person.cells().map(cell => "{padding}{cell}{padding}").join(",")}\n"
  }

  text
}

fn check_why(hall: Roster, steps: [Step], ahead: Person, behind: Person, keys: [Text]) {
  :sort(id, _, _, _) = steps[steps.size - 1].action else panic("the last rule is a `by`")
  (first, second) = (ahead.entry(id).cell, behind.entry(id).cell)
  at = deciding_step(steps, ahead, behind)
  explanation = explain.between(hall, second, first)
  expect explanation.starts_with(
    "{ahead.name.cell} ({id.name} {first}) goes before {behind.name.cell} ({id.name} {second}).\n"
      + "Rule {at + 1},"
  )
  expect explain.between(hall, first, second) == explanation

  [_, outcomes, key_lines] = explanation.split_text("\n\n").map(section => section.lines())
    else panic("it has three sections")
  expect outcomes.size == at + 2 and outcomes[at + 1].ends_with("decides")
  for index, step in steps[..at] {
    applies = step.questions().all(question => ahead.answers(question))
    expect outcomes[index + 1].ends_with(if applies { "tied" } else { "doesn't apply" })
  }

  for index, key in keys {
    expect key_lines[index + 1].words().list()[2..].join(" ")
      == "{key.split('-').list()[at + 1]} {key}"
  }
}

fn check_order(steps: [Step], people: [Person]) {
  hall = roster_of(rules_file(steps), roster_file(people))
  keyed = listing.as_csv(hall)
  expect listing.as_csv(roster_of(rules_file(steps), roster_file(people.reversed()))) == keyed

  rows = csv.rows(keyed, ',')[1..]
  called: List<Person> = rows.map(row => {
    people.first_where(person => person.cells() == row[1..]) else panic("a row was changed")
  })

  expect called.sorted_by(person => person.card) == people.sorted_by(person => person.card)

  for later, b in called {
    for earlier, a in called[..later] {
      action = steps[deciding_step(steps, a, b)].action
      expect action.score(a) < action.score(b)
      expect rows[earlier][0] < rows[later][0]
      if earlier == later - 1 {
        check_why(hall, steps, a, b, [rows[earlier][0], rows[later][0]])
      }
    }
  }
}

fn check_recipe(steps: [Step], people: [Person]) {
  for padding in ["", " \u{a0}"] {
    hall = roster_of(rules_file(steps), roster_file(people, padding))
    Clerk(instructions.of(hall.compiled)).check_keys(listing.as_csv(hall))
  }
}

test "the order and the deciding rules match the model" (
  drafts: List<Step>,
  closing: Closing,
  drawn: List<Person>,
) {
  // Each has a twin who differs only in the unique fields, so that late rules get to decide.
  twins = drawn.map(person => Person { ..person, card: person.card +% 9 })
  check_order(
    mended(drafts, closing),
    Map.of(twins + drawn, person => (person.card, person)).values(),
  )
}

test "following the printed recipe gives the printed key" (
  drafts: List<Step>,
  closing: Closing,
  person: Person,
) {
  check_recipe(mended(drafts, closing), [person])
}

// Between them, these people have every value in the tables above.
fn crew() -> List<Person> {
  cards: List<i16> = [2, -1000, 1000, 0, 10, -1, 999]
  List.filled_by(cards.size, index => Person {
    class: Class.all[index % Class.all.size],
    hours: Hours.all[index % Hours.all.size],
    name: Name.all[index],
    since: Since.all[index],
    skills: Skills.all[index % Skills.all.size],
    card: cards[index],
  })
}

fn check_alone(action: Action) {
  steps = [for_everyone(action), by_card]
  check_order(steps, crew())
  check_recipe(steps, crew())
}

test "every condition, on every kind of column and at every value" {
  column = each(Column.all)
  for person in crew() {
    for sign in Sign.all { check_alone(:split(:compares(column, sign, person), true)) }
    for is_wanted in [true, false] {
      check_alone(:split(:matches(column, person, none, is_wanted), true))
      check_alone(:split(:matches(column, person, typical, is_wanted), false))
    }
  }
}

test "having or lacking each skill" {
  check_alone(:split(:knows(each(Skill.all), each(true, false)), each(true, false)))
}

test "every way to order by a column, from every start" {
  (column, is_descending, missing_first) = (each(Column.all), each(true, false), each(true, false))
  check_alone(:sort(column, is_descending, none, missing_first))
  for start in crew() {
    check_alone(:sort(column, is_descending, start, missing_first))
  }
}
