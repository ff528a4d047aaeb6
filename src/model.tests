// Goes from the text of generated rules and rosters to what's printed, and compares that with a
// plain model of the order. This covers the parsing and printing on either side of the proofs.
import csv
import ./clerk { Clerk }
import ./explain
import ./instructions
import ./listing
import ./parse
import ./recipe { Recipe }
import ./roster

table Class | rank: Int {
  steady    | 1
  extra     | 2
  casual    | 3
}

table Hours  | cell: Str | tenths: Int? {
  missing    | ""        | none
  zero       | "-0"      | 0
  owing_much | "-100"    | -1000
  owing      | "-99.9"   | -999
  few        | "9.50"    | 95
  many       | "100"     | 1000
}

table Name | cell: Str | plain: Str {
  li       | "Li"      | "li"
  li_again | "LÍ"      | "li"
  li_na    | "Li  Na"  | "li na"
  lin      | "lin"     | "lin"
  roy      | "Roy"     | "roy"
}

data Person { class: Class, hours: Hours, name: Name, drives_crane: Bool, card: i16 }

table Question  | text: Str {
  is_steady     | "class is steady"
  is_registered | "class is not casual"
  has_crane     | "skills has crane"
  lacks_crane   | "skills lacks crane"
  is_owing      | "hours < 0.0"
  is_not_owing  | "hours >= 0.0"
  has_no_hours  | "hours is missing"
}

fn Person.answers(self, question: Question) -> Bool {
  match question {
    :is_steady => @class is :steady
    :is_registered => @class is not :casual
    :has_crane => @drives_crane
    :lacks_crane => not @drives_crane
    :is_owing => @hours is :owing | :owing_much
    :is_not_owing => @hours is :zero | :few | :many
    :has_no_hours => @hours is :missing
  }
}

table Column | start: Str | start_rank: Int {
  class      | "extra"    | 2
  hours      | "-99.9"    | -999
  name       | "Lin"      | 3
  card       | "2"        | 2
}

fn Person.rank(self, column: Column) -> Int? {
  match column {
    :class => @class.rank
    :hours => @hours.tenths
    :name => Name.all.count(other => other.plain < @name.plain)
    :card => Int(@card)
  }
}

type Action =
  | sort(column: Column, is_descending: Bool, rotates: Bool, missing_first: Bool)
  | split(question: Question, go_first: Bool)

data Step { one: Question?, another: Question?, action: Action }

fn Step.questions(self) -> List<Question> { [@one, @another].filter_map(question => question) }

fn Step.line(self) -> Text {
  var line = @questions().map(question => question.text).join(" and ")
  if not line.is_empty() { line = "when {line}: " }
  match @action {
    :split(question, go_first) =>
      line += "{if go_first { "first" } else { "last" }} if {question.text}"
    :sort(column, is_descending, rotates, missing_first) => {
      line += "by {column.name} {if is_descending { "descending" } else { "ascending" }}"
      if rotates { line += " rotating from {column.start}" }
      if column is :hours {
        line += if missing_first { ", missing first" } else { ", missing last" }
      }
    }
  }

  line
}

// Lower goes first. A rotation is the distance from its start, around a circle of a million.
fn Action.score(self, person: Person) -> Int {
  match self {
    :split(question, go_first) => if person.answers(question) == go_first { 0 } else { 1 }
    :sort(column, is_descending, rotates, missing_first) => {
      rank = person.rank(column) else return if missing_first { -2_000_000 } else { 2_000_000 }
      sign = if is_descending { -1 } else { 1 }
      if rotates { (sign * (rank - column.start_rank)).floor_mod(1_000_000) } else { sign * rank }
    }
  }
}

fn deciding_step(steps: [Step], a: Person, b: Person) -> Int {
  steps.find_where(step => {
    step.questions().all(question => a.answers(question) and b.answers(question))
      and step.action.score(a) != step.action.score(b)
  }) else panic("their cards differ")
}

const declarations = """
  field card: unique number
  field class: one of steady, extra, casual
  field hours: optional number with 1 decimal
  field name: text
  field skills: any of winch, crane
  """

const by_card = Step { one: none, another: none, action: :sort(:card, false, false, false) }

fn compiled(steps: [Step]) -> Recipe? {
  book = parse.rulebook("{declarations}\n{steps.map(step => step.line()).join("\n")}")
  recipe.compile(book.fields, book.rules) catch _ { return none }
}

// Mends refused rules in the way that the refusals advise.
fn mended(drafts: [Step]) -> List<Step> {
  var steps = List<Step>()
  for draft in drafts {
    if compiled(steps + [draft, by_card]) is none {
      for question in draft.questions() {
        steps.push(Step { ..by_card, action: :split(question, true) })
      }
    }

    steps.push(draft)
  }

  steps + [by_card]
}

fn hall_of(steps: [Step], people: Map<Text, Person>) -> roster.Roster {
  var text = "card,class,hours,name,skills\n"
  for card, person in people {
    skills = if person.drives_crane { "crane;winch" } else { "winch" }
    text += "{card},{person.class.name},{person.hours.cell},{person.name.cell},{skills}\n"
  }

  roster.read(text, compiled(steps) else panic("mended rules are accepted"))
}

test "the order and the deciding rules match the model" (drafts: List<Step>, drawn: List<Person>) {
  steps = mended(drafts)
  people = Map.of(drawn, person => ("{person.card}", person))
  hall = hall_of(steps, people)
  rows = csv.rows(listing.as_csv(hall), ',')
  expect rows[1..].map(row => row[1]).sorted() == people.keys().sorted()

  for later in 2..rows.size {
    b = people[rows[later][1]]
    for earlier in 1..later {
      a = people[rows[earlier][1]]
      at = deciding_step(steps, a, b)
      expect steps[at].action.score(a) < steps[at].action.score(b)
      expect rows[earlier][0] < rows[later][0]
      if earlier == later - 1 {
        expect explain.between(hall, "{b.card}", "{a.card}")
          .contains("(card {b.card}).\nRule {at + 1},")
      }
    }
  }
}

test "following the printed recipe gives the printed key" (drafts: List<Step>, person: Person) {
  hall = hall_of(mended(drafts), Map.of_pairs([("{person.card}", person)]))
  Clerk(instructions.of(hall.compiled)).check_keys(listing.as_csv(hall))
}
