// Goes from the text of generated rosters and jobs files to what `call` prints, and compares that
// with a plain model of "Jobs" in README.md. This covers the parsing and printing around the
// matching.
import random
import ./call
import ./jobs
import ./samples { roster_of }
import ./trial

data Person { card: Int, is_casual: Bool, has_crane: Bool, has_winch: Bool, gang: Int? }

table Demand | words: Str {
  crane      | "skills has crane"
  winch      | "skills has winch"
  no_crane   | "skills lacks crane"
  casual     | "class is casual"
  high_gang  | "gang >= 2"
  some_cards | "card is 1 or 4"
}

fn Person.meets(self, demands: [Demand]) -> Bool {
  demands.all(demand => match demand {
    :crane => @has_crane
    :winch => @has_winch
    :no_crane => not @has_crane
    :casual => @is_casual
    :high_gang => @gang is some(gang) and gang >= 2
    :some_cards => @card is 1 | 4
  })
}

// Equal gangs are written differently, to show whose cell is printed.
fn Person.gang_cell(self) -> Text { @gang.map(gang => gang.zero_pad(@card)) else "" }

fn Person.row(self) -> Text {
  class = if @is_casual { "casual" } else { "A" }
  skills = "{if @has_crane { "crane" } else { "" }};{if @has_winch { "winch" } else { "" }}"
  "{@card},{class},{skills}, {@gang_cell()} \n"
}

// A job is known by the position of its `need` among the lines.
type Kind = need(count: Int) | skip | prefer(job: Int)

data Line { kind: Kind, demands: List<Demand> }

fn Line.places(self) -> Int {
  if @kind is :need(count) { count } else { 0 }
}

fn Line.text(self, number: Int) -> Text {
  start: Text = match @kind {
    :need(count) => "need {count} job{number}"
    :skip => "skip"
    :prefer(job) => "prefer JOB{job + 1}"
  }

  if @demands.is_empty() { return "{start}\n" }
  "{start} if {@demands.map(demand => demand.words).join(" and ")}\n"
}

data Day { people: List<Person>, lines: List<Line>, start: Int, is_descending: Bool }

fn Day.printed(self) -> Text {
  rules = """
    field card: unique number
    field class: one of A, casual
    field skills: any of crane, winch
    field gang: optional number
    by class
    first if skills has winch
    when class is casual: by gang {if @is_descending { "descending" } else { "" }} rotating from --start, missing first
    by card
    """
  rows = "card,class,skills,gang\n" + @people.map(person => person.row()).join("")
  hall = roster_of(rules, rows, "{@start}")
  needs = List.filled_by(@lines.size, at => @lines[at].text(at + 1)).join("")
  call.of(hall, jobs.read(needs, hall.compiled.fields))
}

// How many steps around the rotation someone is, if they're in it. Gangs are below 10.
fn Day.distance(self, person: Person) -> Int? {
  if not person.is_casual { return none }
  ahead = (try person.gang) - @start
  (if @is_descending { -ahead } else { ahead }).floor_mod(10)
}

fn Day.skipping_line(self, person: Person) -> Int? {
  1 + (try @lines.find_where(line => line.kind is :skip and person.meets(line.demands)))
}

fn Day.fitting(self, person: Person) -> List<Int> {
  if @skipping_line(person) is not none { return [] }
  List
    .filled_by(@lines.size, at => at)
    .filter(at => @lines[at].places() > 0 and person.meets(@lines[at].demands))
}

fn Day.asked_by(self, person: Person) -> List<Int> {
  @lines.filter_map(line => if line.kind is :prefer(job) and person.meets(line.demands) {
    some(job)
  } else {
    none
  })
}

fn Day.next_start(self, working: [Person], waiting: [Person]) -> Text {
  first_to_work = working.filter_map(person => @distance(person)).min() else return "{@start}"
  in_rotation = waiting.filter(person => @distance(person) is not none)
  others = in_rotation.filter(person => @distance(person) != first_to_work)
  in_line = if others.is_empty() { in_rotation } else { others }
  for steps in 0..10 {
    if in_line.first_where(person => @distance(person) == steps) is some(next) {
      return next.gang_cell()
    }
  }

  "{@start}"
}

fn Day.expected(self) -> Text {
  called = @people.sorted_by(p => (p.is_casual, not p.has_winch, @distance(p) else -1, p.card))
  fits = called.map(person => @fitting(person))
  counts = @lines.map(line => line.places())
  plan = trial.hand_out(fits, called.map(person => @asked_by(person)), counts)

  var text = "", working = List<Person>(), waiting = List<Person>()
  for at, person in called {
    var words = "fits no job"
    if @skipping_line(person) is some(line) {
      words = "is skipped by line {line}"
    } else if plan[at] is some(job) {
      words = "gets job{job + 1}"
      working.push(person)
    } else if not fits[at].is_empty() {
      words = "waits"
      waiting.push(person)
    }

    if plan[at..].any(job => job is not none) { text += "{at + 1}. card {person.card} {words}\n" }
  }

  for at, count in counts {
    left = count - plan.count(job => job == at)
    if left > 0 { text += "Unfilled: {left} job{at + 1}\n" }
  }

  if working.size == counts.sum() { text += "All jobs are filled.\n" }
  "{text}Next start: {@next_start(working, waiting)}\n"
}

fn random_line(edit rng: random.Rng, kind: Kind) -> Line {
  size = if kind is :need(_) { rng.below(3) } else { 1 + rng.below(2) }
  Line { kind, demands: List.filled_by(size, _ => Demand.all[rng.below(Demand.all.size)]) }
}

fn random_day(edit rng: random.Rng, has_requests: Bool) -> Day {
  var people = List.filled_by(rng.below(10), at => Person {
    card: at + 1,
    is_casual: rng.below(4) > 0,
    has_crane: rng.below(2) == 0,
    has_winch: rng.below(2) == 0,
    gang: if rng.below(5) == 0 { none } else { rng.below(4) },
  })

  var kinds = List.filled_by(1 + rng.below(4), _ => Kind.need(rng.below(3)))
  kinds.grow_by(rng.below(3), :skip)
  if has_requests { kinds.grow_by(1 + rng.below(6), :prefer(0)) }
  rng.shuffle(edit people)
  rng.shuffle(edit kinds)

  // Only now is it known where the jobs are.
  needs = List.filled_by(kinds.size, at => at).filter(at => kinds[at] is :need(_))
  for edit kind in kinds {
    if kind is :prefer(_) { kind = :prefer(needs[rng.below(needs.size)]) }
  }

  lines = kinds.map(kind => random_line(edit rng, kind))
  Day { people, lines, start: rng.below(5), is_descending: rng.below(2) == 0 }
}

test "the whole call agrees with a plain model" (seed: u32) {
  var rng = random.new(Int(seed))
  for _ in 0..10 {
    day = random_day(edit rng, has_requests: false)
    expect day.printed() == day.expected()
  }
}

test "so does a call in which workers ask for jobs" (seed: u32) {
  var rng = random.new(Int(seed))
  for _ in 0..20 {
    day = random_day(edit rng, has_requests: true)
    expect day.printed() == day.expected()
  }
}
