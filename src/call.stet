// Answers the `call` command: who gets which job, what's left unfilled, and tomorrow's start.
import printf
import unicode
import ./hiring { Outcome, Turn }
import ./jobs { Job, Sheet }
import ./labels { full_label }
import ./roster { Roster }
import ./rotation

fn outcome_words(outcome: Outcome, needed: [Job]) -> Text {
  match outcome {
    :gets(job) => "gets {needed[job].name}"
    :skipped(line) => "is skipped by line {line}"
    :fits_no_job => "fits no job"
    :waits => "waits"
  }
}

fn turn_lines(hall: Roster, needed: [Job], turns: [Turn]) -> Text {
  last = turns.find_last_where(turn => turn.outcome is :gets(_)) else return ""
  var lines = ""
  for at, turn in turns[..last + 1] {
    label = printf.replace_control_chars(full_label(hall, turn.row))
    lines.add("{at + 1}. {label} {outcome_words(turn.outcome, needed)}\n")
  }

  lines
}

fn unfilled_lines(needed: [Job], turns: [Turn]) -> Text {
  var places_left = needed.map(job => Int(job.count))
  for turn in turns {
    if turn.outcome is :gets(job) { places_left[job] -= 1 }
  }

  var lines = ""
  for at, job in needed {
    if places_left[at] > 0 { lines.add("Unfilled: {places_left[at]} {job.name}\n") }
  }

  if lines.is_empty() { "All jobs are filled.\n" } else { lines }
}

// The start is to be given again tomorrow, so it's changed only where it could break the line or
// drive the terminal. A space reads as the same value as a line break.
fn start_line(start: Str) -> Text {
  var shown = ""
  for char in start.chars {
    is_harmless =
      not char.is_unsafe_to_print() or char == '\t' or unicode.is_default_ignorable(char)
    shown.push_char(if is_harmless { char } else if char.is_space() { ' ' } else { '\u{fffd}' })
  }

  "Next start: {shown}\n"
}

pub fn of(hall: Roster, sheet: Sheet) -> Text {
  turns = hiring.fill(hall, sheet)
  var lines = turn_lines(hall, sheet.jobs, turns) + unfilled_lines(sheet.jobs, turns)
  if hall.compiled.rotation is some(today) {
    lines.add(start_line(rotation.next_start(today, hall, turns)))
  }

  lines
}
