// Goes down the order of calls, and says what becomes of each worker.
import ./lineup
import ./jobs { Sheet }
import ./matching { filled, keeps_jobs, keeps_workers }
import ./order { Condition, Worker, holds }
import ./roster { Roster }

pub type Outcome =
  | gets(job: Int)  // a position among the sheet's jobs
  | skipped(line: Int)
  | fits_no_job
  | waits

// `row` is the worker's position in the roster.
pub data Turn { row: Int, outcome: Outcome }

spec fn all_hold(conditions: [Condition], worker: Worker) -> Bool {
  every condition in conditions { holds(condition, worker) }
}

spec fn is_skipped(sheet: Sheet, worker: Worker) -> Bool {
  any skip in sheet.skips { all_hold(skip.conditions, worker) }
}

spec fn fits_job(sheet: Sheet, worker: Worker, at: Int) -> Bool {
  job = sheet.jobs.get(at) else return false
  not is_skipped(sheet, worker) and job.count > 0 and all_hold(job.conditions, worker)
}

// The worker asks for this job in one of the first few `prefer` lines.
spec fn asks_for(sheet: Sheet, worker: Worker, job: Int, lines: Int) -> Bool {
  lines <= sheet.requests.size and any at in 0..lines {
    sheet.requests[at].job == job and all_hold(sheet.requests[at].conditions, worker)
  }
}

// A worker who could have `other` is rightly given this job instead. If they asked for the other,
// they asked for this one no later. If they didn't ask for this one, it's no later in the file.
spec fn is_no_worse(sheet: Sheet, worker: Worker, job: Int, other: Int) -> Bool {
  (every lines in 0..sheet.requests.size + 1 {
    if asks_for(sheet, worker, other, lines) { asks_for(sheet, worker, job, lines) }
  }) and (asks_for(sheet, worker, job, sheet.requests.size) or job <= other)
}

// A worker who has no job is given the true reason.
spec fn is_true_of(outcome: Outcome, sheet: Sheet, worker: Worker) -> Bool {
  fits_any = any job in 0..sheet.jobs.size { fits_job(sheet, worker, job) }
  match outcome {
    :gets(job) => fits_job(sheet, worker, job)
    :skipped(line) => any at in 0..sheet.skips.size {
      sheet.skips[at].line == line
        and all_hold(sheet.skips[at].conditions, worker)
        and every before in 0..at { not all_hold(sheet.skips[before].conditions, worker) }
    }
    :fits_no_job => not is_skipped(sheet, worker) and not fits_any
    :waits => fits_any
  }
}

spec fn job_in(outcome: Outcome) -> Int? {
  if outcome is :gets(job) { job } else { none }
}

// A way of handing out the jobs has one job or none for each turn. Nobody has one that they don't
// fit, and no job has more than its count.
spec fn is_allowed(plan: [Int?], hall: Roster, sheet: Sheet, turns: [Turn]) -> Bool {
  plan.size == turns.size
    and (every at in 0..plan.size {
      if plan[at] is some(job) {
        hall.workers.get(turns[at].row) is some(worker) and fits_job(sheet, worker, job)
      }
    })
    and every job in 0..sheet.jobs.size {
      plan.count(given => given == job) <= sheet.jobs[job].count
    }
}

fn meets_all(worker: Worker, conditions: [Condition]) -> Bool {
  claim result == all_hold(conditions, worker)

  conditions.all(condition => worker.meets(condition))
}

fn skipping_line(sheet: Sheet, worker: Worker) -> Int? {
  sheet.skips.first_where(skip => meets_all(worker, skip.conditions))?.line
}

fn fitting_jobs(sheet: Sheet, worker: Worker) -> List<Int> {
  claim every job: Int { result.has(job) == fits_job(sheet, worker, job) }
  claim every at in 0..result.size {
    every before in 0..at { result[before] < result[at] }
  }

  if skipping_line(sheet, worker) is not none { return [] }
  var fitting = List<Int>()
  for at, job in sheet.jobs {
    invariant every earlier: Int {
      fitting.has(earlier) == (earlier < at and fits_job(sheet, worker, earlier))
    }

    if job.count > 0 and meets_all(worker, job.conditions) { fitting.push(at) }
  }

  fitting
}

// The jobs that a worker fits, in the order that they try them: those that they asked for, and then
// the rest.
fn jobs_to_try(sheet: Sheet, worker: Worker) -> List<Int> {
  claim every job: Int { result.has(job) == fits_job(sheet, worker, job) }
  claim every at in 0..result.size {
    every before in 0..at + 1 { is_no_worse(sheet, worker, result[before], result[at]) }
  }

  fitting = fitting_jobs(sheet, worker)
  var asked = List<Int>()
  for at, request in sheet.requests {
    invariant every job: Int {
      asked.has(job) == (fitting.has(job) and asks_for(sheet, worker, job, at))
    }

    invariant every j in 0..asked.size {
      every i in 0..j + 1 { is_no_worse(sheet, worker, asked[i], asked[j]) }
    }

    if meets_all(worker, request.conditions) and fitting.has(request.job) {
      asked.push_unique(request.job)
    }
  }

  asked + fitting.filter(job => not asked.has(job))
}

fn outcome_of(sheet: Sheet, worker: Worker, fitting: [Int], given: Int?) -> Outcome {
  proved require every job: Int { fitting.has(job) == fits_job(sheet, worker, job) }
  proved require if given is some(job) { fitting.has(job) }
  claim job_in(result) == given and is_true_of(result, sheet, worker)

  if given is some(job) { return :gets(job) }
  if not fitting.is_empty() { return :waits }
  if skipping_line(sheet, worker) is some(line) { :skipped(line) } else { :fits_no_job }
}

// Returns a turn for everyone on the roster, in the order of calls.
pub fn fill(hall: Roster, sheet: Sheet) -> List<Turn> {
  claim if lineup.of(hall.compiled, hall.workers) returns lined_up {
    result.size == lined_up.size
      and every at in 0..result.size { result[at].row == lined_up[at].row }
  }

  claim every turn in result {
    0 <= turn.row < hall.workers.size and is_true_of(turn.outcome, sheet, hall.workers[turn.row])
  }

  // Nobody gets two jobs, a job that they don't fit, or work while skipped. No job is overfilled.
  spec chosen = result.map(turn => job_in(turn.outcome))
  claim every j in 0..result.size {
    every i in 0..j { result[i].row != result[j].row }
  }

  claim is_allowed(chosen, hall, sheet, result)

  // No other way fills more places.
  claim every other: List<Int?> {
    if is_allowed(other, hall, sheet, result) { filled(other) <= filled(chosen) }
  }

  // Nobody waits who could work by moving others, or by replacing someone later.
  claim every other: List<Int?> {
    every at in 0..result.size {
      if is_allowed(other, hall, sheet, result) and keeps_workers(other, chosen, at) {
        if chosen[at] is none { other[at] is none }
      }
    }
  }

  // Nobody could have a job that they'd try sooner, while those ahead keep theirs and the rest
  // still work.
  claim every other: List<Int?> {
    every at in 0..result.size {
      if is_allowed(other, hall, sheet, result)
          and keeps_workers(other, chosen, result.size)
          and keeps_jobs(other, chosen, at) {
        if chosen[at] is some(given) {
          other[at] is some(job) and is_no_worse(sheet, hall.workers[result[at].row], given, job)
        }
      }
    }
  }

  // Someone who asked for nothing couldn't have a job that's earlier in the file. With no `prefer`
  // line that's everyone, and the claims then allow only one plan. This follows from the claim
  // above, but doesn't use `is_no_worse`, so that a slip there can't weaken it.
  claim every other: List<Int?> {
    every at in 0..result.size {
      if is_allowed(other, hall, sheet, result)
          and keeps_workers(other, chosen, result.size)
          and keeps_jobs(other, chosen, at)
          and every request in sheet.requests {
            not all_hold(request.conditions, hall.workers[result[at].row])
          } {
        if chosen[at] is some(given) { other[at] is some(job) and given <= job }
      }
    }
  }

  // Nobody sees someone later in a job that they'd try sooner, if the two could just swap.
  claim every later in 0..result.size {
    every at in 0..later {
      if chosen[at] is some(own)
          and chosen[later] is some(theirs)
          and fits_job(sheet, hall.workers[result[at].row], theirs)
          and fits_job(sheet, hall.workers[result[later].row], own) {
        is_no_worse(sheet, hall.workers[result[at].row], own, theirs)
      }
    }
  }

  called = lineup.of(hall.compiled, hall.workers)
  fits = called.map(entry => jobs_to_try(sheet, hall.workers[entry.row]))
  counts = sheet.jobs.map(job => Int(job.count))
  plan = matching.assign(fits, counts)

  var turns = List<Turn>()
  for at, entry in called {
    invariant turns.size == at and every i in 0..at {
      turns[i].row == called[i].row
        and job_in(turns[i].outcome) == plan[i]
        and is_true_of(turns[i].outcome, sheet, hall.workers[called[i].row])
    }

    outcome = outcome_of(sheet, hall.workers[entry.row], fits[at], plan[at])
    turns.push(Turn { row: entry.row, outcome })
  }

  prove turns.map(turn => job_in(turn.outcome)) == plan
  prove every other: List<Int?> {
    is_allowed(other, hall, sheet, turns) == matching.is_valid(other, fits, counts)
  }

  turns
}
