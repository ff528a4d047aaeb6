// Goes down the order of calls, and says what becomes of each worker.
import ./calls
import ./jobs { Sheet }
import ./matching { filled, keeps_jobs, keeps_workers }
import ./order { Condition, Worker, holds }
import ./roster { Roster }

pub type Outcome =
  | gets(job: Int)  // a position among the sheet's jobs
  | skipped(line: Int)
  | fits_no_job
  | waits

// `row` is the worker's position in the roster.
pub data Turn { row: Int, outcome: Outcome }

spec fn all_hold(conditions: [Condition], worker: Worker) -> Bool {
  every condition in conditions { holds(condition, worker) }
}

spec fn is_skipped(sheet: Sheet, worker: Worker) -> Bool {
  any skip in sheet.skips { all_hold(skip.conditions, worker) }
}

spec fn fits_job(sheet: Sheet, worker: Worker, at: Int) -> Bool {
  job = sheet.jobs.get(at) else return false
  not is_skipped(sheet, worker) and job.count > 0 and all_hold(job.conditions, worker)
}

// A worker who has no job is given the true reason.
spec fn is_true_of(outcome: Outcome, sheet: Sheet, worker: Worker) -> Bool {
  fits_any = any job in 0..sheet.jobs.size { fits_job(sheet, worker, job) }
  match outcome {
    :gets(job) => fits_job(sheet, worker, job)
    :skipped(line) => any at in 0..sheet.skips.size {
      sheet.skips[at].line == line
        and all_hold(sheet.skips[at].conditions, worker)
        and every before in 0..at { not all_hold(sheet.skips[before].conditions, worker) }
    }
    :fits_no_job => not is_skipped(sheet, worker) and not fits_any
    :waits => fits_any
  }
}

spec fn job_in(outcome: Outcome) -> Int? {
  if outcome is :gets(job) { job } else { none }
}

// A way of handing out the jobs has one job or none for each turn. Nobody has one that they don't
// fit, and no job has more than its count.
spec fn is_allowed(plan: [Int?], hall: Roster, sheet: Sheet, turns: [Turn]) -> Bool {
  plan.size == turns.size
    and (every at in 0..plan.size {
      if plan[at] is some(job) {
        hall.workers.get(turns[at].row) is some(worker) and fits_job(sheet, worker, job)
      }
    })
    and every job in 0..sheet.jobs.size {
      plan.count(given => given == job) <= sheet.jobs[job].count
    }
}

fn meets_all(worker: Worker, conditions: [Condition]) -> Bool {
  claim result == all_hold(conditions, worker)

  conditions.all(condition => worker.meets(condition))
}

fn skipping_line(sheet: Sheet, worker: Worker) -> Int? {
  sheet.skips.first_where(skip => meets_all(worker, skip.conditions))?.line
}

fn fitting_jobs(sheet: Sheet, worker: Worker) -> List<Int> {
  claim every job: Int { result.has(job) == fits_job(sheet, worker, job) }
  claim every at in 0..result.size {
    every before in 0..at { result[before] < result[at] }
  }

  if skipping_line(sheet, worker) is not none { return [] }
  var fitting = List<Int>()
  for at, job in sheet.jobs {
    invariant every earlier: Int {
      fitting.has(earlier) == (earlier < at and fits_job(sheet, worker, earlier))
    }

    if job.count > 0 and meets_all(worker, job.conditions) { fitting.push(at) }
  }

  fitting
}

// The jobs that a worker fits, in the order that they try them: those that they asked for, and then
// the rest.
fn jobs_to_try(sheet: Sheet, worker: Worker) -> List<Int> {
  fitting = fitting_jobs(sheet, worker)
  var asked = List<Int>()
  for request in sheet.requests {
    if meets_all(worker, request.conditions) and fitting.has(request.job) {
      asked.push_unique(request.job)
    }
  }

  asked + fitting.filter(job => not asked.has(job))
}

fn outcome_of(sheet: Sheet, worker: Worker, fitting: [Int], given: Int?) -> Outcome {
  proved require every job: Int { fitting.has(job) == fits_job(sheet, worker, job) }
  proved require if given is some(job) { fitting.has(job) }
  claim job_in(result) == given and is_true_of(result, sheet, worker)

  if given is some(job) { return :gets(job) }
  if not fitting.is_empty() { return :waits }
  if skipping_line(sheet, worker) is some(line) { :skipped(line) } else { :fits_no_job }
}

// Returns a turn for everyone on the roster, in the order of calls.
pub fn fill(hall: Roster, sheet: Sheet) -> List<Turn> {
  claim if calls.line_up(hall.compiled, hall.workers) returns lined_up {
    result.size == lined_up.size
      and every at in 0..result.size { result[at].row == lined_up[at].row }
  }

  claim every turn in result {
    0 <= turn.row < hall.workers.size and is_true_of(turn.outcome, sheet, hall.workers[turn.row])
  }

  // Nobody gets two jobs, a job that they don't fit, or work while skipped. No job is overfilled.
  spec chosen = result.map(turn => job_in(turn.outcome))
  claim every j in 0..result.size {
    every i in 0..j { result[i].row != result[j].row }
  }

  claim is_allowed(chosen, hall, sheet, result)

  // No other way fills more places.
  claim every other: List<Int?> {
    if is_allowed(other, hall, sheet, result) { filled(other) <= filled(chosen) }
  }

  // Nobody waits who could work by moving others, or by replacing someone later.
  claim every other: List<Int?> {
    every at in 0..result.size {
      if is_allowed(other, hall, sheet, result) and keeps_workers(other, chosen, at) {
        if chosen[at] is none { other[at] is none }
      }
    }
  }

  // Nobody could have an earlier job, while those ahead keep theirs and the rest still work.
  claim every other: List<Int?> {
    every at in 0..result.size {
      if is_allowed(other, hall, sheet, result)
          and keeps_workers(other, chosen, result.size)
          and keeps_jobs(other, chosen, at) {
        if chosen[at] is some(given) { other[at] is some(job) and given <= job }
      }
    }
  }

  called = calls.line_up(hall.compiled, hall.workers)
  fits = called.map(call => jobs_to_try(sheet, hall.workers[call.row]))
  counts = sheet.jobs.map(job => Int(job.count))
  plan = matching.assign(fits, counts)

  var turns = List<Turn>()
  for at, call in called {
    invariant turns.size == at and every i in 0..at {
      turns[i].row == called[i].row
        and job_in(turns[i].outcome) == plan[i]
        and is_true_of(turns[i].outcome, sheet, hall.workers[called[i].row])
    }

    outcome = outcome_of(sheet, hall.workers[call.row], fits[at], plan[at])
    turns.push(Turn { row: call.row, outcome })
  }

  prove turns.map(turn => job_in(turn.outcome)) == plan
  prove every other: List<Int?> {
    is_allowed(other, hall, sheet, turns) == matching.is_valid(other, fits, counts)
  }

  turns
}
