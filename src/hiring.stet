// Goes down the order of calls, and says what becomes of each worker.
import ./calls
import ./jobs { Sheet }
import ./matching
import ./order { Condition, Worker, holds }
import ./roster { Roster }

pub type Outcome =
  | gets(job: Int)  // a position among the sheet's jobs
  | skipped(line: Int)
  | fits_no_job
  | waits

// `row` is the worker's position in the roster.
pub data Turn { row: Int, outcome: Outcome }

spec fn all_hold(conditions: [Condition], worker: Worker) -> Bool {
  every condition in conditions { holds(condition, worker) }
}

spec fn is_skipped(sheet: Sheet, worker: Worker) -> Bool {
  any skip in sheet.skips { all_hold(skip.conditions, worker) }
}

spec fn fits_job(sheet: Sheet, worker: Worker, at: Int) -> Bool {
  job = sheet.jobs.get(at) else return false
  not is_skipped(sheet, worker) and job.count > 0 and all_hold(job.conditions, worker)
}

fn meets_all(worker: Worker, conditions: [Condition]) -> Bool {
  claim result == all_hold(conditions, worker)

  conditions.all(condition => worker.meets(condition))
}

fn skipping_line(sheet: Sheet, worker: Worker) -> Int? {
  sheet.skips.first_where(skip => meets_all(worker, skip.conditions))?.line
}

fn fitting_jobs(sheet: Sheet, worker: Worker) -> List<Int> {
  claim every job: Int { result.has(job) == fits_job(sheet, worker, job) }
  claim every at in 0..result.size {
    every before in 0..at { result[before] < result[at] }
  }

  if skipping_line(sheet, worker) is not none { return [] }
  var fitting = List<Int>()
  for at, job in sheet.jobs {
    invariant every earlier: Int {
      fitting.has(earlier) == (earlier < at and fits_job(sheet, worker, earlier))
    }

    invariant every j in 0..fitting.size {
      every i in 0..j { fitting[i] < fitting[j] }
    }

    if job.count > 0 and meets_all(worker, job.conditions) { fitting.push(at) }
  }

  fitting
}

fn outcome_of(sheet: Sheet, worker: Worker, fitting: [Int], given: Int?) -> Outcome {
  if given is some(job) { return :gets(job) }
  if not fitting.is_empty() { return :waits }
  if skipping_line(sheet, worker) is some(line) { :skipped(line) } else { :fits_no_job }
}

// Returns a turn for everyone on the roster, in the order of calls.
pub fn fill(hall: Roster, sheet: Sheet) -> List<Turn> {
  called = calls.line_up(hall.compiled, hall.workers)
  fits = called.map(call => fitting_jobs(sheet, hall.workers[call.row]))
  plan = matching.assign(fits, sheet.jobs.map(job => Int(job.count)))

  var turns = List<Turn>()
  for at, call in called {
    outcome = outcome_of(sheet, hall.workers[call.row], fits[at], plan[at])
    turns.push(Turn { row: call.row, outcome })
  }

  turns
}
