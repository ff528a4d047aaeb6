// Goes down the order of calls, and says what becomes of each worker.
import ./calls
import ./jobs { Sheet }
import ./matching
import ./order { Condition, Worker }
import ./roster { Roster }

pub type Outcome =
  | gets(job: Int)  // a position among the sheet's jobs
  | skipped(line: Int)
  | fits_no_job
  | waits

// `row` is the worker's position in the roster.
pub data Turn { row: Int, outcome: Outcome }

fn meets_all(worker: Worker, conditions: [Condition]) -> Bool {
  conditions.all(condition => worker.meets(condition))
}

fn skipping_line(sheet: Sheet, worker: Worker) -> Int? {
  sheet.skips.first_where(skip => meets_all(worker, skip.conditions))?.line
}

fn fitting_jobs(sheet: Sheet, worker: Worker) -> List<Int> {
  if skipping_line(sheet, worker) is not none { return [] }
  var fitting = List<Int>()
  for at, job in sheet.jobs {
    if job.count > 0 and meets_all(worker, job.conditions) { fitting.push(at) }
  }

  fitting
}

fn outcome_of(sheet: Sheet, worker: Worker, fitting: [Int], given: Int?) -> Outcome {
  if given is some(job) { return :gets(job) }
  if not fitting.is_empty() { return :waits }
  if skipping_line(sheet, worker) is some(line) { :skipped(line) } else { :fits_no_job }
}

// Returns a turn for everyone on the roster, in the order of calls.
pub fn fill(hall: Roster, sheet: Sheet) -> List<Turn> {
  called = calls.line_up(hall.compiled, hall.workers)
  fits = called.map(call => fitting_jobs(sheet, hall.workers[call.row]))
  plan = matching.assign(fits, sheet.jobs.map(job => Int(job.count)))

  var turns = List<Turn>()
  for at, call in called {
    outcome = outcome_of(sheet, hall.workers[call.row], fits[at], plan[at])
    turns.push(Turn { row: call.row, outcome })
  }

  turns
}
