part of matching

spec fn same_workers(one: [Int?], other: [Int?]) -> Bool {
  one.size == other.size
    and every turn in 0..one.size { (one[turn] is none) == (other[turn] is none) }
}

spec fn fit_only(turns: Set<Int>, fits: [List<Int>], jobs: [Bool]) -> Bool {
  every turn in 0..fits.size {
    if turns.has(turn) {
      every job in fits[turn] { 0 <= job < jobs.size and jobs[job] }
    }
  }
}

spec fn stay_blocked(before: [Bool], after: [Bool]) -> Bool {
  before.size == after.size and every job in 0..before.size {
    if before[job] { after[job] }
  }
}

// It's the same hall, and those who are settled are where they were.
spec fn Board.follows(self, before: Board) -> Bool {
  @fits == before.fits
    and @counts == before.counts
    and @settled == before.settled
    and every turn in 0..@settled { @plan[turn] == before.plan[turn] }
}

// Each of these workers may be moved, from a job that isn't blocked to one that they fit.
spec fn Board.can_move(self, movers: Map<Int, Int>) -> Bool {
  every job, turn in movers {
    @settled <= turn < @plan.size
      and @fits[turn].has(job)
      and @plan[turn] is some(held)
      and not @is_blocked[held]
  }
}

// Those among the first few who have no job fit only blocked ones.
spec fn are_shut_out(board: Board, turns: Int) -> Bool {
  turns <= board.plan.size and every turn in 0..turns {
    if board.plan[turn] is none {
      every job in board.fits[turn] { board.is_blocked[job] }
    }
  }
}

// Each job that the search has reached is full. Unless it was already blocked it's in the queue,
// and those before `at` lead only to jobs that have been reached.
spec fn Board.is_searching(self, is_reached: [Bool], queue: [Int], at: Int) -> Bool {
  stay_blocked(@is_blocked, is_reached)
    and 0 <= at <= queue.size
    and (every job in queue { 0 <= job < @counts.size and not @is_blocked[job] })
    and (every i in 0..at { fit_only(@movable[queue[i]], @fits, is_reached) })
    and every job in 0..@counts.size {
      if is_reached[job] {
        @places_left[job] == 0 and (@is_blocked[job] or queue.has(job))
      }
    }
}

// The proofs below all count places. The blocked jobs are full, so no plan has more workers in them
// than the board does. And whoever could leave one of them would only land in another.

spec fn is_in(given: Int?, jobs: [Bool], limit: Int) -> Bool {
  given is some(job) and 0 <= job < limit and job < jobs.size and jobs[job]
}

// How many have one of the marked jobs that are below the limit.
spec fn crowd(plan: [Int?], jobs: [Bool], limit: Int) -> Int {
  plan.count(given => is_in(given, jobs, limit))
}

proof fn crowd_grows(plan: [Int?], jobs: [Bool], job: Int) {
  require 0 <= job < jobs.size
  claim crowd(plan, jobs, job + 1)
    == crowd(plan, jobs, job) + if jobs[job] { plan.count(given => given == job) } else { 0 }
}

proof fn no_plan_crowds_more(board: Board, other: [Int?], limit: Int) {
  require is_valid(other, board.fits, board.counts), 0 <= limit <= board.counts.size
  claim crowd(other, board.is_blocked, limit) <= crowd(board.plan, board.is_blocked, limit)
  decreases limit

  if limit > 0 {
    no_plan_crowds_more(board, other, limit - 1)
    crowd_grows(other, board.is_blocked, limit - 1)
    crowd_grows(board.plan, board.is_blocked, limit - 1)
  }
}

proof fn crowd_is_larger(plan: [Int?], other: [Int?], jobs: [Bool], turn: Int) {
  require plan.size == other.size, 0 <= turn
  require every at in 0..plan.size {
    if is_in(plan[at], jobs, jobs.size) { is_in(other[at], jobs, jobs.size) }
  }

  spec gains = turn < plan.size
    and is_in(other[turn], jobs, jobs.size)
    and not is_in(plan[turn], jobs, jobs.size)
  claim crowd(plan, jobs, jobs.size) + Int(gains) <= crowd(other, jobs, jobs.size)

  decreases plan.size

  if plan.size > 0 {
    crowd_is_larger(plan[..plan.size - 1], other[..plan.size - 1], jobs, turn)
  }
}

// No plan gets one more worker into a blocked job, unless it drops someone or moves a settled
// worker.
proof fn blocked_jobs_take_nobody(board: Board, other: [Int?], turn: Int) {
  require is_valid(other, board.fits, board.counts), 0 <= turn < other.size
  require keeps_workers(other, board.plan, other.size), keeps_jobs(other, board.plan, board.settled)
  require not is_in(board.plan[turn], board.is_blocked, board.counts.size)
  claim not is_in(other[turn], board.is_blocked, board.counts.size)

  no_plan_crowds_more(board, other, board.counts.size)
  crowd_is_larger(board.plan, other, board.is_blocked, turn)
}

proof fn earlier_jobs_are_out(board: Board, turn: Int) {
  require turn == board.settled, turn < board.plan.size
  require board.plan[turn] is some(given)
    and not board.is_blocked[given]
    and every job in board.fits[turn] {
      board.is_blocked[job] or rank(board.fits[turn], given) <= rank(board.fits[turn], job)
    }

  claim has_earliest(turn, board.plan, board.fits, board.counts)

  prove every other: List<Int?> {
    if is_valid(other, board.fits, board.counts)
        and keeps_workers(other, board.plan, other.size)
        and keeps_jobs(other, board.plan, turn) {
      not is_in(other[turn], board.is_blocked, board.counts.size)
    }
  } by {
    blocked_jobs_take_nobody(board, other, turn)
  }
}

proof fn fills_no_more_elsewhere(plan: [Int?], other: [Int?], jobs: [Bool]) {
  require plan.size == other.size
  require every at in 0..plan.size {
    if other[at] is not none and not is_in(other[at], jobs, jobs.size) {
      plan[at] is not none and not is_in(plan[at], jobs, jobs.size)
    }
  }

  claim filled(other) - crowd(other, jobs, jobs.size) <= filled(plan) - crowd(plan, jobs, jobs.size)
  decreases plan.size

  if plan.size > 0 {
    fills_no_more_elsewhere(plan[..plan.size - 1], other[..plan.size - 1], jobs)
  }
}

proof fn no_plan_fills_more(board: Board, other: [Int?]) {
  require is_valid(other, board.fits, board.counts),
    board.settled == 0,
    are_shut_out(board, board.plan.size)
  claim filled(other) <= filled(board.plan)

  no_plan_crowds_more(board, other, board.counts.size)
  fills_no_more_elsewhere(board.plan, other, board.is_blocked)
}

// Two workers who swap jobs leave every count as it was, so that's one of the plans that
// `has_earliest` compares with.
proof fn no_swap_helps(plan: [Int?], fits: [List<Int>], counts: [Int], turn: Int, later: Int) {
  require is_valid(plan, fits, counts), 0 <= turn < later < plan.size
  require has_earliest(turn, plan, fits, counts)
  claim needs_no_swap(turn, later, plan, fits)

  if plan[turn] is some(own)
      and plan[later] is some(theirs)
      and fits[turn].has(theirs)
      and fits[later].has(own) {
    swapped = plan.with_item_at(turn, plan[later]).with_item_at(later, plan[turn])
    prove is_valid(swapped, fits, counts)
  }
}
