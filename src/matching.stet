// Matches workers to jobs. Here a worker is just a turn in the order of calls, and a job is a
// position in the jobs file. `fits` lists each worker's jobs, in the order that they try them, and
// `counts` has each job's places. A plan has each worker's job, if they have one.

part proofs/matching

// Nobody has a job that they don't fit, and no job has more than its count.
pub spec fn is_valid(plan: [Int?], fits: [List<Int>], counts: [Int]) -> Bool {
  plan.size == fits.size
    and (every turn in 0..plan.size {
      if plan[turn] is some(job) { fits[turn].has(job) }
    })
    and every job in 0..counts.size { plan.count(given => given == job) <= counts[job] }
}

pub spec fn is_well_formed(fits: [List<Int>], counts: [Int]) -> Bool {
  (every count in counts { count >= 0 }) and every jobs in fits {
    every job in jobs { 0 <= job < counts.size }
  }
}

pub spec fn filled(plan: [Int?]) -> Int { plan.count(given => given is not none) }

// Everyone among the first few who works in `plan` works in `other` too, in whichever job.
pub spec fn keeps_workers(other: [Int?], plan: [Int?], turns: Int) -> Bool {
  other.size == plan.size and turns <= plan.size and every turn in 0..turns {
    if plan[turn] is not none { other[turn] is not none }
  }
}

// Everyone among the first few who works in `plan` has the same job in `other`.
pub spec fn keeps_jobs(other: [Int?], plan: [Int?], turns: Int) -> Bool {
  other.size == plan.size and turns <= plan.size and every turn in 0..turns {
    if plan[turn] is not none { other[turn] == plan[turn] }
  }
}

// This worker can't be given a job, unless an earlier one loses theirs.
spec fn must_wait(turn: Int, plan: [Int?], fits: [List<Int>], counts: [Int]) -> Bool {
  0 <= turn < plan.size and every other: List<Int?> {
    if is_valid(other, fits, counts) and keeps_workers(other, plan, turn) { other[turn] is none }
  }
}

// Where a job first comes on a worker's list.
pub spec fn rank(jobs: [Int], job: Int) -> Int { jobs.find(job) else jobs.size }

// This worker can't have a job that's earlier on their list, unless someone ahead of them changes
// jobs or someone loses theirs.
spec fn has_earliest(turn: Int, plan: [Int?], fits: [List<Int>], counts: [Int]) -> Bool {
  0 <= turn < plan.size and every other: List<Int?> {
    if is_valid(other, fits, counts)
        and keeps_workers(other, plan, plan.size)
        and keeps_jobs(other, plan, turn) {
      if plan[turn] is some(given) {
        other[turn] is some(job) and rank(fits[turn], given) <= rank(fits[turn], job)
      }
    }
  }
}

// If these two fit each other's jobs, the one who's called first has the one that they'd try first.
spec fn needs_no_swap(turn: Int, later: Int, plan: [Int?], fits: [List<Int>]) -> Bool {
  0 <= turn < later < plan.size
    and plan.size == fits.size
    and if plan[turn] is some(own)
        and plan[later] is some(theirs)
        and fits[turn].has(theirs)
        and fits[later].has(own) {
          rank(fits[turn], own) <= rank(fits[turn], theirs)
        }
}

// A plan that's being worked on.
type Board {
  fits: [List<Int>],
  counts: [Int],
  plan: List<Int?>,
  places_left: List<Int>,
  settled: Int = 0,         // those before this turn are never moved again
  movable: List<Set<Int>>,  // for each job, those in it who may still be moved

  // A blocked job is full, and those who could leave it fit only blocked jobs. So no moves can make
  // room in it, and it needn't be searched again.
  is_blocked: List<Bool>,
}
  claim is_well_formed(@fits, @counts) and is_valid(@plan, @fits, @counts)
  claim @places_left.size == @counts.size and every job in 0..@counts.size {
    @places_left[job] == @counts[job] - @plan.count(given => given == job)
  }

  claim 0 <= @settled <= @plan.size
  claim @movable.size == @counts.size and every job in 0..@counts.size {
    every turn: Int {
      @movable[job].has(turn) == (@settled <= turn < @plan.size and @plan[turn] == job)
    }
  }

  claim @is_blocked.size == @counts.size and every job in 0..@counts.size {
    if @is_blocked[job] {
      @places_left[job] == 0 and fit_only(@movable[job], @fits, @is_blocked)
    }
  }

fn Board.new(fits: [List<Int>], counts: [Int]) -> Board {
  proved require is_well_formed(fits, counts)

  Board {
    fits,
    counts,
    plan: List<Int?>.filled(fits.size, none),
    places_left: copy counts,
    movable: List.filled(counts.size, Set<Int>()),
    is_blocked: List.filled(counts.size, false),
  }
}

fn Board.put(edit self, turn: Int, job: Int) {
  proved require @settled <= turn < @plan.size and @plan[turn] is none
  proved require @fits[turn].has(job) and @places_left[job] > 0

  @plan[turn] = job
  @places_left[job] -= 1
  @movable[job].add(turn)
}

// Takes a worker out of their job, and returns it.
fn Board.lift(edit self, turn: Int) -> Int {
  proved require @settled <= turn < @plan.size

  job = @plan[turn] else panic("only a worker who has a job is moved")
  @plan[turn] = none
  @places_left[job] += 1
  _ = @movable[job].swap_remove(turn)

  // Other jobs may have been blocked only because this one was full.
  if @is_blocked[job] { @is_blocked = List.filled(@is_blocked.size, false) }
  job
}

type Search =
  // This job has a place left. For each job that was reached, `movers` has who could move into it.
  | opening(job: Int, movers: Map<Int, Int>)
  // Every job that was reached is full.
  | dead_end(is_reached: List<Bool>)

// Looks, breadth first, for a chain of moves from a full job to one with a place left.
fn Board.search(self, start: Int) -> Search {
  proved require 0 <= start < @counts.size and @places_left[start] == 0 and not @is_blocked[start]
  claim if result is :opening(end, movers) {
    0 <= end < @counts.size and @places_left[end] > 0 and @can_move(movers)
  }

  claim if result is :dead_end(is_reached) {
    stay_blocked(@is_blocked, is_reached) and is_reached[start] and every job in 0..@counts.size {
      if is_reached[job] {
        @places_left[job] == 0 and fit_only(@movable[job], @fits, is_reached)
      }
    }
  }

  var is_reached = copy @is_blocked, movers = Map<Int, Int>(), queue: List<Int> = [start], at = 0
  is_reached[start] = true
  while at < queue.size {
    invariant @is_searching(is_reached, queue, at) and is_reached[start] and @can_move(movers)

    spec from = queue[at]
    holders = @movable[queue[at]]
    for turn in holders {
      invariant @is_searching(is_reached, queue, at) and is_reached[start] and @can_move(movers)
      invariant at < queue.size and queue[at] == from
      invariant every done in 0..@fits.size {
        if @movable[from].has(done) and not _rest.has(done) {
          every job in @fits[done] { is_reached[job] }
        }
      }

      spec before = is_reached
      for tried, job in @fits[turn] {
        invariant @is_searching(is_reached, queue, at)
          and stay_blocked(before, is_reached)
          and @can_move(movers)
        invariant at < queue.size and queue[at] == from
        invariant every i in 0..tried { is_reached[@fits[turn][i]] }

        if is_reached[job] { continue }
        movers[job] = turn
        if @places_left[job] > 0 { return :opening(job, movers) }
        is_reached[job] = true
        queue.push(job)
      }
    }

    at += 1
  }

  :dead_end(is_reached)
}

// Moves others between jobs until this one has a place left, or else blocks it.
fn Board.make_room(edit self, job: Int) {
  proved require 0 <= job < @counts.size
  claim @follows(old self)
    and same_workers(@plan, old @plan)
    and stay_blocked(old @is_blocked, @is_blocked)
  claim @is_blocked[job] or @places_left[job] > 0

  if @is_blocked[job] or @places_left[job] > 0 { return }
  match take @search(job) {
    :dead_end(is_reached) => @is_blocked = is_reached
    :opening(end, movers) => {
      var open = end
      while open != job {
        invariant @follows(old self)
          and same_workers(@plan, old @plan)
          and @is_blocked == old @is_blocked
        invariant 0 <= open < @counts.size and @places_left[open] > 0 and @can_move(movers)

        turn = movers.get(open) else panic("the chain leads back to where the search began")
        vacated = @lift(turn)
        @put(turn, open)
        open = vacated
      }
    }
  }
}

// Gives a worker the first job on their list that room can be made in, if there's one.
fn Board.seat(edit self, turn: Int) {
  proved require @settled <= turn < @plan.size and @plan[turn] is none
  claim @follows(old self) and stay_blocked(old @is_blocked, @is_blocked)
  claim same_workers(@plan.with_item_at(turn, none), old @plan)
  claim if @plan[turn] is some(given) { not @is_blocked[given] }
  claim every job in @fits[turn] {
    @is_blocked[job]
      or (@plan[turn] is some(given) and rank(@fits[turn], given) <= rank(@fits[turn], job))
  }

  for tried, job in @fits[turn] {
    invariant @follows(old self)
      and same_workers(@plan, old @plan)
      and stay_blocked(old @is_blocked, @is_blocked)
    invariant every i in 0..tried { @is_blocked[@fits[turn][i]] }

    @make_room(job)
    if not @is_blocked[job] {
      @put(turn, job)
      return
    }
  }
}

// Gives the next worker, if they were taken, their job for good: the first on their list that
// leaves places for the rest.
fn Board.settle_next(edit self) {
  proved require @settled < @plan.size
  claim @fits == old @fits and @counts == old @counts and @settled == old @settled + 1
  claim same_workers(@plan, old @plan) and keeps_jobs(@plan, old @plan, old @settled)
  claim has_earliest(old @settled, @plan, @fits, @counts)

  turn = @settled
  if @plan[turn] is not none {
    _ = @lift(turn)
    @seat(turn)
    job = @plan[turn] else panic("the place that they left is still free")
    prove has_earliest(turn, @plan, @fits, @counts) by { earlier_jobs_are_out(self, turn) }
    _ = @movable[job].swap_remove(turn)
  }

  @settled += 1
}

// Goes down the order, and takes each worker who can be given a place.
fn take_workers(fits: [List<Int>], counts: [Int]) -> Board {
  proved require is_well_formed(fits, counts)
  claim result.fits == fits and result.counts == counts and result.settled == 0
  claim are_shut_out(result, fits.size)
  claim every turn in 0..fits.size {
    if result.plan[turn] is none { must_wait(turn, result.plan, fits, counts) }
  }

  var board = Board(fits, counts)
  for turn in 0..fits.size {
    invariant every later in turn..fits.size { board.plan[later] is none }

    // Nobody is lifted from a blocked job here, so whoever was turned away stays shut out.
    invariant are_shut_out(board, turn)

    board.seat(turn)
    prove every other: List<Int?> {
      if board.plan[turn] is none
          and is_valid(other, fits, counts)
          and keeps_workers(other, board.plan, turn) {
        other[turn] is none
      }
    } by {
      blocked_jobs_take_nobody(board, other, turn)
    }
  }

  board
}

// Decides who works, and then which job each of them gets.
pub fn assign(fits: [List<Int>], counts: [Int]) -> List<Int?> {
  proved require is_well_formed(fits, counts)
  claim is_valid(result, fits, counts)
  claim every other: List<Int?> {
    if is_valid(other, fits, counts) { filled(other) <= filled(result) }
  }

  claim every turn in 0..fits.size {
    if result[turn] is none { must_wait(turn, result, fits, counts) }
  }

  claim every turn in 0..fits.size { has_earliest(turn, result, fits, counts) }
  claim every later in 0..fits.size {
    every turn in 0..later { needs_no_swap(turn, later, result, fits) }
  } by {
    no_swap_helps(result, fits, counts, turn, later)
  }

  var board = take_workers(fits, counts)
  spec taken = board.plan
  prove every other: List<Int?> {
    if is_valid(other, fits, counts) { filled(other) <= filled(taken) }
  } by {
    no_plan_fills_more(board, other)
  }

  while board.settled < fits.size {
    // Settling changes only which job someone has, so what was proved of who works still holds.
    invariant same_workers(board.plan, taken)

    board.settle_next()
  }

  board.plan
}
