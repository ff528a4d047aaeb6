// Matches workers to jobs. Here a worker is just a turn in the order of calls, and a job is a
// position in the jobs file. `fits` lists each worker's jobs, earliest first, and `counts` has each
// job's places. A plan has each worker's job, if they have one.

// Nobody has a job that they don't fit, and no job has more than its count.
pub spec fn is_valid(plan: [Int?], fits: [List<Int>], counts: [Int]) -> Bool {
  plan.size == fits.size
    and (every turn in 0..plan.size {
      if plan[turn] is some(job) { fits[turn].has(job) }
    })
    and every job in 0..counts.size { plan.count(given => given == job) <= counts[job] }
}

spec fn same_workers(one: [Int?], other: [Int?]) -> Bool {
  one.size == other.size
    and every turn in 0..one.size { (one[turn] is none) == (other[turn] is none) }
}

pub spec fn is_well_formed(fits: [List<Int>], counts: [Int]) -> Bool {
  (every count in counts { count >= 0 }) and every jobs in fits {
    every at in 0..jobs.size {
      0 <= jobs[at] < counts.size and every before in 0..at { jobs[before] < jobs[at] }
    }
  }
}

// A plan that's being worked on.
type Board {
  fits: [List<Int>],
  counts: [Int],
  plan: List<Int?>,
  places_left: List<Int>,
  movable: List<Set<Int>>,  // for each job, those in it who may still be moved

  // A blocked job is full, and those who could leave it fit only blocked jobs. So no moves can make
  // room in it, and it needn't be searched again.
  is_blocked: List<Bool>,
}
  claim is_well_formed(@fits, @counts) and is_valid(@plan, @fits, @counts)
  claim @movable.size == @counts.size and @is_blocked.size == @counts.size
  claim @places_left.size == @counts.size and every job in 0..@counts.size {
    @places_left[job] == @counts[job] - @plan.count(given => given == job)
  }

fn Board.new(fits: [List<Int>], counts: [Int]) -> Board {
  proved require is_well_formed(fits, counts)

  Board {
    fits,
    counts,
    plan: List<Int?>.filled(fits.size, none),
    places_left: copy counts,
    movable: List.filled(counts.size, Set<Int>()),
    is_blocked: List.filled(counts.size, false),
  }
}

fn Board.put(edit self, turn: Int, job: Int) {
  proved require 0 <= turn < @plan.size and @plan[turn] is none
  proved require @fits[turn].has(job) and @places_left[job] > 0

  @plan[turn] = job
  @places_left[job] -= 1
  @movable[job].add(turn)
}

// Takes a worker out of their job, and returns it.
fn Board.lift(edit self, turn: Int) -> Int {
  job = @plan[turn] else panic("only a worker who has a job is moved")
  @plan[turn] = none
  @places_left[job] += 1
  _ = @movable[job].swap_remove(turn)

  // Other jobs may have been blocked only because this one was full.
  if @is_blocked[job] { @is_blocked = List.filled(@is_blocked.size, false) }
  job
}

type Search =
  // This job has a place left. For each job that was reached, `movers` has who could move into it.
  | opening(job: Int, movers: Map<Int, Int>)
  // Every job that was reached is full.
  | dead_end(is_reached: List<Bool>)

// Looks, breadth first, for a chain of moves from a full job to one with a place left.
fn Board.search(self, start: Int) -> Search {
  proved require 0 <= start < @counts.size
  claim if result is :opening(end, movers) {
    0 <= end < @counts.size
      and @places_left[end] > 0
      and every job, turn in movers { 0 <= turn < @fits.size and @fits[turn].has(job) }
  }

  claim if result is :dead_end(is_reached) { is_reached.size == @counts.size and is_reached[start] }

  var is_reached = copy @is_blocked, movers = Map<Int, Int>(), queue: List<Int> = [start], at = 0
  is_reached[start] = true
  while at < queue.size {
    for turn in @movable[queue[at]] {
      for job in @fits[turn] {
        if is_reached[job] { continue }
        movers[job] = turn
        if @places_left[job] > 0 { return :opening(job, movers) }
        is_reached[job] = true
        queue.push(job)
      }
    }

    at += 1
  }

  :dead_end(is_reached)
}

// Moves others between jobs until this one has a place left, or else blocks it.
fn Board.make_room(edit self, job: Int) {
  proved require 0 <= job < @counts.size
  claim @is_blocked[job] or @places_left[job] > 0
  claim @fits == old @fits and @counts == old @counts
  claim same_workers(@plan, old @plan)

  if @is_blocked[job] or @places_left[job] > 0 { return }
  match take @search(job) {
    :dead_end(is_reached) => @is_blocked = is_reached
    :opening(end, movers) => {
      var open = end
      while open != job {
        invariant 0 <= open < @counts.size and @places_left[open] > 0
        invariant same_workers(@plan, old @plan) and @fits == old @fits and @counts == old @counts

        turn = movers.get(open) else panic("the chain leads back to where the search began")
        vacated = @lift(turn)
        @put(turn, open)
        open = vacated
      }
    }
  }
}

// Gives a worker the earliest job that they fit and that room can be made in, if there's one.
fn Board.seat(edit self, turn: Int) {
  proved require 0 <= turn < @plan.size and @plan[turn] is none
  claim @fits == old @fits and @counts == old @counts
  claim every other in 0..@plan.size {
    other == turn or (@plan[other] is none) == ((old @plan)[other] is none)
  }

  for job in @fits[turn] {
    invariant same_workers(@plan, old @plan) and @fits == old @fits and @counts == old @counts

    @make_room(job)
    if not @is_blocked[job] {
      @put(turn, job)
      return
    }
  }
}

// Gives a worker who was taken their job for good: the earliest that leaves places for the rest.
fn Board.settle(edit self, turn: Int) {
  if @plan[turn] is none { return }
  _ = @lift(turn)
  @seat(turn)
  job = @plan[turn] else panic("the place that they left is still free")
  _ = @movable[job].swap_remove(turn)
}

// Goes down the order twice: to decide who works, and then which job each of them gets.
pub fn assign(fits: [List<Int>], counts: [Int]) -> List<Int?> {
  proved require is_well_formed(fits, counts)
  claim is_valid(result, fits, counts)

  var board = Board(fits, counts)
  for turn in 0..fits.size {
    invariant board.fits == fits and board.counts == counts
    invariant every later in turn..fits.size { board.plan[later] is none }

    board.seat(turn)
  }

  for turn in 0..fits.size { board.settle(turn) }

  board.plan
}
