// Matches workers to jobs. Here a worker is just a turn in the order of calls, and a job is a
// position in the jobs file. `fits` lists each worker's jobs, earliest first, and `counts` has each
// job's places. A plan has each worker's job, if they have one.

// A plan that's being worked on.
type Board {
  fits: [List<Int>],
  plan: List<Int?>,
  places_left: List<Int>,
  movable: List<Set<Int>>,  // for each job, those in it who may still be moved

  // A blocked job is full, and those who could leave it fit only blocked jobs. So no moves can make
  // room in it, and it needn't be searched again.
  is_blocked: List<Bool>,
}

fn Board.new(fits: [List<Int>], counts: [Int]) -> Board {
  Board {
    fits,
    plan: List<Int?>.filled(fits.size, none),
    places_left: copy counts,
    movable: List.filled(counts.size, Set<Int>()),
    is_blocked: List.filled(counts.size, false),
  }
}

fn Board.put(edit self, turn: Int, job: Int) {
  @plan[turn] = job
  @places_left[job] -= 1
  @movable[job].add(turn)
}

// Takes a worker out of their job, and returns it.
fn Board.lift(edit self, turn: Int) -> Int {
  job = @plan[turn] else panic("only a worker who has a job is moved")
  @plan[turn] = none
  @places_left[job] += 1
  _ = @movable[job].swap_remove(turn)

  // Other jobs may have been blocked only because this one was full.
  if @is_blocked[job] { @is_blocked = List.filled(@is_blocked.size, false) }
  job
}

type Search =
  // This job has a place left. For each job that was reached, `movers` has who could move into it.
  | opening(job: Int, movers: Map<Int, Int>)
  // Every job that was reached is full.
  | dead_end(is_reached: List<Bool>)

// Looks, breadth first, for a chain of moves from a full job to one with a place left.
fn Board.search(self, start: Int) -> Search {
  var is_reached = copy @is_blocked, movers = Map<Int, Int>(), queue: List<Int> = [start], at = 0
  is_reached[start] = true
  while at < queue.size {
    for turn in @movable[queue[at]] {
      for job in @fits[turn] {
        if is_reached[job] { continue }
        movers[job] = turn
        if @places_left[job] > 0 { return :opening(job, movers) }
        is_reached[job] = true
        queue.push(job)
      }
    }

    at += 1
  }

  :dead_end(is_reached)
}

// Moves others between jobs until this one has a place left, or else blocks it.
fn Board.make_room(edit self, job: Int) {
  if @is_blocked[job] or @places_left[job] > 0 { return }
  match take @search(job) {
    :dead_end(is_reached) => @is_blocked = is_reached
    :opening(end, movers) => {
      var open = end
      while open != job {
        turn = movers.get(open) else panic("the chain leads back to where the search began")
        vacated = @lift(turn)
        @put(turn, open)
        open = vacated
      }
    }
  }
}

// Gives a worker the earliest job that they fit and that room can be made in, if there's one.
fn Board.seat(edit self, turn: Int) {
  for job in @fits[turn] {
    @make_room(job)
    if not @is_blocked[job] {
      @put(turn, job)
      return
    }
  }
}

// Gives a worker who was taken their job for good: the earliest that leaves places for the rest.
fn Board.settle(edit self, turn: Int) {
  if @plan[turn] is none { return }
  _ = @lift(turn)
  @seat(turn)
  job = @plan[turn] else panic("the place that they left is still free")
  _ = @movable[job].swap_remove(turn)
}

// Goes down the order twice: to decide who works, and then which job each of them gets.
pub fn assign(fits: [List<Int>], counts: [Int]) -> List<Int?> {
  var board = Board(fits, counts)
  for turn in 0..fits.size { board.seat(turn) }
  for turn in 0..fits.size { board.settle(turn) }

  board.plan
}
