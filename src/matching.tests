import random
import ./trial

test "the only lasher is moved off another job" {
  expect assign([[0, 1], [0]], [1, 1]) == [some(1), some(0)]
}

test "a later worker never takes an earlier one's place" {
  expect assign([[0], [0], [0, 1], []], [1, 2]) == [some(0), none, some(1), none]
}

test "the earlier worker gets the earlier job, unless that would leave someone out" {
  expect assign([[0, 1], [0, 1]], [1, 1]) == [some(0), some(1)]
  expect assign([[0, 1, 2], [0, 1, 2], [0]], [1, 1, 1]) == [some(1), some(2), some(0)]
}

test "a worker's jobs are tried in the order of their list" {
  expect assign([[1, 0], [1, 0]], [1, 1]) == [some(1), some(0)]
  expect assign([[2, 1, 0], [2], [1, 0]], [1, 1, 1]) == [some(1), some(2), some(0)]
}

test "there may be no workers, or no places" {
  expect assign([], [3]).is_empty()
  expect assign([[0]], [0]) == [none]
}

test "one more worker can move everyone along" {
  size = 300
  plan = assign(
    List.filled_by(size, turn => if turn < size - 1 { [turn, turn + 1] } else { [0] }),
    List.filled(size, 1),
  )
  expect plan == List.filled_by(size, turn => some((turn + 1) % size))
}

fn check_against_trial(fits: [List<Int>], counts: [Int]) {
  plan = assign(fits, counts)
  var taken = List<Int>()
  for turn, given in plan {
    job = given else continue
    expect fits[turn].has(job) and plan.count(other => other == job) <= counts[job]
    taken.push(turn)
  }

  expect taken == trial.who_works(fits, counts)
  expect plan == trial.hand_out(fits, asked: fits, counts: counts)
  expect taken.size == trial.most_places_filled(fits, counts)
}

test "every hall of four workers and three jobs agrees with trying every way" {
  counts = [each(1, 2), each(0, 1, 2), 1]
  subsets: List<List<Int>> = [[], [0], [1], [2], [0, 1], [0, 2], [1, 2], [0, 1, 2]]
  for code in 0..4096 {
    check_against_trial(List.filled_by(4, turn => subsets[(code >> (3 * turn)) & 7]), counts)
  }
}

test "larger halls agree with trying every way" (seed: u32) {
  var rng = random.new(Int(seed))
  for _ in 0..10 {
    counts = List.filled_by(2 + rng.below(5), _ => rng.below(3))
    jobs = List.filled_by(counts.size, job => job)
    var fits = List.filled_by(rng.below(10), _ => jobs.filter(_ => rng.below(5) < 2))
    check_against_trial(fits, counts)

    for edit listed in fits { rng.shuffle(edit listed) }
    check_against_trial(fits, counts)
  }
}
