// A slow model of handing out the jobs, which follows "Who works" and "Which job" in README.md. It
// tries every way there is.

// Whether these workers can all be given places that they fit, one each, at the same time.
fn can_all_work(turns: [Int], fits: [List<Int>], places: [Int]) -> Bool {
  turn = turns.first() else return true
  fits[turn].any(job => places[job] > 0 and can_all_work(turns[1..], fits, one_less(places, job)))
}

fn one_less(places: [Int], job: Int) -> List<Int> {
  var left = copy places
  left[job] -= 1
  left
}

pub fn who_works(fits: [List<Int>], counts: [Int]) -> List<Int> {
  var taken = List<Int>()
  for turn in 0..fits.size {
    if can_all_work(taken + [turn], fits, counts) { taken.push(turn) }
  }

  taken
}

// `asked` has the jobs that each worker asked for, in order, whether or not they fit them.
pub fn hand_out(fits: [List<Int>], asked: [List<Int>], counts: [Int]) -> List<Int?> {
  taken = who_works(fits, counts)
  var plan = List<Int?>.filled(fits.size, none), places = copy counts
  for at, turn in taken {
    usable = fits[turn].filter(job => {
      places[job] > 0 and can_all_work(taken[at + 1..], fits, one_less(places, job))
    })

    earliest = usable.min() else panic("all who were taken can work")
    given = asked[turn].first_where(job => usable.has(job)) else earliest
    plan[turn] = given
    places[given] -= 1
  }

  plan
}

pub fn most_places_filled(fits: [List<Int>], places: [Int]) -> Int {
  jobs = fits.first() else return 0
  var most = most_places_filled(fits[1..], places)
  for job in jobs {
    if places[job] > 0 {
      most = max(most, 1 + most_places_filled(fits[1..], one_less(places, job)))
    }
  }

  most
}
