// Counts the work that passes save, in made-up houses of ten radiators.
import random
import ./advice
import ./fitter { Fitter, Habits }
import ./helpers { made_up_house }
import ./reading { spread }

const houses = 200

data Tally { waits: Int = 0, turns: Int = 0, balanced: Int = 0 }

fn tally_of(habits: Habits) -> Tally {
  var tally = Tally {}
  for seed in 0..houses {
    (house, plumbing) = made_up_house(seed, size: 10)
    var fitter = Fitter(house, plumbing, habits: habits, rng: random.stream(seed, 3))
    before = fitter.truth()
    fitter.follow()
    tally.waits += fitter.waits()
    tally.turns += fitter.turns
    if advice.next_step(fitter.job()) == :balanced {
      tally.balanced += 1
    } else {
      expect spread(fitter.truth()) <= spread(before)
    }
  }

  tally
}

// README.md gives the figures in these two tests, so change it when they change.
test "passes need at most half the waits, and balance at least nine tenths as many houses" {
  set_time_limit(5m)
  singly = tally_of(Habits { takes_passes: false, error: 0 })
  in_passes = tally_of(Habits { takes_passes: true, error: 0 })
  expect 2 * in_passes.waits <= singly.waits and 10 * in_passes.balanced >= 9 * singly.balanced
  expect singly == Tally { waits: 3585, turns: 3585, balanced: 91 }
  expect in_passes == Tally { waits: 867, turns: 3879, balanced: 100 }
}

test "passes still save work with a thermometer that's up to a degree out" {
  set_time_limit(5m)
  singly = tally_of(Habits { takes_passes: false, error: 10 })
  in_passes = tally_of(Habits { takes_passes: true, error: 10 })
  expect singly == Tally { waits: 3975, turns: 3975, balanced: 107 }
  expect in_passes == Tally { waits: 1114, turns: 4595, balanced: 113 }
}
