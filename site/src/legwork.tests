// Counts the work that passes save, in made-up houses of ten radiators.
import random { Rng }
import ./advice
import ./helpers { made_up_house }
import ./job { Job }
import ./plumbing { Plumbing }
import ./reading { Reading, spread }

const houses = 200

// `error` is how far out the thermometer can be each time, in tenths of a degree.
data Fitter { takes_passes: Bool, error: Int }

data Tally { waits: Int = 0, turns: Int = 0, balanced: Int = 0 }

fn truth(job: Job, plumbing: Plumbing) -> List<Reading> {
  List.filled_by(job.rooms.size, at => plumbing.read(job, at))
}

fn Fitter.measure(self, exact: Reading, edit rng: Rng) -> Reading {
  one = exact.flow + rng.between(-@error, @error)
  other = exact.back + rng.between(-@error, @error)
  Reading { feel: exact.feel, flow: max(one, other), back: min(one, other) }
}

fn Fitter.do_job(self, seed: Int, edit tally: Tally) {
  (house, plumbing) = made_up_house(seed, size: 10)
  var job = copy house, rng = random.stream(seed, 3)
  loop {
    match advice.next_step(job) {
      :read(at) => job.record(at, @measure(plumbing.read(job, at), edit rng), job.round)
      :mend(at, fault) => job.excuse(at, fault)
      :turn(advised) | :open_shut(advised) => {
        turns = if @takes_passes and advice.plan_pass(job) is some(plan) { plan } else { [advised] }
        for turn in turns { job.turn(turn) }
        tally.turns += turns.size
        tally.waits += 1
      }
      :start_heating | :balanced | :stalled => break
    }
  }

  if advice.next_step(job) == :balanced {
    tally.balanced += 1
  } else {
    expect spread(truth(job, plumbing)) <= spread(truth(house, plumbing))
  }
}

fn Fitter.tally(self) -> Tally {
  var tally = Tally {}
  for seed in 0..houses { @do_job(seed, edit tally) }
  tally
}

// README.md gives the figures in these two tests, so change it when they change.
test "passes need at most half the waits, and balance at least nine tenths as many houses" {
  set_time_limit(5m)
  singly = Fitter { takes_passes: false, error: 0 }.tally()
  in_passes = Fitter { takes_passes: true, error: 0 }.tally()
  expect 2 * in_passes.waits <= singly.waits and 10 * in_passes.balanced >= 9 * singly.balanced
  expect singly == Tally { waits: 3585, turns: 3585, balanced: 91 }
  expect in_passes == Tally { waits: 867, turns: 3879, balanced: 100 }
}

test "passes still save work with a thermometer that's up to a degree out" {
  set_time_limit(5m)
  singly = Fitter { takes_passes: false, error: 10 }.tally()
  in_passes = Fitter { takes_passes: true, error: 10 }.tally()
  expect singly == Tally { waits: 3975, turns: 3975, balanced: 107 }
  expect in_passes == Tally { waits: 1114, turns: 4595, balanced: 113 }
}
