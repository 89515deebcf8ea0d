// Goes round made-up houses in every sort of way, beside a plain list of the turns to come.
import json
import random
import ./card
import ./helpers { excuse_all, made_up_house }
import ./visit { Entry, Visit }

const now = Moment.from_ms(0)

// `stale` is the last press over again, from a tab that didn't hear of it.
type Press = turn | skip | seize | end | read_again | reload | stale

// Few valves are fully open, and half of the houses have a blocked radiator, so paths are scarce.
fn scarce_paths(seed: Int) -> Job {
  (house, pipes) = made_up_house(seed)
  var rng = random.stream(seed, 4), radiators = house.radiators(), plumbing = pipes
  for edit radiator in radiators {
    travel = radiator.valve.travel
    radiator.valve.open = if rng.chance(0.25) { travel } else { rng.between(3, travel - 1) }
  }

  if rng.chance(0.5) {
    blocked = rng.below(radiators.size)
    plumbing.rooms[blocked].tails = 1e9
    radiators[blocked].valve.open = radiators[blocked].valve.travel
  }

  var job = Job(radiators)
  plumbing.read_all(edit job)
  excuse_all(edit job)
  job
}

// The turns that a job takes, if each is tried as the fitter's own.
fn taken(job: Job, turns: [Turn]) -> List<Turn> {
  var trial = copy job, kept = List<Turn>()
  for turn in turns {
    trial.turn(turn) catch _ { continue }
    kept.push(turn)
  }

  kept
}

// Returns how many turns were dropped.
fn go_round(seed: Int, presses: [Press]) -> Int {
  found = scarce_paths(seed)
  var visit = Visit("", found)
  plan = visit.plan() else return 0
  var last = Entry.pass_started(plan), to_come = plan.turns, log = copy found.log, dropped = 0
  var seized = List<Size>()
  visit.enter(last, now)
  expect taken(found, to_come) == to_come
  for press in presses {
    shown = visit.pass else break
    match press {
      :turn => {
        last = :pass_turned(shown)
        log.push(:turned(to_come.remove(0)))
      }
      :skip | :seize => {
        last = if press == :skip { :pass_skipped(shown) } else { :pass_seized(shown) }
        if press == :seize { seized.push(to_come[0].room) }
        kept = taken(visit.job, to_come[1..])
        dropped += to_come.size - 1 - kept.size
        to_come = kept
      }
      :end => (last, to_come) = (:pass_ended(shown), [])
      :read_again => {
        (last, to_come) = (:restarted, [])
        log.push(:restarted)
      }
      :reload => visit = json.decode<Visit>(json.encode(visit))
      :stale => expect visit.enter(last, now) fails
    }

    if press is not :reload | :stale { visit.enter(last, now) }
    expect (visit.pass?.turns else []) == to_come and visit.job.log == log
    expect visit.job.seized() == seized.sorted()
    expect (card.write(visit.job) is none) == (log != found.log)

    // By the first readings alone, a house that had a clear path still has one.
    working =
      List.filled_by(found.rooms.size, at => Size(at)).filter(at => found.readings()[at].is_fed())
    if working.any(at => found.valve(at).is_fully_open()) {
      expect working.any(at => visit.job.valve(at).is_fully_open())
    }
  }

  dropped
}

test "whatever is pressed, a pass offers just the turns that the job would still take" (
  seed: u16,
  presses: List<Press>,
) {
  _ = go_round(seed, presses)
}

test "skipping any of a pass's first turns drops just those that the job would refuse" {
  set_time_limit(120s)
  var dropped = 0
  for seed in 0..100 {
    for skips in 0..8 {
      presses = List.filled_by(11, at => if (skips >> at) & 1 == 1 { Press.skip } else { :turn })
      dropped += go_round(seed, presses)
    }
  }

  expect dropped >= 50
}
