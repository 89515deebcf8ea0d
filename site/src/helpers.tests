// Small houses for the tests of the rules.
import random
import ./advice
import ./job { Job, Turn }
import ./plumbing { Hidden, Plumbing }
import ./radiator { Floor, Kind, Radiator }
import ./reading { Feel, Reading }
import ./valve { Quarters, Valve }

// Medium radiators on one floor, whose valves have three turns of travel.
pub fn row_of(settings: [Quarters]) -> List<Radiator> {
  List.filled_by(settings.size, at => Radiator {
    name: "Room {at}",
    floor: :ground,
    kind: :medium,
    valve: Valve { travel: 12, open: settings[at] },
  })
}

// A reading in whole degrees.
pub fn felt(feel: Feel, flow: Int, back: Int) -> Reading {
  Reading { feel, flow: flow * 10, back: back * 10 }
}

pub fn read_all(edit job: Job, readings: [Reading]) {
  for at, reading in readings { job.record(at, reading, job.round) }
}

pub fn job_with(settings: [Quarters], readings: [Reading]) -> Job {
  var job = Job(row_of(settings))
  read_all(edit job, readings)
  job
}

// Looks into each fault that the advice brings up, and mends none.
pub fn excuse_all(edit job: Job) {
  while advice.next_step(job) is :mend(at, fault) { job.excuse(at, fault) }
}

pub fn with_seized(take job: Job, rooms: [Size]) -> Job {
  for at in rooms { job.seize(at) }
  job
}

// Three greedy radiators, and then one that's short of water.
pub fn three_greedy() -> List<Reading> {
  [felt(:hot, 70, 66), felt(:hot, 70, 66), felt(:hot, 70, 65), felt(:lukewarm, 68, 46)]
}

pub fn half_close(room: Size, from: Quarters = 12) -> Turn { Turn { room, from, to: from / 2 } }

// A house of `size` radiators, or else of 3 to 11. In every third one, someone has been at the
// valves.
pub fn made_up_house(seed: Int, size: Int? = none) -> (Job, Plumbing) {
  var rng = random.new(seed), radiators = List<Radiator>(), rooms = List<Hidden>()
  tightness = 0.01 + 0.15 * rng.float()
  for at in 0..(size else (3 + rng.below(9))) {
    travel = 8 + rng.below(13)
    valve = Valve { travel, open: if seed % 3 == 0 { 2 + rng.below(travel - 1) } else { travel } }
    radiators.push(Radiator {
      name: "Room {at}",
      floor: Floor.all[rng.below(2)],
      kind: Kind.all[rng.below(5)],
      valve,
    })

    rooms.push(Hidden {
      pipe: tightness * (0.3 + rng.float()),
      tails: 0.3 + rng.float(),
      bite: 1.8 + rng.float(),
    })
  }

  (head, boiler) = (20.0 + 25.0 * rng.float(), 0.05 + 0.15 * rng.float())
  (Job(radiators), Plumbing { head, boiler, riser: tightness / 4.0, rooms })
}
