// The practice house. It has one of each fault, and a back bedroom at the end of a long, thin run.
import ./job { Job }
import ./plumbing { Hidden, Plumbing }
import ./radiator { Floor, Kind, Radiator }
import ./valve { Quarters, Valve }

pub const behind_the_walls = Plumbing {
  head: 36.0,
  boiler: 0.5,
  riser: 0.02,
  rooms: [
    Hidden { pipe: 0.01, tails: 0.2, bite: 2.6 },
    Hidden { pipe: 0.02, tails: 0.25, bite: 2.4 },
    Hidden { pipe: 0.04, tails: 0.3, bite: 2.4, fault: :sludge },
    Hidden { pipe: 0.05, tails: 0.3, bite: 2.6, fault: :air },
    Hidden { pipe: 0.1, tails: 0.5, bite: 2.4, fault: :stuck },
    Hidden { pipe: 0.6, tails: 1.7 },
  ],
}

// Every lockshield here has two turns of travel.
fn as_found(name: Str, floor: Floor, kind: Kind, open: Quarters) -> Radiator {
  Radiator { name, floor, kind, valve: Valve { travel: 8, open } }
}

pub fn house() -> List<Radiator> {
  [
    as_found("Hall", :ground, :small, 8),
    as_found("Kitchen", :ground, :medium, 4),
    as_found("Living room", :ground, :large, 8),
    as_found("Bathroom", :first, :small, 8),
    as_found("Front bedroom", :first, :medium, 4),
    as_found("Back bedroom", :first, :large, 8),
  ]
}

pub fn new_job(first_round: Int = 1) -> Job {
  Job(house(), first_round: first_round) catch _ { panic("the practice house has open radiators") }
}

// The house with its faults mended and a round read, so that all that's wrong is the balance.
pub fn before_balancing() -> Job {
  var job = new_job()
  {
    behind_the_walls.read_all(edit job)
    for at, hidden in behind_the_walls.rooms {
      if hidden.fault is some(fault) { job.mend(at, fault) }
    }

    behind_the_walls.read_all(edit job)
  } catch _ {
    panic("the practice house shows its faults")
  }

  job
}

test "the practice house shows one of each fault, and then only a cold back bedroom" {
  var job = new_job()
  behind_the_walls.read_all(edit job)
  expect List.filled_by(6, at => job.suspicion(at)) == [none, none, :sludge, :air, :stuck, none]
  job = before_balancing()
  expect not job.has_suspicion()
  expect job.readings().map(reading => reading.feel) == [:hot, :hot, :hot, :hot, :hot, :lukewarm]
}
