// The practice house. It has one of each fault, and a back bedroom at the end of a long, thin run.
import ./job { Job }
import ./plumbing { Hidden, Plumbing }
import ./radiator { Floor, Kind, Radiator }
import ./valve { Travel, Valve }

pub const behind_the_walls = Plumbing {
  head: 20.0,
  boiler: 0.14,
  riser: 0.02,
  rooms: [
    Hidden { pipe: 0.01, tails: 0.45, bite: 2.5 },
    Hidden { pipe: 0.03, tails: 0.5, bite: 2.3 },
    Hidden { pipe: 0.08, tails: 0.45, fault: :sludge },
    Hidden { pipe: 0.08, tails: 0.5, bite: 2.5, fault: :air },
    Hidden { pipe: 0.25, tails: 0.5 },
    Hidden { pipe: 0.5, tails: 0.7, fault: :stuck },
    Hidden { pipe: 1.0, tails: 1.5 },
  ],
}

fn wide_open(name: Str, floor: Floor, kind: Kind, travel: Travel) -> Radiator {
  Radiator { name, floor, kind, valve: Valve { travel, open: travel } }
}

pub fn house() -> List<Radiator> {
  [
    wide_open("Hall", :ground, :small, 8),
    wide_open("Kitchen", :ground, :medium, 8),
    wide_open("Living room", :ground, :very_large, 10),
    wide_open("Bathroom", :first, :towel_rail, 8),
    wide_open("Front bedroom", :first, :medium, 8),
    wide_open("Box room", :first, :small, 8),
    wide_open("Back bedroom", :first, :large, 10),
  ]
}

pub fn new_job() -> Job {
  Job(house()) catch _ { panic("the practice house has open radiators") }
}

test "the practice house shows one of each fault, and then only a cold back bedroom" {
  var job = new_job()
  behind_the_walls.read_all(edit job)
  expect List.filled_by(7, at => job.suspicion(at))
    == [none, none, :sludge, :air, none, :stuck, none]
  job.mend(2, :sludge)
  job.mend(3, :air)
  job.mend(5, :stuck)
  behind_the_walls.read_all(edit job)
  expect not job.has_suspicion()
  expect job.readings().map(reading => reading.feel)
    == [:hot, :hot, :hot, :hot, :hot, :hot, :lukewarm]
}
