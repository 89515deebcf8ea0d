// Small houses for the tests of the rules.
import ./job { Job }
import ./radiator { Radiator }
import ./reading { Feel, Reading }
import ./valve { Quarters, Valve }

// Medium radiators on one floor, whose valves have three turns of travel.
pub fn row_of(settings: [Quarters]) -> List<Radiator> {
  List.filled_by(settings.size, at => Radiator {
    name: "Room {at}",
    floor: :ground,
    kind: :medium,
    valve: Valve { travel: 12, open: settings[at] },
  })
}

// A reading in whole degrees.
pub fn felt(feel: Feel, flow: Int, back: Int) -> Reading {
  Reading { feel, flow: flow * 10, back: back * 10 }
}

pub fn read_all(edit job: Job, readings: [Reading]) {
  for at, reading in readings { job.record(at, reading, job.round) }
}

pub fn job_with(settings: [Quarters], readings: [Reading]) -> Job {
  var job = Job(row_of(settings))
  read_all(edit job, readings)
  job
}
