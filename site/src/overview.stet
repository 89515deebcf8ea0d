// The figures that the page shows for each radiator. They're worked out here, and not in the views,
// so that they can be tested by themselves and claims can cover them.
import ./advice
import ./fault { Fault }
import ./job { Job, Turn }
import ./model
import ./radiator { Radiator }
import ./reading { Reading }

// `litres` is the estimated flow in a minute, and `share` is that as a percentage of a fair share.
pub data Line {
  key at: Size,
  radiator: Radiator,
  reading: Reading? = none,
  suspicion: Fault? = none,
  litres: F64? = none,
  share: Int? = none,
}

pub fn lines(job: Job) -> List<Line> {
  claim result.size == job.rooms.size

  // What's shown is the valve as it is now, and a reading only if it's from this round.
  claim every at, line in result {
    line.radiator == job.rooms[at].radiator and line.reading == job.rooms[at].reading()
  }

  claim every at, line in result { line.suspicion == job.suspicion(at) }

  // No flow or share is shown while a reading is missing, or a fault could be behind it.
  claim every line in result {
    advice.is_clear(job) or (line.litres is none and line.share is none)
  }

  flows = estimated_flows(job)
  shares = model.shares(job.radiators(), flows)
  List.filled_by(job.rooms.size, at => Line {
    at,
    radiator: job.rooms[at].radiator,
    reading: job.rooms[at].reading(),
    suspicion: job.suspicion(at),
    litres: flows.get(at),
    share: shares.get(at),
  })
}

// A fault makes a radiator's drop say little about its flow, so there are none until all is clear.
fn estimated_flows(job: Job) -> List<F64> {
  if not job.is_all_read() or not job.may_balance() { return [] }
  model.flows_from(job.radiators(), job.readings())
}

// What the model expects some turns to do to one radiator's share of the water.
pub data Shift { key at: Size, now: Int, expected: Int }

// Every radiator's shift, once all of the turns have been made.
pub fn shifts(job: Job, turns: [Turn]) -> List<Shift> {
  radiators = job.radiators()
  fitted = model.fit(radiators, job.readings(), seized: job.seized())
  var settings = fitted.settings()
  now = model.shares(radiators, fitted.flows(settings))
  for turn in turns { settings[turn.room] = turn.to }
  expected = model.shares(radiators, fitted.flows(settings))
  List.filled_by(now.size, at => Shift { at, now: now[at], expected: expected[at] })
}

// The shifts for the radiator that's turned, and for the worst off of the others that are open.
pub fn forecast(job: Job, turn: Turn) -> List<Shift> {
  all = shifts(job, [turn])
  others = all.filter(it => it.at != turn.room and not job.valve(it.at).is_shut())
  neediest = others.min_by(it => it.now) else return [all[turn.room]]
  [all[turn.room], neediest]
}
