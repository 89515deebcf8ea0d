// A make-believe heating system, which answers a thermometer as a real one would. It's for the
// practice house and the tests. The advice can't see in here, and its model is much cruder.
import ./fault { Fault }
import ./heat
import ./job { Job }
import ./pipes { Branch, Network }
import ./reading { Feel, Reading, Tenths, room_temperature, warm_pipe }
import ./valve { Valve }

// What's behind the wall in one room. `pipe` and `tails` are resistances, and `bite` is how sharply
// the lockshield closes down.
pub data Hidden { pipe: F64, tails: F64, bite: F64 = 2.0, fault: Fault? = none }

// `flow_tenths` is the temperature at which the water leaves the boiler.
pub data Plumbing {
  head: F64,
  boiler: F64,
  riser: F64,
  rooms: List<Hidden>,
  flow_tenths: Tenths = 700,
}

// The fault that a room has, until the fitter mends it.
pub fn Plumbing.fault(self, job: Job, at: Size) -> Fault? {
  fault = try @rooms[at].fault
  if job.log.has(:mended(at, fault)) { none } else { fault }
}

fn Hidden.resistance(self, valve: Valve, fault: Fault?) -> F64 {
  if fault == :stuck { return F64.infinity() }
  lockshield = 0.2 / (F64(valve.open) / F64(valve.travel)).pow(@bite)
  @tails + lockshield + if fault == :sludge { 0.1 } else { 0.0 }
}

fn Plumbing.flows(self, job: Job) -> List<F64> {
  branches = List.filled_by(job.rooms.size, at => Branch {
    floor: job.rooms[at].radiator.floor,
    pipe: @rooms[at].pipe,
    own: @rooms[at].resistance(job.valve(at), @fault(job, at)),
  })

  Network { head: @head, boiler: @boiler, riser: @riser, branches }.flows()
}

// The thermometer shows half degrees.
fn measured(lead: F64) -> Tenths {
  room_temperature + (lead / 5.0).round().to_int_clamped(0, 160) * 5
}

fn feel_of(flow: Tenths, back: Tenths, fault: Fault?) -> Feel {
  if flow < warm_pipe { return :cold }
  if fault == :air { return :cold_top }
  if fault == :sludge { return :cold_bottom }
  if back >= 480 { :hot } else { :lukewarm }
}

// What a fitter would find at a radiator, with the valves as the job has them.
pub fn Plumbing.read(self, job: Job, at: Size) -> Reading {
  flow = @flows(job)[at]
  fault = @fault(job, at)

  // Slow water cools on its way to the radiator. Air or sludge puts part of the radiator out of
  // use.
  lead = F64(@flow_tenths - room_temperature) * (-0.04 / flow).exp()
  working = if fault is none { 1.0 } else { 0.6 }
  lead_left = lead * (1.0 - heat.cooling(flow / working, job.rooms[at].radiator.kind))
  (hotter, cooler) = (measured(lead), measured(lead_left))
  Reading { feel: feel_of(hotter, cooler, fault), flow: hotter, back: cooler }
}

// Takes every reading that's still wanted.
pub fn Plumbing.read_all(self, edit job: Job) {
  claim succeeds

  for at in 0..job.rooms.size {
    if job.rooms[at].finding is :unread { job.record(at, @read(job, at), job.round) }
  }
}
