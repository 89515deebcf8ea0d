// How water shares itself out in a two-pipe system. A riser goes up from the boiler, a pair of
// pipes runs from it along each floor, and the radiators bridge that pair like the rungs of a
// ladder.
//
// Flows are in litres a minute, and pressures in kilopascals. A part with resistance R loses
// R × flow² of pressure, so a network like this has an exact answer, with no need to iterate.
import ./radiator { Floor }

// One radiator's way round. `pipe` is the shared length that leads to it from the one before, and
// `own` is its valves and tails, which is infinite if they're shut.
pub data Branch { floor: Floor, pipe: F64, own: F64 }

// `head` is the pump's pressure with no flow, and `riser` is the resistance of each storey's
// length.
pub data Network { head: F64, boiler: F64, riser: F64, branches: List<Branch> }

data Rung { pipe: F64, own: F64 }

// A ladder seen from its start: its resistance, and the part of its water that each rung gets.
data Ladder { resistance: F64, shares: List<F64> }

fn ladder(rungs: [Rung]) -> Ladder {
  // Going back from the far end, each rung is in parallel with all that lies beyond it.
  var resistance = F64.infinity(), shares = List.filled(rungs.size, 0.0)
  for at, rung in reverse rungs {
    through = 1.0 / rung.own.sqrt()
    both = through + 1.0 / resistance.sqrt()
    if both > 0.0 { shares[at] = through / both }
    resistance = rung.pipe + 1.0 / (both * both)
  }

  // So far, each share is of the water that gets as far as its rung.
  var left = 1.0
  for edit share in shares {
    share *= left
    left -= share
  }

  Ladder { resistance, shares }
}

// The flow through each branch.
pub fn Network.flows(self) -> List<F64> {
  floors = Floor.all.map(floor => ladder(@branches
    .filter(it => it.floor == floor)
    .map(it => Rung { pipe: it.pipe, own: it.own })))
  house = ladder(floors.map(floor => Rung { pipe: @riser, own: floor.resistance }))
  total = (@head / (@boiler + house.resistance)).sqrt()

  var flows = List<F64>(), passed = List.filled(Floor.all.size, 0)
  for branch in @branches {
    level = Int(branch.floor)
    flows.push(total * house.shares[level] * floors[level].shares[passed[level]])
    passed[level] += 1
  }

  flows
}

// The water in the shared length that leads to a radiator: its own, and that of those beyond it.
pub fn carried_to(at: Size, floors: [Floor], flows: [F64]) -> F64 {
  var total = 0.0
  for other in at..flows.size {
    if floors[other] == floors[at] { total += flows[other] }
  }

  total
}

// The water in the length of the riser that leads up to a floor.
pub fn carried_up_to(floor: Floor, floors: [Floor], flows: [F64]) -> F64 {
  var total = 0.0
  for at, flow in flows {
    if Int(floors[at]) >= Int(floor) { total += flow }
  }

  total
}

// The pressure that's lost in the shared pipes on the way to each branch, at the given flows.
pub fn Network.shared_losses(self, flows: [F64]) -> List<F64> {
  floors = @branches.map(branch => branch.floor)
  var lost = List<F64>(), so_far = 0.0
  for floor in Floor.all {
    so_far += @riser * carried_up_to(floor, floors, flows).powi(2)
    lost.push(so_far)
  }

  var losses = List<F64>()
  for at, branch in @branches {
    lost[Int(branch.floor)] += branch.pipe * carried_to(at, floors, flows).powi(2)
    losses.push(lost[Int(branch.floor)])
  }

  losses
}
