// A pass: several turns, made one after another, for one round of readings.
import ./job { Job, Turn, is_allowed }
import ./radiator { Radiator }

// `turns` are those that are still to come. It was planned in `round`, and `number` counts the
// job's passes, so that a tab which still shows one can't mistake another for it.
pub data Pass { round: Int, number: Int, turns: List<Turn>, made: Size = 0 }
  where not turns.is_empty()

pub fn Pass.next_turn(self) -> Turn { @turns[0] }

// Whether the job would take each turn that's still to come, and none is of a seized lockshield.
pub fn Pass.fits(self, job: Job) -> Bool {
  job.may_balance()
    and are_allowed(@turns, job.radiators(), job.blockages())
    and @turns.all(turn => turn.room < job.rooms.size and not job.rooms[turn.room].is_seized)
}

pub fn Pass.after_turn(self) -> Pass? {
  if @turns.size == 1 { none } else { Pass { ..self, turns: @turns[1..], made: @made + 1 } }
}

// What's left of the pass once its next turn is skipped, and the later turns that fall with it.
pub fn Pass.after_skip(self, job: Job) -> (Pass?, List<Turn>) {
  require @fits(job)
  claim if result.0 is some(pass) {
    pass.fits(job) and pass == Pass { ..self, turns: pass.turns }
  }

  claim every turn in result.1 { turn.room < job.rooms.size }

  turns = allowed(@turns[1..], job.radiators(), job.blockages())
  dropped = @turns[1..].filter(turn => not turns.has(turn))
  (if turns.is_empty() { none } else { Pass { ..self, turns } }, dropped)
}

// Whether the rules allow each turn, once those before it have been made.
pub fn are_allowed(turns: [Turn], radiators: [Radiator], blockages: [Bool]) -> Bool {
  every at, turn in turns { is_allowed(turn, radiators, blockages, earlier: turns[..at]) }
}

// Leaves out each turn that the rules would refuse, once those that are kept before it are made.
fn allowed(turns: [Turn], radiators: [Radiator], blockages: [Bool]) -> List<Turn> {
  require blockages.size == radiators.size
  claim are_allowed(result, radiators, blockages)
  claim every turn in result { turns.has(turn) }

  var kept = List<Turn>()
  for turn in turns {
    if is_allowed(turn, radiators, blockages, earlier: kept) { kept.push(turn) }
  }

  kept
}

pub proof fn has_each_valve_once(turns: [Turn], radiators: [Radiator], blockages: [Bool]) {
  require blockages.size == radiators.size and are_allowed(turns, radiators, blockages)
  claim every turn in turns { turn.room < radiators.size }
  claim every later in 0..turns.size {
    every earlier in 0..later { turns[earlier].room != turns[later].room }
  }
}

// Once the first turn has been made, the rest are allowed just as they were with it still to come.
pub proof fn rest_is_allowed(
  turns: [Turn],
  before: [Radiator],
  after: [Radiator],
  blockages: [Bool],
) {
  require turns.size > 0 and blockages.size == before.size and are_allowed(turns, before, blockages)
  require is_made(turns[0], before, after)
  claim are_allowed(turns[1..], after, blockages)
}

spec fn is_made(turn: Turn, before: [Radiator], after: [Radiator]) -> Bool {
  after.size == before.size and every at in 0..before.size {
    after[at].valve.travel == before[at].valve.travel
      and after[at].valve.open == if at == turn.room { turn.to } else { before[at].valve.open }
  }
}
