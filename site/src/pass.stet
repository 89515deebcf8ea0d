// A pass: several turns, made one after another, for one round of readings.
import ./job { Job, Turn, is_allowed }
import ./radiator { Radiator }

// `turns` are those that are still to come. It was planned in `round`, and `number` counts the
// job's passes, so that a tab which still shows one can't mistake another for it.
pub data Pass { round: Int, number: Int, turns: List<Turn>, made: Size = 0 }
  where not turns.is_empty()

pub fn Pass.next_turn(self) -> Turn { @turns[0] }

// Whether the job would take each turn that's still to come.
pub fn Pass.fits(self, job: Job) -> Bool {
  job.may_balance()
    and is_in_order(@turns)
    and are_allowed(@turns, job.radiators(), job.blockages())
}

pub fn Pass.after_turn(self) -> Pass? {
  if @turns.size == 1 { none } else { Pass { ..self, turns: @turns[1..], made: @made + 1 } }
}

// What's left of the pass once its next turn is skipped, and the later turns that fall with it.
pub fn Pass.after_skip(self, job: Job) -> (Pass?, List<Turn>) {
  turns = allowed(@turns[1..], job.radiators(), job.blockages())
  dropped = @turns[1..].filter(turn => not turns.has(turn))
  (if turns.is_empty() { none } else { Pass { ..self, turns } }, dropped)
}

// Openings come first and then closings, each in the order of the list. No valve comes twice.
pub fn is_in_order(turns: [Turn]) -> Bool {
  every later, turn in turns {
    turns[..later].all(earlier => {
      earlier.room != turn.room
        and (earlier.is_closing(), earlier.room) < (turn.is_closing(), turn.room)
    })
  }
}

// Whether the rules allow each turn, once those before it have been made.
pub fn are_allowed(turns: [Turn], radiators: [Radiator], blockages: [Bool]) -> Bool {
  first = turns.first() else return true
  is_allowed(first, radiators, blockages)
    and are_allowed(turns[1..], after(first, radiators), blockages)
}

// Leaves out each turn that the rules would refuse, once those that are kept before it are made.
fn allowed(turns: [Turn], radiators: [Radiator], blockages: [Bool]) -> List<Turn> {
  first = turns.first() else return []
  if is_allowed(first, radiators, blockages) {
    [first] + allowed(turns[1..], after(first, radiators), blockages)
  } else {
    allowed(turns[1..], radiators, blockages)
  }
}

fn after(turn: Turn, radiators: [Radiator]) -> List<Radiator> {
  var turned: List<Radiator> = radiators
  turned[turn.room].valve.open = turn.to
  turned
}
