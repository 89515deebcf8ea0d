// A pass: several turns, made one after another, for one round of readings.
import ./job { Turn, is_allowed }
import ./radiator { Radiator }

// Openings come first and then closings, each in the order of the list. No valve comes twice.
pub fn is_in_order(turns: [Turn]) -> Bool {
  every later, turn in turns {
    turns[..later].all(earlier => {
      earlier.room != turn.room
        and (earlier.is_closing(), earlier.room) < (turn.is_closing(), turn.room)
    })
  }
}

// Whether the rules allow each turn, once those before it have been made.
pub fn are_allowed(turns: [Turn], radiators: [Radiator], blockages: [Bool]) -> Bool {
  first = turns.first() else return true
  is_allowed(first, radiators, blockages)
    and are_allowed(turns[1..], after(first, radiators), blockages)
}

fn after(turn: Turn, radiators: [Radiator]) -> List<Radiator> {
  var turned: List<Radiator> = radiators
  turned[turn.room].valve.open = turn.to
  turned
}
