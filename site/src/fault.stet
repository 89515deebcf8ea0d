// Tells a fault in one radiator from a shortage of water, which is all that balancing can mend.
import json { Json }
import ./reading { Reading, room_temperature, warm_pipe }

pub table Fault | label: Str    | repair: Str {
  air           | "Air"         | "bled"
  stuck         | "Stuck valve" | "valve freed"
  sludge        | "Sludge"      | "flushed"
}

pub Fault is Json

// Two return pipes that are within 5 °C have much the same water behind them.
const like_returns = 50

// Water that's moving briskly gets to the return pipe with at least two thirds of its heat.
pub fn is_brisk(reading: Reading) -> Bool {
  reading.back >= warm_pipe
    and 3 * (reading.back - room_temperature) >= 2 * (reading.flow - room_temperature)
}

// Whether `other` is hot all over on about as little water as this radiator has.
pub fn keeps_up_with(reading: Reading, other: Reading) -> Bool {
  other.feel == :hot and other.back - reading.back <= like_returns
}

// The faults that a reading points to, beside the others in its `round`, in the order to look for
// them. `should_be_hot` says that the heating is known to be on, and that this radiator's
// lockshield is open.
pub fn diagnose(reading: Reading, round: [Reading], should_be_hot: Bool) -> List<Fault> {
  // A cold top is never put down to balance, and nor is a radiator that's cold when it shouldn't
  // be.
  claim if reading.feel == :cold_top { result.has(:air) }
  claim if should_be_hot and not reading.is_fed() { result.has(:air) or result.has(:stuck) }

  // Nobody is sent to mend a radiator that's working, or a valve that has a reason to be cold.
  claim if reading.feel == :hot and reading.flow >= warm_pipe { result.is_empty() }
  claim if not should_be_hot { not result.has(:stuck) }

  match reading.feel {
    // Air doesn't keep the flow pipe cold.
    :cold_top => if should_be_hot and not reading.is_fed() { [:air, :stuck] } else { [:air] }

    // Hot water is running along the bottom of a radiator that's otherwise full of air.
    :cold if is_brisk(reading) => [:air]
    _ if not reading.is_fed() => if should_be_hot { [:stuck] } else { [] }

    // A starved radiator is cold at the bottom too, but then its return pipe is cool as well.
    :cold_bottom if is_brisk(reading) => [:sludge]

    // In a house with a wide drop every return pipe is cool, so go by the radiators that are hot.
    :cold_bottom if round.any(other => keeps_up_with(reading, other)) => [:sludge]
    else => []
  }
}
