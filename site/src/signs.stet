// The signs of each fault as README.md gives them, for the claims in job.stet. These check
// fault.stet by saying it again, so they share no function or constant with it.
import ./reading { Reading }

spec fn keeps_its_heat(reading: Reading) -> Bool {
  reading.back >= 300 and 3 * (reading.back - 180) >= 2 * (reading.flow - 180)
}

// Its top is cold, or all of it is although hot water is passing through.
pub spec fn shows_air(reading: Reading) -> Bool {
  reading.feel == :cold_top or (reading.feel == :cold and keeps_its_heat(reading))
}

// Its flow pipe is cold however it feels, or it's cold all over and that isn't down to air.
pub spec fn shows_stuck(reading: Reading) -> Bool {
  reading.flow < 300 or (reading.feel == :cold and not shows_air(reading))
}

// Its bottom is cold, though it has water enough by its own pipes or by a hot radiator's.
pub spec fn shows_sludge(reading: Reading, round: [Reading]) -> Bool {
  matches_a_hot_one = any other in round { other.feel == :hot and other.back - reading.back <= 50 }
  reading.feel == :cold_bottom
    and reading.flow >= 300
    and (keeps_its_heat(reading) or matches_a_hot_one)
}
