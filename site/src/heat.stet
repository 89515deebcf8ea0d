// Links the water that goes through a radiator to how much it cools. The water's lead over the room
// dies away exponentially along the radiator, so two temperatures and a size give the flow.
import ./radiator { Kind }
import ./reading { Reading, room_temperature }

// A litre a minute carries this many watts for each degree that it cools.
const watts_per_degree = 69.7

// A thermometer on a pipe can't be trusted with less than this, in tenths of a degree.
const least_difference = 10

// At this flow, in litres a minute, a radiator's water would lose 63% of its lead over the room.
fn slow_flow(kind: Kind) -> F64 { F64(kind.watts) / 50.0 / watts_per_degree }

// The litres a minute that a reading points to. One that isn't fed is taken to get a trickle.
pub fn flow_from(reading: Reading, kind: Kind) -> F64 {
  if not reading.is_fed() { return slow_flow(kind) / 20.0 }
  lead = reading.flow - room_temperature
  lead_left = (reading.back - room_temperature).clamp(least_difference, lead - least_difference)
  slow_flow(kind) / (F64(lead) / F64(lead_left)).ln()
}

// The part of its lead over the room that the water loses in a radiator, from 0 to 1.
pub fn cooling(flow: F64, kind: Kind) -> F64 { 1.0 - (-slow_flow(kind) / flow).exp() }

test "the flow carries the heat that the radiator gives out" {
  // At 73 °C in and 63 °C out, the water is 50 °C above the room, so the radiator gives its 1,100
  // W.
  flow = flow_from(Reading { feel: :hot, flow: 730, back: 630 }, :medium)
  expect (flow * 69.7 * 10.0).is_near(1100.0, 5.0)
  expect (cooling(flow, :medium) * 55.0).is_near(10.0, 1e-9)
}

test "every reading gives a flow that can be used" (reading: Reading, kind: Kind) {
  flow = flow_from(reading, kind)
  expect flow.is_finite() and flow > 0.0
}
