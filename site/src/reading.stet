// What a fitter finds at one radiator, by hand and with a thermometer on each pipe.
import json { Json }

// A pipe's temperature in tenths of a degree Celsius. Water in a radiator neither freezes nor
// boils.
pub type Tenths = Int where 0 <= it <= 1000

// Rooms aren't measured, and are taken to be at 18 °C.
pub const room_temperature = 180

// No heat worth the name has reached a pipe that's below 30 °C.
pub const warm_pipe = 300

pub table Feel | label: Str {
  hot          | "Hot all over"
  cold_top     | "Cold at the top"
  cold_bottom  | "Cold at the bottom"
  lukewarm     | "Lukewarm all over"
  cold         | "Cold all over"
}

// The water comes in by the flow pipe, and goes back by the return pipe.
pub data Reading { feel: Feel, flow: Tenths, back: Tenths } where back <= flow
pub Reading is Json

// The slower the water goes through a radiator, the more it cools on the way.
pub fn Reading.drop(self) -> Tenths { @flow - @back }

// Whether hot water is getting into the radiator at all.
pub fn Reading.is_fed(self) -> Bool { @feel != :cold and @flow >= warm_pipe }

// The gap between the largest drop and the smallest, which balancing sets out to close.
pub fn spread(readings: [Reading]) -> Int {
  claim every a in readings {
    every b in readings { a.drop() - b.drop() <= result }
  }

  claim readings.is_empty() or any a in readings {
    any b in readings { a.drop() - b.drop() == result }
  }

  drops = readings.map(reading => reading.drop())
  (drops.max() else 0) - (drops.min() else 0)
}

pub type Mistake =
  | no_feel
  | bad_flow
  | bad_return
  | swapped
  | hot_with_cold_pipes
  | hot_with_cold_return

type Typed = Decimal(1)

fn parse_degrees(text: Str) -> Tenths? {
  Tenths.of((try Typed.read(text.trim().replace(",", "."))).units)
}

// Makes a reading from what was entered in the form.
pub fn parse(feel: Feel?, flow_text: Str, return_text: Str) -> Reading {
  felt = feel else fail Mistake.no_feel
  flow = parse_degrees(flow_text) else fail Mistake.bad_flow
  back = parse_degrees(return_text) else fail Mistake.bad_return
  if back > flow { fail Mistake.swapped }
  if felt == :hot and flow < warm_pipe { fail Mistake.hot_with_cold_pipes }
  if felt == :hot and back < room_temperature { fail Mistake.hot_with_cold_return }
  Reading { feel: felt, flow, back }
}

// Writes a temperature with one decimal, such as "68.5".
pub fn degrees(tenths: Int) -> Text { "{Typed.units(tenths)}" }
