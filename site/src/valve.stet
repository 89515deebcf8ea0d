// A lockshield: the capped valve that a fitter sets once, to share out the water.
import json { Json }

pub const quarters_in_a_turn = 4

// Settings are counted in quarter turns from shut, so nothing between two quarters can be written.
pub type Quarters = Int where 0 <= it <= 40

// How far a valve goes from shut to fully open, which is from one turn to ten.
pub type Travel = Int where 4 <= it <= 40

pub data Valve { travel: Travel, open: Quarters } where open <= travel
pub Valve is Json

pub fn Valve.is_shut(self) -> Bool { @open == 0 }

pub fn Valve.is_fully_open(self) -> Bool { @open == @travel }

// Writes a number of quarter turns as a fitter would, such as "1¾".
pub fn fraction(quarters: Quarters) -> Text {
  whole = quarters / quarters_in_a_turn
  part = match quarters % quarters_in_a_turn {
    1 => "¼"
    2 => "½"
    3 => "¾"
    else => return "{whole}"
  }

  if whole == 0 { part } else { "{whole}{part}" }
}

pub fn turns(quarters: Quarters) -> Text {
  if 0 < quarters <= quarters_in_a_turn {
    "{fraction(quarters)} turn"
  } else {
    "{fraction(quarters)} turns"
  }
}

pub fn Valve.setting(self) -> Text {
  if @is_shut() { "shut" } else if @is_fully_open() { "fully open" } else { "{turns(@open)} open" }
}

test "quarter turns are written as fractions" {
  expect [0, 1, 2, 3, 4, 5, 8, 11].map(turns)
    == ["0 turns", "¼ turn", "½ turn", "¾ turn", "1 turn", "1¼ turns", "2 turns", "2¾ turns"]
}

test "the two ends of the travel have names" {
  expect Valve { travel: 10, open: 0 }.setting() == "shut"
  expect Valve { travel: 10, open: 9 }.setting() == "2¼ turns open"
  expect Valve { travel: 10, open: 10 }.setting() == "fully open"
}
