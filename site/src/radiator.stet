// What's known about a radiator before anything is measured.
import json { Json }
import ./valve { Valve }

pub table Floor | label: Str {
  ground        | "Ground floor"
  first         | "First floor"
  second        | "Second floor"
}

// `watts` is the catalogue output, with the water 50 °C above the room.
pub table Kind | label: Str   | watts: Int {
  towel_rail   | "Towel rail" | 450
  small        | "Small"      | 700
  medium       | "Medium"     | 1100
  large        | "Large"      | 1700
  very_large   | "Very large" | 2500
}

// In a list of these, the radiators on each floor come in the order that the pipes reach them.
pub data Radiator { name: Text, floor: Floor, kind: Kind, valve: Valve }
pub Radiator is Json
