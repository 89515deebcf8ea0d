// Paints a radiator as a thermal camera would see it. It's an impression, from the feel and the two
// pipes, and no advice rests on it.
import ./reading { Reading, room_temperature }

pub data Color { red: Int, green: Int, blue: Int }

// The colors at 20 °C and every ten degrees above. The legend in house.css has the same ones.
const scale: List<Color> = [
  Color { red: 110, green: 175, blue: 235 },
  Color { red: 105, green: 110, blue: 220 },
  Color { red: 165, green: 75, blue: 180 },
  Color { red: 232, green: 75, blue: 90 },
  Color { red: 252, green: 145, blue: 45 },
  Color { red: 255, green: 218, blue: 110 },
]

fn between(from: Int, to: Int, percent: Int) -> Int { from + (to - from) * percent / 100 }

pub fn color(tenths: Int) -> Color {
  above = tenths.clamp(200, 699) - 200
  (low, high, percent) = (scale[above / 100], scale[above / 100 + 1], above % 100)
  Color {
    red: between(low.red, high.red, percent),
    green: between(low.green, high.green, percent),
    blue: between(low.blue, high.blue, percent),
  }
}

// The temperature at a point on the radiator, given as percentages from its top left corner.
pub fn surface(reading: Reading, across: Int, down: Int) -> Int {
  sound = between(reading.flow, reading.back, down)
  match reading.feel {
    :hot => sound
    :lukewarm =>
      between(between(reading.flow, reading.back, 85), (reading.back + room_temperature) / 2, down)
    :cold => min(room_temperature + 20, reading.flow)
    :cold_top => between(room_temperature, sound, ((down - 25) * 3).clamp(0, 100))

    // Sludge settles in a heap, which is highest in the middle.
    :cold_bottom =>
      between(sound, room_temperature + 40, ((down - 25 - (across - 50).abs()) * 3).clamp(0, 100))
  }
}

// How much a radiator lights up its room, from 0 to 100.
pub fn glow(reading: Reading) -> Int {
  mean = [15, 50, 85].sum(down => surface(reading, 50, down)) / 3
  ((mean - 400) / 2).clamp(0, 100)
}

test "the cold part of the picture is where the fitter felt it" {
  airy = Reading { feel: :cold_top, flow: 700, back: 600 }
  expect surface(airy, 50, 0) == room_temperature and surface(airy, 50, 100) == 600
  silted = Reading { ..airy, feel: :cold_bottom }
  expect surface(silted, 50, 0) == 700 and surface(silted, 50, 100) == 220
}

test "the scale is blended between its steps, and holds at its ends" {
  expect color(550) == Color { red: 242, green: 110, blue: 68 }
  expect color(0) == scale[0] and color(1000) == color(700)
}
