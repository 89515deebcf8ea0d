// A radiator's panel, in SVG. It's centered on x = 0, and reaches from y = 14 to y = 66.
import ../radiator { Kind }
import ../reading { Reading }
import ../thermal

const pitch = 9
const cells = 8

table fin_count(kind: Kind) -> Int {
  :towel_rail => 4
  :small      => 5
  :medium     => 7
  :large      => 9
  :very_large => 10
}

pub fn half_width(kind: Kind) -> F64 { F64(fin_count(kind) * pitch) / 2.0 }

// With no reading it's gray, since nothing is known about how warm it is now.
pub view PanelArt(kind: Kind, reading: Reading?) {
  fins = fin_count(kind)
  edge = half_width(kind)

  <g class="fins">
    <path class="headers" d="M{2.0 - edge} 22H{edge - 2.0}M{-edge} 59H{edge}"/>
    for fin in 0..fins {
      x = F64(fin * pitch) + F64(pitch) / 2.0 - edge
      for cell in 0..cells {
        heat =
          reading.map(it => thermal.surface(it, fin * 100 / (fins - 1), cell * 100 / (cells - 1)))
        color = heat.map(thermal.color) else thermal.Color { red: 84, green: 95, blue: 122 }
        <path
          d="M{x} {F64(cell) * 5.6 + 17.6}v5.6"
          stroke="rgb({color.red} {color.green} {color.blue})"
        />
      }
    }
  </g>
}
