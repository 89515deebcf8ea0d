// Small drawings of a valve's setting, a turn, and a share of the water.
import ../valve { Quarters, Valve, quarters_in_a_turn }

// A notch for each quarter turn of the travel. Those between the setting and `goal` stand out.
pub view Notches(valve: Valve, goal: Quarters? = none) {
  (low, high) = (min(valve.open, goal else valve.open), max(valve.open, goal else valve.open))

  <span class="notches" aria-hidden="true">
    for quarter in 1..=valve.travel {
      <i class.open={quarter <= low} class.moving={low < quarter <= high}></i>
    }
  </span>
}

// A lockshield seen from above, with an arrow that spirals round it as far as it's to be turned.
// A positive number of quarters is clockwise.
pub view Dial(quarters: Int) {
  degrees = quarters * 360 / quarters_in_a_turn
  (tip_x, tip_y) = on_spiral(degrees, 1.0)
  points = List.filled_by(161, step => {
    (x, y) = on_spiral(degrees, F64(step) / 160.0)
    "{x.to_fixed(1)},{y.to_fixed(1)}"
  })

  <svg class="dial" viewBox="-60 -60 120 120" aria-hidden="true">
    <circle class="body" r="25"/>
    <g class="spindle" style.--turn="{degrees}deg">
      <path d="M0-15 13-7.5v15L0 15-13 7.5v-15z"/>
      <path class="mark" d="M0-4v-19"/>
    </g>
    <polyline class="arrow" points={points.join(" ")}/>
    <path
      class="tip"
      d="M-1-7 11 0-1 7z"
      transform="translate({tip_x.round()} {tip_y.round()}) rotate({if quarters > 0 { degrees } else { degrees + 180 }})"
    />
  </svg>
}

// The point that's a `part` of the way along a spiral, which starts at twelve o'clock.
fn on_spiral(degrees: Int, part: F64) -> (F64, F64) {
  angle = (F64(degrees) * part).to_radians()
  radius = 35.0 + part * min(F64(degrees.abs()) / 30.0, 16.0)
  (radius * angle.sin(), -radius * angle.cos())
}

// The line across the bar is a fair share. The bar is full at two and a half times that.
pub view ShareBar(percent: Int) {
  <span
    class="share-bar"
    class.short={percent < 75}
    class.greedy={percent > 133}
    aria-hidden="true"
  >
    <i style.width="{min(percent * 2 / 5, 100)}%"></i>
  </span>
}
