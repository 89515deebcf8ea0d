// Drops a tap that can't have been meant for the step that it lands on. Stet drops the rest of a
// double tap too, but goes by when the page hears of it, and a slow phone can be too late for that.
import browser

// A tap on one of these may bring another step. A table's headings only sort it.
const step_controls = "a, button:not(thead *)"

// When the step reached the screen. It's none until then.
var shown_at: F64? = none

// When the finger that's now on the screen touched it.
var touched_at: F64? = none

// Whether the last tap was on one of the `step_controls`, or was dropped.
var is_tap_spent = false

// These hear a tap before any control does, even one in a dialog.
pub fn listen() {
  window.on_pointerdown(event => @touched_at = event.time_stamp, capture: true)
  window.on_pointercancel(_ => @touched_at = none, capture: true)
  window.on_click(event => take_or_drop(event), capture: true)
}

fn take_or_drop(click: browser.PointerEvent) {
  // A key makes a click too, whose `detail` is 0. A tap's is how many have come in a row.
  touch = @touched_at.take()
  made_at = if click.detail > 0 and touch is some(at) {
    min(at, click.time_stamp)
  } else {
    click.time_stamp
  }

  is_seen = @shown_at is some(shown) and shown <= made_at
  if not is_seen or (click.detail > 1 and @is_tap_spent) {
    click.prevent_default()
    click.stop_immediate_propagation()
    @is_tap_spent = true
    return
  }

  @is_tap_spent = click.target_element?.closest(step_controls) is not none
  if @is_tap_spent { wait_for_new_step() }
}

// No tap counts from now until what the page draws next is on the screen.
pub action wait_for_new_step() {
  restart if running

  @shown_at = none
  await next_draw()

  // The wait for a frame ends just before it's painted, and a timer can run only after that.
  _ = await Window.next_frame()
  await sleep(0ms)

  // A new event has the time by the same clock as a tap, in a test too.
  @shown_at = Event("shown").time_stamp
}
