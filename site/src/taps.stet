// Drops a tap that can't have been meant for the step that it lands on. Stet drops the rest of a
// double tap too, but goes by when the page hears of it, and a slow phone can be too late for that.
import browser

// A tap on one of these may bring another step. A table's headings only sort it.
const step_controls = "a, button:not(thead *)"

// A fitter who's kept waiting this long may tap again, just as the next step shows. So nothing
// counts there until there has been time to notice it.
const slow_answer = 200ms
const ms_to_notice = 500.0

// When taps began to count for the step that's on the screen. It's none until that's painted.
var ready_at: F64? = none

// When the page heard the tap that it's now answering.
var heard_at: MonotonicTime? = none

// When the finger that's now on the screen touched it.
var touched_at: F64? = none

// Whether the last tap was on one of the `step_controls`, or was dropped.
var is_tap_spent = false

// These hear a tap before any control does, even one in a dialog.
pub fn listen() {
  window.on_pointerdown(event => @touched_at = event.time_stamp, capture: true)
  window.on_pointercancel(_ => @touched_at = none, capture: true)
  window.on_click(event => take_or_drop(event), capture: true)
}

fn take_or_drop(click: browser.PointerEvent) {
  // A key makes a click too, whose `detail` is 0. A tap's is how many have come in a row.
  touch = @touched_at.take()
  made_at = if click.detail > 0 and touch is some(at) {
    min(at, click.time_stamp)
  } else {
    click.time_stamp
  }

  is_seen = @ready_at is some(ready) and ready <= made_at
  if not is_seen or (click.detail > 1 and @is_tap_spent) {
    click.prevent_default()
    click.stop_immediate_propagation()
    @is_tap_spent = true
    return
  }

  @is_tap_spent = click.target_element?.closest(step_controls) is not none
  if @is_tap_spent {
    @heard_at = Clock.monotonic()
    wait_for_new_step()
  }
}

// No tap counts from now until what the page draws next is on the screen.
pub action wait_for_new_step() {
  restart if running

  @ready_at = none
  await next_draw()

  // The wait for a frame ends just before it's painted, and a timer can run only after that.
  _ = await Window.next_frame()
  await sleep(0ms)

  was_slow = @heard_at.take() is some(heard) and Clock.monotonic() - heard > slow_answer

  // A new event has the time by the same clock as a tap, in a test too.
  @ready_at = Event("shown").time_stamp + if was_slow { ms_to_notice } else { 0.0 }
}
