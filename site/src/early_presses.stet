// Drops the presses on the card that come too soon after the squall. Its buttons change places as
// the squall arrives, and a press may be on its way by then.
import browser
import ./play

const settling_ms = 500.0

// These are in milliseconds, on the clock that events are stamped by.
var caught_at: F64? = none
var pressed_at: F64? = none

task time_squall {
  restart on play.status

  @caught_at = if play.status == :caught { window.performance.now() } else { none }
}

// A click goes by when its press began, since a finger clicks whatever is under it as it lifts.
pub fn begin_press(time_stamp: F64) { @pressed_at = time_stamp }

fn is_too_soon() -> Bool {
  caught = @caught_at else return false
  (@pressed_at else window.performance.now()) < caught + settling_ms
}

// A press that comes too soon reaches none of the card's buttons, and gives none the focus.
pub fn drop_from(card: HTMLElement) {
  card.on_mousedown(event => if is_too_soon() { event.prevent_default() })
  card.on_click(event => screen(event), capture: true)
}

fn screen(click: MouseEvent) {
  is_by_key = click.detail == 0
  if not is_by_key and is_too_soon() { click.stop_propagation() }
  @pressed_at = none
}
