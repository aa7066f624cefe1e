// Drops the second half of a double tap, for a control whose first half moves the page about.
//
// Stet does that by itself only if the control has gone, and only to the click. By then the press
// may have opened a list, or stepped a number.
import browser

// Two taps make a double tap if they're no further apart than this. README.md gives both limits.
const most_milliseconds = 500.0
const most_pixels = 32.0

data Tap { x: F64, y: F64, milliseconds: F64 }

var first: Tap? = none
var is_second_tap = false

// Call this with the click that may be the first half.
pub fn drop_second(click: PointerEvent) {
  @first = Tap { x: click.client_x, y: click.client_y, milliseconds: click.time_stamp }
}

// Call this with every press on the page. A tap is judged as the finger comes down, however long it
// then stays.
//
// The press comes from a view's handler, as the first click does, so that both are timed by the
// page's clock. A listener's event has the browser's own time, which a page test doesn't control.
pub fn press(event: PointerEvent) {
  @is_second_tap = @first is some(tap)
    and event.time_stamp - tap.milliseconds <= most_milliseconds
    and (event.client_x - tap.x).hypot(event.client_y - tap.y) <= most_pixels
}

// The rest of a tap needs no time, but has to be stopped before it reaches the control that it's
// on, so it's heard on the window.
task listen {
  window.on_mousedown(event => drop_if_second(event), capture: true)
  window.on_click(event => drop_if_second(event), capture: true)
}

fn drop_if_second(event: MouseEvent) {
  // A click that's made by a key has a count of 0.
  if @is_second_tap and event.detail > 0 {
    event.prevent_default()
    event.stop_propagation()
  }
}
