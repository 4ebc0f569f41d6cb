// A button may go at the first press of a double click, so that the second lands on the map.
import browser

const longest_gap_ms = 500.0
const farthest_pixels = 10.0

var first_press: PointerEvent? = none

// Page and Modal pass every press on to this.
pub fn note(press: PointerEvent) {
  target = browser.event_of(press.handle)?.target?.as<Element>()
  if target?.closest("button, a, summary, input") is not none { @first_press = press }
}

// This goes by when the presses happened, since a busy page may hear the second much later.
pub fn is_second(press: PointerEvent) -> Bool {
  @first_press is some(first)
    and press.time_stamp - first.time_stamp <= longest_gap_ms
    and (press.client_x - first.client_x).hypot(press.client_y - first.client_y) <= farthest_pixels
}
