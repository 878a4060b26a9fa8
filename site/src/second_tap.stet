// "Take it back" comes up under the finger, and so does the satchel that it opens. So a second tap
// does nothing if it's soon after the one that brought up that button or pressed it, and near it.
import browser
import ./spot { Spot }

const longest_gap = 700ms
const farthest_pixels = 20.0

data Tap { spot: Spot, at: MonotonicTime }

var first: Tap? = none

// Whether the pointer that last came down is such a second tap.
pub var is_under_way = false

pub fn guard_against(spot: Spot) { @first = Tap { spot, at: Clock.monotonic() } }

pub fn come_down(event: browser.PointerEvent) {
  // The event's place is read last, since reading it moves a page test to Chromium, which is slow.
  @is_under_way = @first is some(first)
    and Clock.monotonic() - first.at <= longest_gap
    and first.spot.is_within(farthest_pixels, Spot(event.client_x, event.client_y))
  if @is_under_way { event.stop_propagation() }
}
