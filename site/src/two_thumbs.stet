// A browser sends no click for fingers that are on the screen at once, so this follows them and
// says whose taps count. A finger that has the screen to itself is left to the browser.
import browser
import ./fingers { Finger, Fingers }
import ./spot { Spot }

var fingers = Fingers()

// Whether there has been more than one finger since the screen was last bare.
var is_crowded = false

// Whether a tap has been counted here since a pointer last came down.
pub var has_counted = false

fn is_finger(event: browser.PointerEvent) -> Bool { event.pointer_type == "touch" }

pub fn come_down(event: browser.PointerEvent) {
  @has_counted = false
  if is_finger(event) { @is_crowded = not event.is_primary }
}

// Only a finger that comes down on one of the road's buttons is followed.
pub fn follow(finger: Finger) { @fingers.touch(finger) }

pub fn slide(event: browser.PointerEvent) {
  if is_finger(event) {
    @fingers.slide(event.pointer_id, Spot(event.client_x, event.client_y))
  }
}

pub fn forget(event: browser.PointerEvent) { @fingers.forget(event.pointer_id) }

// Returns the fingers whose taps count now, in order.
pub fn lift(event: browser.PointerEvent) -> List<Finger> {
  if not is_finger(event) { return [] }
  if not @is_crowded {
    forget(event)
    return []
  }

  counted = @fingers.lift(event.pointer_id)
  if not counted.is_empty() { @has_counted = true }
  counted
}
