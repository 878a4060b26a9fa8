// A browser sends no click for fingers that are on the screen at once, so this follows them and
// says whose taps count. A finger that has the screen to itself is left to the browser.
import ./fingers { Finger, Fingers }
import ./spot { Spot }

var fingers = Fingers()

// Whether there has been more than one finger since the screen was last bare.
var is_crowded = false

// Whether a tap has been counted here since a pointer last came down.
pub var has_counted = false

// Any pointer, anywhere on the page.
pub fn come_down(is_finger: Bool, is_alone: Bool) {
  @has_counted = false
  if is_finger { @is_crowded = not is_alone }
}

// Only a finger that comes down on one of the road's buttons is followed.
pub fn follow(finger: Finger) { @fingers.touch(finger) }

pub fn slide(id: Int, to: Spot) { @fingers.slide(id, to) }
pub fn cancel(id: Int) { @fingers.forget(id) }

// Returns the fingers whose taps count now, in order.
pub fn lift(id: Int) -> List<Finger> {
  if not @is_crowded {
    @fingers.forget(id)
    return []
  }

  counted = @fingers.lift(id)
  if not counted.is_empty() { @has_counted = true }
  counted
}
