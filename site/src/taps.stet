// Hears every tap before the page's buttons do. A finger that has the screen to itself is left to
// the browser, whose click presses the button.
import browser
import ./fingers { Finger, Fingers, Move, Spot }
import ./game

// "Take it back" comes up under the finger, and so does the satchel that it opens. So a second tap
// does nothing if it's this soon after the one that brought up that button or pressed it, and this
// near.
const second_tap_time = 700ms
const second_tap_pixels = 20.0

data Tap { spot: Spot, at: MonotonicTime }

var first_tap: Tap? = none
var fingers = Fingers()

// Whether there has been more than one finger since the screen was last bare.
var is_crowded = false

// Whether the latest tap has been dealt with here, so that a click for it must do nothing.
var drops_click = false

// Each of the road's buttons calls these two, as a pointer comes down on it and as it's clicked.
pub fn touch(event: PointerEvent, move: Move) {
  if event.touch {
    @fingers.touch(Finger { id: event.id, move, spot: place_of(event) })
  }
}

pub fn click(event: PointerEvent, move: Move) {
  if event.click_count == 0 { game.make(move) } else { tap(move, place_of(event)) }
}

// A dialog hides the offer, so if there's one after a click on it, that click brought it up.
pub fn after_click_on_dialog(event: PointerEvent) {
  if event.click_count > 0 and game.can_take_back { guard_against_second_tap(place_of(event)) }
}

fn tap(move: Move, spot: Spot) {
  if move == :take_back and game.can_take_back { guard_against_second_tap(spot) }
  game.make(move)
}

fn guard_against_second_tap(spot: Spot) { @first_tap = Tap { spot, at: Clock.monotonic() } }

fn is_second_tap(event: browser.PointerEvent) -> Bool {
  first = @first_tap else return false
  Clock.monotonic() - first.at <= second_tap_time
    and first.spot.is_within(second_tap_pixels, spot_of(event))
}

task listen {
  document.on_pointerdown(event => come_down(event), capture: true)
  document.on_pointermove(event => slide(event), capture: true)
  document.on_pointerup(event => lift(event), capture: true)
  document.on_pointercancel(event => @fingers.forget(event.pointer_id), capture: true)
  document.on_mousedown(event => screen_click(event), capture: true)
  document.on_click(event => screen_click(event), capture: true)
  await until false
}

fn is_finger(event: browser.PointerEvent) -> Bool { event.pointer_type == "touch" }

fn place_of(event: PointerEvent) -> Spot { Spot { x: event.client_x, y: event.client_y } }
fn spot_of(event: browser.PointerEvent) -> Spot { Spot { x: event.client_x, y: event.client_y } }

fn come_down(event: browser.PointerEvent) {
  @drops_click = is_second_tap(event)
  if @drops_click { event.stop_propagation() }
  if is_finger(event) { @is_crowded = not event.is_primary }
}

fn slide(event: browser.PointerEvent) {
  if is_finger(event) { @fingers.slide(event.pointer_id, spot_of(event)) }
}

fn lift(event: browser.PointerEvent) {
  if not is_finger(event) { return }
  if not @is_crowded { return @fingers.forget(event.pointer_id) }
  for finger in @fingers.lift(event.pointer_id) {
    @drops_click = true
    tap(finger.move, finger.spot)
  }
}

// A mousedown would move the focus. A click that a key makes has no `detail`.
fn screen_click(event: MouseEvent) {
  if not @drops_click or event.detail == 0 { return }
  event.stop_propagation()
  event.prevent_default()
}
