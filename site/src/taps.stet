// Hears every tap before the page's buttons do. A finger that has the screen to itself is left to
// the browser, whose click presses the button.
import browser
import ./fingers { Finger, Fingers, Move, Spot }
import ./game

var fingers = Fingers()

// Whether there has been more than one finger since the screen was last bare.
var is_crowded = false

// Whether the latest tap has been dealt with here, so that a click for it must do nothing.
var drops_click = false

// Each of the road's buttons calls this as a pointer comes down on it.
pub fn touch(event: PointerEvent, move: Move) {
  if not event.touch { return }
  @fingers.touch(Finger { id: event.id, move, spot: Spot { x: event.client_x, y: event.client_y } })
}

task listen {
  document.on_pointerdown(event => come_down(event), capture: true)
  document.on_pointermove(event => slide(event), capture: true)
  document.on_pointerup(event => lift(event), capture: true)
  document.on_pointercancel(event => @fingers.forget(event.pointer_id), capture: true)
  document.on_click(event => screen_click(event), capture: true)
  await until false
}

fn is_finger(event: browser.PointerEvent) -> Bool { event.pointer_type == "touch" }

fn spot_of(event: browser.PointerEvent) -> Spot { Spot { x: event.client_x, y: event.client_y } }

fn come_down(event: browser.PointerEvent) {
  @drops_click = false
  if is_finger(event) { @is_crowded = not event.is_primary }
}

fn slide(event: browser.PointerEvent) {
  if is_finger(event) { @fingers.slide(event.pointer_id, spot_of(event)) }
}

fn lift(event: browser.PointerEvent) {
  if not is_finger(event) { return }
  if not @is_crowded { return @fingers.forget(event.pointer_id) }
  for finger in @fingers.lift(event.pointer_id) {
    @drops_click = true
    game.make(finger.move)
  }
}

// A click that a key makes has no `detail`.
fn screen_click(event: browser.PointerEvent) {
  if @drops_click and event.detail > 0 { event.stop_propagation() }
}
