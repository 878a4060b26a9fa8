// Takes a tap or a click from the pointer to a move.
//
// 1. The pointer comes down. The page hears that before any button does, and tells two rules of it:
//    second_tap.stet, which may refuse it, and two_thumbs.stet, which follows the fingers.
// 2. It lifts. If fingers share the screen, two_thumbs.stet says whose taps count.
// 3. The browser may send a click, which presses the button unless a rule has dealt with the tap.
//
// A tap that counts, at 2 or at 3, goes to `tap`.
import browser
import ./fingers { Finger }
import ./game
import ./move { Move }
import ./second_tap
import ./spot { Spot }
import ./two_thumbs

// Every button on the road is one of these, so that both rules hold for it.
pub view RoadButton(move: Move, children: view(), ...button) {
  <button on.pointerdown={touch(event, move)} on.click={click(event, move)} ...>children()</button>
}

task listen {
  document.on_pointerdown(event => come_down(event), capture: true)
  document.on_pointermove(event => two_thumbs.slide(event), capture: true)
  document.on_pointerup(event => lift(event), capture: true)
  document.on_pointercancel(event => two_thumbs.forget(event), capture: true)
  document.on_mousedown(event => drop_if_dealt_with(event), capture: true)
  document.on_click(event => drop_if_dealt_with(event), capture: true)
  await until false
}

fn come_down(event: browser.PointerEvent) {
  second_tap.come_down(event)
  two_thumbs.come_down(event)
}

fn touch(event: PointerEvent, move: Move) {
  if event.touch {
    two_thumbs.follow(Finger { id: event.id, move, spot: Spot(event.client_x, event.client_y) })
  }
}

fn lift(event: browser.PointerEvent) {
  for finger in two_thumbs.lift(event) { tap(finger.move, finger.spot) }
}

// This drops the mousedown as well as the click, since that would move the focus.
fn drop_if_dealt_with(event: MouseEvent) {
  is_from_key = event.detail == 0
  if is_from_key or not (second_tap.is_under_way or two_thumbs.has_counted) { return }
  event.stop_propagation()
  event.prevent_default()
}

fn click(event: PointerEvent, move: Move) {
  is_from_key = event.click_count == 0
  if is_from_key { game.make(move) } else { tap(move, Spot(event.client_x, event.client_y)) }
}

fn tap(move: Move, spot: Spot) {
  if move == :take_back and game.offer is not none { second_tap.guard_against(spot) }
  game.make(move)
}
