// The dialogs that stop the road. Keys and fingers are busy as one comes and goes, so these keep a
// held key from pressing anything in it, and a second tap from pressing what comes up in its place.
import widgets/dialog { AlertDialog, Dialog }
import ./game
import ./second_tap
import ./spot { Spot }

// Escape and a click outside both send `on.close`.
pub view RoadDialog(on.close, children: view(), ...dialog) {
  <Dialog on.close={on.close()} on.keydown={ignore_repeat(event)} on.click={after_click(event)} ...>
    children()
  </Dialog>
}

// A click outside this one does nothing.
pub view RoadAlertDialog(on.close, children: view(), ...dialog) {
  <AlertDialog
    on.close={on.close()}
    on.keydown={ignore_repeat(event)}
    on.click={after_click(event)}
    ...
  >
    children()
  </AlertDialog>
}

// Tab may repeat, since it only moves the focus.
fn ignore_repeat(event: KeyEvent) {
  if event.repeat and event.key != "Tab" { event.prevent_default() }
}

// A dialog hides the offer, so if there's one after a click on it, that click brought it up.
fn after_click(event: PointerEvent) {
  if event.click_count > 0 and game.offer is not none {
    second_tap.guard_against(Spot(event.client_x, event.client_y))
  }
}
