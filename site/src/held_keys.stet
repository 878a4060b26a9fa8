// A key that was meant for the road may still be down when a dialog comes, and mustn't press
// anything in it. Tab may repeat, since it only moves the focus.
pub fn ignore_repeat(event: KeyEvent) {
  if event.repeat and event.key != "Tab" { event.prevent_default() }
}
