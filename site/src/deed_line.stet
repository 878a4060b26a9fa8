// The line that says what the hero just did, and the button that takes it back.
import ./game
import ./taps { RoadButton }
import ./words

pub view DeedLine() {
  // The line names the roadside, which a pause hides.
  live deed = if game.halt == :pause { none } else { game.recent_deed }
  live narration = @deed.map(words.narration) else ""

  <div class="deed">
    <p class="narration" role="status">{@narration}</p>
    if game.offer is not none { <TakeBackButton/> }
  </div>
}

view TakeBackButton() {
  // The road would take Space for the satchel, which ends the offer.
  fn press(event: KeyEvent) {
    event.stop_propagation()
    if not event.repeat { game.make(:take_back) }
  }

  <RoadButton
    move={:take_back}
    class="take-back"
    aria-keyshortcuts="Backspace"
    on.keydown.space.prevent={press(event)}
  >
    "Take it back"
  </RoadButton>
}
