import widgets/dialog
import ./game
import ./held_keys { ignore_repeat }
import ./taps

pub view Pause() {
  <dialog.Dialog
    class="parchment pause"
    aria-label="Paused"
    on.close={game.walk_on()}
    on.keydown={ignore_repeat(event)}
    on.click={taps.after_click_on_dialog(event)}
  >
    <h2>"A short rest"</h2>
    <p>"The road and your watch have stopped. The errands are still only in your head."</p>
    <button class="primary" autofocus on.click={game.walk_on()}>"Walk on"</button>
    <button on.click={game.go_home()}>"Give up and go home"</button>
  </dialog.Dialog>
}
