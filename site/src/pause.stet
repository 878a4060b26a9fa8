import ./game
import ./road_dialog { RoadDialog }

pub view Pause() {
  <RoadDialog class="parchment pause" aria-label="Paused" on.close={game.walk_on()}>
    <h2>"A short rest"</h2>
    <p>"The road and your watch have stopped. The errands are still only in your head."</p>
    <button class="primary" autofocus on.click={game.walk_on()}>"Walk on"</button>
    <button on.click={game.go_home()}>"Give up and go home"</button>
  </RoadDialog>
}
