import ./art/patterns { Patterns }
import ./controls
import ./game
import ./highway { Highway }
import ./title { Title }

view Page() {
  <main class="light" on.keydown={controls.press(event)}>
    <Patterns/>
    match game.screen {
      :title => <Title/>
      :road => <Highway/>
      :ending => <button on.click={game.go_home()}>"Back to the village"</button>
    }
  </main>
}
