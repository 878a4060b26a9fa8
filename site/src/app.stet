import site
import widgets/dialog
import ./art/patterns { Patterns }
import ./controls
import ./ending { Ending }
import ./game
import ./highway { Highway }
import ./title { Title }

// The page works in any folder of its host.
const config = site.Config { base: "./" }

view Page() {
  <main class="light" on.keydown={controls.press(event)}>
    <Patterns/>
    match game.screen {
      :title => <Title/>
      :road => <Highway/>
      :ending => <Ending/>
    }
    <dialog.ConfirmDialog/>
  </main>
}
