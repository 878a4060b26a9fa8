import site
import widgets/dialog
import ./art/patterns { Patterns }
import ./atlas { Atlas, PlannedAtlas }
import ./controls
import ./ending { Ending }
import ./game
import ./highway { Highway }
import ./record
import ./session { Session }
import ./speaker { BrowserSpeaker, Speaker }
import ./title { Title }

// Only the step that reaches the castle adds to the totals, and it adds that journey's figures.
claim before record.add_journey(recalls) {
  any Session.advance returned some(:castle(reached)) { reached == recalls }
}

claim never uses record.add_journey except [game.advance]
claim never uses Session.advance except [game.advance]

with Atlas = PlannedAtlas {}
with Speaker = BrowserSpeaker {}

// The page works in any folder of its host.
const config = site.Config { base: "./" }

view Page() {
  <main class="light" on.keydown={controls.press(event)}>
    <Patterns/>
    match game.screen {
      :title => <Title/>
      :road => <Highway/>
      :ending => <Ending/>
    }
    <dialog.ConfirmDialog/>
  </main>
}
