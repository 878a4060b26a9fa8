import site
import storage
import widgets/dialog
import ./art/patterns { Patterns }
import ./atlas { Atlas, PlannedAtlas }
import ./controls
import ./ending { Ending }
import ./game
import ./highway { Highway }
import ./journey { Journey }
import ./record { Record }
import ./renown
import ./report
import ./road { Road }
import ./road_dialog { RoadAlertDialog, RoadDialog }
import ./saved_record
import ./session { Session }
import ./speaker { BrowserSpeaker, Speaker }
import ./title { Title }

// Only the step that reaches the castle adds to the totals, and it adds that journey's figures.
claim before saved_record.add_walk(walk) {
  any Session.advance returned some(:castle(reached)) { reached == walk }
}

// No walk begins until the record has been told of its road, and has said if it's the first.
claim before Session.set_out(_, route, _, is_first_walk, _) {
  saved_record.begin_walk(route) returned is_first_walk
}

claim never uses saved_record.add_walk except [game.advance]
claim never uses Record.add_walk except [saved_record.add_walk]
claim never uses Session.advance except [game.advance]

// Nothing on the road may give a chance away, so only the last screen may look up the errands.
// Before it, they're read just to make the road, bring a villager, spend an item and count up.
claim never uses Road.errands except [
  Ending,
  Journey.use_item,
  report.recalls_of,
  renown.bill,
  atlas.road_for,
]

claim never uses Road.visit_at except [Journey.walk]
claim never uses Journey.walk except [Session.advance]
claim never uses report.recalls_of except [Ending, Session.advance]
claim never uses renown.bill except [Ending, Session.advance]
claim never uses Atlas.look_up except [atlas.road_for]

// Stet's notice of a failed save would cover the road's buttons. Only these two can show it.
claim before storage.slot(shows_notice: shows_notice) { not shows_notice }
claim never uses storage.records

// A plain dialog on the road would let in a held key and a second tap.
claim never uses dialog.Dialog except [RoadDialog, dialog.ConfirmDialog]
claim never uses dialog.AlertDialog except [RoadAlertDialog, dialog.ConfirmDialog]

with Atlas = PlannedAtlas {}
with Speaker = BrowserSpeaker {}

// The page works in any folder of its host.
const config = site.Config { base: "./" }

view Page() {
  <main class="light" on.keydown={controls.press(event)}>
    <Patterns/>
    match game.screen {
      :title => <Title/>
      :road => <Highway/>
      :ending => <Ending/>
    }
    <dialog.ConfirmDialog/>
  </main>
}
