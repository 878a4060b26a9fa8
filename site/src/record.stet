// How the player has done over all of their journeys. One road has too few errands to say much.
import json
import storage
import widgets/dialog
import ./cue { Way }
import ./epilogue
import ./ledger { Record, Standing, Walk }
import ./recall_bars { RecallBars }
import ./route { Length, RoadNumber, Route }

// Setting out saves, and the usual notice of a failure would then cover the road's buttons.
live saved = storage.slot("record", Record(), from_text: read_record, shows_notice: false)
pub live known = @saved.value.known
pub live bests = @saved.value.bests

// A count that no play could reach is damage. Refusing it leaves room to add any journey.
fn read_record(text: Str) -> Record? {
  record = try json.try_decode<Record>(text)
  counts = Way.all.map(way => record.recalls.by(way).asked) + [record.journeys]
  if counts.all(count => 0 <= count < Int.max_value() / 2) { record } else { none }
}

// These two go by the newest record, which another tab may have saved.
pub fn begin_walk(route: Route) -> Bool { @saved.change(record => record.begin_walk(route)) }
pub fn add_walk(walk: Walk) -> Standing { @saved.change(record => record.add_walk(walk)) }

pub fn pick_road(length: Length, last: RoadNumber) -> Route {
  @saved.read_again()
  roads = @saved.value.roads_to_pick(length, last)
  roads[Random.below(roads.size)]
}

fn forget() {
  question = "Forget all of your journeys?"
  if await dialog.confirm(question, accept: "Forget", is_destructive: true) { @saved.set(Record()) }
}

pub view SaveFailure() {
  if @saved.has_failed {
    <p role="alert">"Your journeys couldn’t be saved on this device."</p>
  }
}

pub view PastJourneys(fewest: Int) {
  live record = @saved.value

  if @record.journeys >= fewest {
    <section class="record">
      <h2>"Over {@record.journeys.with_noun("journey", "journeys")}"</h2>
      <p>"{epilogue.verdict(@record.recalls)}."</p>
      <RecallBars recalls={@record.recalls}/>
      <ForgetButton/>
    </section>
  } else if @record.journeys == 0 and not @record.known.is_empty() {
    // A walk that was given up leaves no totals, but its road is known.
    <div><ForgetButton/></div>
  }
}

view ForgetButton() {
  <button class="quiet" on.click={await forget()}>"Forget my journeys"</button>
}
