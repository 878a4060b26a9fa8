// How the player has done over all of their journeys. One road has too few errands to say much.
import json { Json }
import storage
import widgets/dialog
import ./cue { Way }
import ./epilogue
import ./recall_bars { RecallBars }
import ./report { Recalls }

data Record { journeys: Int = 0, recalls: Recalls = Recalls {} }
Record is Json

live saved = storage.slot("record", Record {}, from_text: read_record)

// A count that no play could reach is damage. Refusing it leaves room to add any journey.
fn read_record(text: Str) -> Record? {
  record = try json.try_decode<Record>(text)
  counts = Way.all.map(way => record.recalls.by(way).asked) + [record.journeys]
  if counts.all(count => 0 <= count < Int.max_value() / 2) { record } else { none }
}

pub fn add_journey(recalls: Recalls) {
  @saved.change(record => {
    record.journeys += 1
    record.recalls = record.recalls.plus(recalls)
  })
}

fn forget() {
  question = "Forget all of your journeys?"
  if await dialog.confirm(question, accept: "Forget", is_destructive: true) {
    @saved.set(Record {})
  }
}

pub view PastJourneys(fewest: Int) {
  live record = @saved.value

  if @record.journeys >= fewest {
    <section class="record">
      <h2>"Over {@record.journeys.with_noun("journey", "journeys")}"</h2>
      <p>"{epilogue.verdict(@record.recalls)}."</p>
      <RecallBars recalls={@record.recalls}/>
      <button class="quiet" on.click={await forget()}>"Forget my journeys"</button>
    </section>
  }
}
