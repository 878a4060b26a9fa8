// How the player has done over all of their journeys. One road has too few errands to say much.
import json { Json }
import storage
import widgets/dialog
import ./epilogue
import ./recall_bars { RecallBars }
import ./report { Recalls }

data Record { journeys: Int = 0, recalls: Recalls = Recalls {} }
Record is Json

live saved = storage.slot("record", Record {})

pub fn add_journey(recalls: Recalls) {
  @saved.change(record => {
    record.journeys += 1
    record.recalls = record.recalls.plus(recalls)
  })
}

fn forget() {
  question = "Forget all of your journeys?"
  if await dialog.confirm(question, accept: "Forget", is_destructive: true) {
    @saved.set(Record {})
  }
}

pub view PastJourneys(fewest: Int) {
  live record = @saved.value

  if @record.journeys >= fewest {
    <section class="record">
      <h2>"Over {@record.journeys.with_noun("journey", "journeys")}"</h2>
      <p>"{epilogue.verdict(@record.recalls)}."</p>
      <RecallBars recalls={@record.recalls}/>
      <button class="quiet" on.click={await forget()}>"Forget my journeys"</button>
    </section>
  }
}
