// How the player has done over all of their journeys. One road has too few errands to say much.
import widgets/dialog
import ./epilogue
import ./recall_bars { RecallBars }
import ./saved_record

pub view SaveFailure() {
  if saved_record.has_failed {
    <p role="alert">"Your journeys couldn’t be saved on this device."</p>
  }
}

pub view PastJourneys(fewest: Int) {
  if saved_record.journeys >= fewest {
    <section class="record">
      <h2>"Over {saved_record.journeys.with_noun("journey", "journeys")}"</h2>
      <p>"{epilogue.verdict(saved_record.recalls)}."</p>
      <RecallBars recalls={saved_record.recalls}/>
      <ForgetButton/>
    </section>
  } else if saved_record.journeys == 0 and not saved_record.known.is_empty() {
    // A walk that was given up leaves no totals, but its road is known.
    <div><ForgetButton/></div>
  }
}

view ForgetButton() {
  fn forget() {
    question = "Forget all of your journeys?"
    if await dialog.confirm(question, accept: "Forget", is_destructive: true) {
      saved_record.forget()
    }
  }

  <button class="quiet" on.click={await forget()}>"Forget my journeys"</button>
}
