// The quest log at last, now that it's too late to be of use.
import ./art/portraits { ItemPortrait, ScenePortrait, VillagerPortrait }
import ./epilogue
import ./errand { Errand }
import ./journey { Journey }
import ./timeline { Legend, Timeline }
import ./villagers { owner_of }
import ./words

pub view Logbook(journey: Journey) {
  <section>
    <h2>"The quest log, at last"</h2>
    <Legend/>
    <ol class="logbook">
      for errand in journey.road.errands() key errand.item {
        <Entry journey={journey} errand={errand}/>
      }
    </ol>
  </section>
}

view Entry(journey: Journey, errand: Errand) {
  outcome = journey.outcome(errand)
  heard = journey.as_heard(errand)
  wish = heard.latest()

  <li class="ended-{outcome.name}">
    <header>
      <VillagerPortrait owner={errand.item}/>
      <span class="owner">{owner_of(errand.item).name}</span>
      <span class="outcome">{outcome.label}</span>
    </header>
    <div class="story">
      <h3>
        if heard.twist is not none { <del>{words.heading(errand.item, heard.first)}</del> }
        if not heard.is_canceled() {
          <span class="request">{words.heading(errand.item, wish)}</span>
        }
      </h3>
      <p class="account">{epilogue.account(journey, errand)}</p>
      if epilogue.remark(journey, errand) is some(remark) { <p class="remark">"“{remark}”"</p> }
    </div>
    if wish.cue is :delay(_) {
      <span class="keepsake"><ItemPortrait item={errand.item}/></span>
    } else {
      <figure>
        <ScenePortrait scene={journey.road.scenes[wish.chance.from]}/>
        <figcaption>"What was wanted"</figcaption>
      </figure>
    }
    <Timeline journey={journey} errand={heard}/>
  </li>
}
