// Compares the three ways of remembering.
import ./art/portraits { CreaturePortrait, PlacePortrait, WatchPortrait }
import ./cue { Way }
import ./report { Recalls }
import ./scene { Creature, Place }

pub view RecallBars(recalls: Recalls) {
  <ul class="recall-bars">
    for way in Way.all {
      recall = recalls.by(way)
      percent = if recall.asked == 0 { 0.0 } else { 100.0 * F64(recall.done) / F64(recall.asked) }
      <li class.best={recalls.best_ways().has(way)}>
        <Emblem way={way}/>
        <span class="way">"By {way.name}"</span>
        <strong>"{recall.done} of {recall.asked}"</strong>
        <svg class="bar" aria-hidden="true"><rect width="{percent}%" height="100%"/></svg>
      </li>
    }
  </ul>
}

view Emblem(way: Way) {
  <span class="emblem">
    match way {
      :place => <PlacePortrait place={Place { roof: :red, landmark: :well }}/>
      :creature => <CreaturePortrait creature={Creature { coat: :speckled, animal: :hen }}/>
      :time => <WatchPortrait/>
    }
  </span>
}
