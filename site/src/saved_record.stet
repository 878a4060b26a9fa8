// Keeps the Record in the browser's storage, which every tab shares.
import json
import storage
import ./cue { Way }
import ./record { Record, Standing, Walk }
import ./route { Length, RoadNumber, Route }

// Setting out saves, and the usual notice of a failure would then cover the road's buttons.
live saved = storage.slot("record", Record(), from_text: read_record, shows_notice: false)
pub live has_failed = @saved.has_failed
pub live journeys = @saved.value.journeys
pub live recalls = @saved.value.recalls
pub live known = @saved.value.known
pub live bests = @saved.value.bests

// A count that no play could reach is damage. Refusing it leaves room to add any journey.
fn read_record(text: Str) -> Record? {
  record = try json.try_decode<Record>(text)
  counts = Way.all.map(way => record.recalls.by(way).asked) + [record.journeys]
  if counts.all(count => 0 <= count < Int.max_value() / 2) { record } else { none }
}

// These two go by the newest record, which another tab may have saved.
pub fn begin_walk(route: Route) -> Bool { @saved.change(record => record.begin_walk(route)) }
pub fn add_walk(walk: Walk) -> Standing { @saved.change(record => record.add_walk(walk)) }

pub fn pick_road(length: Length, last: RoadNumber) -> Route {
  @saved.read_again()
  roads = @saved.value.roads_to_pick(length, last)
  roads[Random.below(roads.size)]
}

pub fn forget() { @saved.set(Record()) }
