import ./helpers/samples { sample_road }
import ./report { Recall, Recalls }
import ./scene { stop_ms }

const lane = Route { length: :stroll, number: 1 }

fn on_sample_road() -> Session {
  var session = Session(lane, sample_road())
  session.set_out(lane, sample_road(), true)
  session
}

// Takes long steps, hears out each villager, and returns what's reported at the castle.
fn arrivals(edit session: Session, steps: Int) -> List<Recalls> {
  var reported = List<Recalls>()
  for _ in 0..steps {
    if session.advance(stop_ms) is some(:castle(walk)) { reported.push(walk.recalls) }
    session.finish_listening()
  }

  reported
}

test "after the satchel or a pause, the road, the watch and the sign go on from where they were" {
  var session = on_sample_road()
  session.glance_at_watch()
  _ = session.advance(1000)
  session.stop_for(each(Halt.satchel, Halt.pause))
  _ = session.advance(3000)
  session.walk_on()
  _ = session.advance(499)
  expect session.journey.elapsed_ms == 1499 and session.signposts.age_ms == 1499
  expect session.is_watch_out()
  _ = session.advance(1)
  expect not session.is_watch_out()
}

test "the castle is reached once, however many frames follow" {
  var session = on_sample_road()
  missed = Recall { done: 0, asked: 1 }
  expect arrivals(edit session, 14) == []
  expect arrivals(edit session, 20) == [Recalls { place: missed, creature: missed, time: missed }]
}

test "a journey that's given up one step from the castle never gets there" {
  var session = on_sample_road()
  _ = arrivals(edit session, 14)
  session.stop_for(:pause)
  session.go_home()
  session.walk_on()
  expect arrivals(edit session, 20) == [] and session.screen == :title
}

// Walks until the watch says `ms`, and hears out every villager on the way.
fn walk_until(edit session: Session, ms: Int) {
  while session.journey.elapsed_ms < ms {
    _ = session.advance(min(700, ms - session.journey.elapsed_ms))
    session.finish_listening()
  }
}

fn use_at(edit session: Session, item: Item, ms: Int) {
  walk_until(edit session, ms)
  session.stop_for(:satchel)
  expect session.use_item(item)
}

test "an item can be taken back until two and a half seconds are up, to the millisecond" {
  var session = on_sample_road()
  use_at(edit session, :net, 13_000)
  walk_until(edit session, 15_499)
  expect session.offer() == :net
  _ = session.advance(1)
  expect session.offer() is none
  session.take_back()
  expect session.journey.is_spent(:net) and session.is_walking()
}

test "taking back costs five each time, and leaves earlier errands, the road and the sign alone" {
  var session = on_sample_road()
  use_at(edit session, :net, 18_000)
  for second in 19..=24 {
    use_at(edit session, :horn, second * 1000)
    walk_until(edit session, second * 1000 + 400)
    before = copy session
    for _ in 0..2 { session.take_back() }
    expect session.road_renown() == before.road_renown() - 5
    expect session.halt == :satchel and session.recent_deed() is none
    expect session.journey.used_at_ms.keys() == [:net] and session.journey.stray_count == 0
    expect session.journey.elapsed_ms == before.journey.elapsed_ms
    expect session.signposts.age_ms == before.signposts.age_ms
    session.walk_on()
    expect session.road_renown() == before.road_renown() - 10 and session.offer() is none
  }
}

// The letter is canceled at 0:21, and the apple's errand is changed at 0:27.
test "an item can't be taken back once its own villager has come too late" {
  (item, news_ms) = each((Item.letter, 21_000), (Item.apple, 27_000))
  var session = on_sample_road()
  use_at(edit session, item, news_ms - each(1, 1000, 2499))
  walk_until(edit session, news_ms)
  expect session.recent_deed() is not none and session.offer() is none
  session.take_back()
  expect session.journey.is_spent(item)
}

test "an item that's spent just after its villager's news can be taken back" {
  (item, news_ms) = each((Item.letter, 21_000), (Item.apple, 27_000))
  var session = on_sample_road()
  use_at(edit session, item, news_ms)
  walk_until(edit session, news_ms + 1000)
  expect session.offer() == item
}
