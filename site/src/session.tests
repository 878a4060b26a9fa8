import ./report { Recall, Recalls }
import ./samples { sample_road }
import ./scene { stop_ms }

const lane = Route { length: :stroll, number: 1 }

fn on_sample_road() -> Session {
  var session = Session(lane, sample_road())
  session.set_out(lane, sample_road(), true)
  session
}

// Takes long steps, hears out each villager, and returns what's reported at the castle.
fn arrivals(edit session: Session, steps: Int) -> List<Recalls> {
  var reported = List<Recalls>()
  for _ in 0..steps {
    if session.advance(stop_ms) is some(:castle(walk)) { reported.push(walk.recalls) }
    session.finish_listening()
  }

  reported
}

test "after the satchel or a pause, the road, the watch and the sign go on from where they were" {
  var session = on_sample_road()
  session.glance_at_watch()
  _ = session.advance(1000)
  session.stop_for(each(Halt.satchel, Halt.pause))
  _ = session.advance(3000)
  session.walk_on()
  _ = session.advance(499)
  expect session.journey.elapsed_ms == 1499 and session.signposts.age_ms == 1499
  expect session.is_watch_out()
  _ = session.advance(1)
  expect not session.is_watch_out()
}

test "the castle is reached once, however many frames follow" {
  var session = on_sample_road()
  missed = Recall { done: 0, asked: 1 }
  expect arrivals(edit session, 14) == []
  expect arrivals(edit session, 20) == [Recalls { place: missed, creature: missed, time: missed }]
}

test "a journey that's given up one step from the castle never gets there" {
  var session = on_sample_road()
  _ = arrivals(edit session, 14)
  session.stop_for(:pause)
  session.go_home()
  session.walk_on()
  expect arrivals(edit session, 20) == [] and session.screen == :title
}
