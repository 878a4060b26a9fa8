// What a player can count on, for any road and any way of playing it. These are only for the
// prover.
import ./cue { wrong_details }
import ./errand { Errand, Item, Outcome, Span, Wish }
import ./journey { Journey, StepMs }
import ./report { errands_that_ended }
import ./road { Road, Visit }
import ./scene { stop_ms }

spec fn was_run_in(journey: Journey, errand: Errand, span: Span) -> Bool {
  journey.used_at_ms.get(errand.item) is some(ms) and span.from * stop_ms <= ms < span.to * stop_ms
}

// A live errand is done just when it's run in its one chance, which is on the road and comes after
// the villager's last word.
pub proof fn one_proper_chance(journey: Journey, errand: Errand) {
  require journey.road.errands().has(errand) and not errand.is_canceled()

  spec wish = errand.latest()
  claim wish.told_at <= wish.chance.from < wish.chance.to <= journey.road.scenes.size
  claim (journey.outcome(errand) == :done) == was_run_in(journey, errand, wish.chance)
}

// No moment suits two errands, so the hero never has to give one up for another. Nor can a dead
// wording come due at the same moment as a live one.
pub proof fn chances_never_overlap(road: Road, i: Int, j: Int, stop: Int) {
  require 0 <= i < j < road.errands().size and 0 <= stop < road.scenes.size

  spec (a, b, scene) = (road.errands()[i], road.errands()[j], road.scenes[stop])
  claim not ((a.first.fits(stop, scene) or a.latest().fits(stop, scene))
    and (b.first.fits(stop, scene) or b.latest().fits(stop, scene)))
}

// A place or a creature has every stated detail at its chance, and at least one wrong anywhere
// else.
pub proof fn decoys_differ(road: Road, errand: Errand, wish: Wish, stop: Int) {
  require road.errands().has(errand) and (wish == errand.first or wish == errand.latest())
  require wish.cue is not :delay(_) and 0 <= stop < road.scenes.size
  claim (wrong_details(wish.cue, road.scenes[stop]) >= 1) == not wish.chance.has(stop)
}

// A timed errand is done just when it's run up to three seconds early, or less than three late.
pub proof fn three_seconds_either_way(journey: Journey, errand: Errand, stops: Int, ms: Int) {
  require journey.road.errands().has(errand) and not errand.is_canceled()
  require errand.latest().cue == :delay(stops) and journey.used_at_ms.get(errand.item) == ms

  spec due_ms = (errand.latest().told_at + stops) * stop_ms
  claim (journey.outcome(errand) == :done) == (due_ms - 3000 <= ms < due_ms + 3000)
}

// Nobody is blamed for leaving a canceled errand, praised for running one, or blamed for ignoring
// news that they hadn't yet heard.
pub proof fn blame_is_fair(journey: Journey, errand: Errand) {
  require journey.road.errands().has(errand)

  spec (outcome, is_run) = (journey.outcome(errand), journey.is_spent(errand.item))
  claim (outcome == :rightly_dropped) == (errand.is_canceled() and not is_run)
  claim (outcome == :missed) == (not errand.is_canceled() and not is_run)
  claim if errand.is_canceled() { outcome != :done }
  claim (outcome == :wrongly_done) == match errand.twist {
    none => false
    some(:changed(_)) => was_run_in(journey, errand, errand.first.chance)
    some(:canceled(stop)) =>
      was_run_in(journey, errand, Span { from: stop, to: journey.road.scenes.size })
  }
}

// Every request and piece of news that the hero is judged by has a villager who tells it, at the
// stop from which it counts.
pub proof fn all_news_is_told(road: Road, errand: Errand) {
  require road.errands().has(errand)
  claim road.visit_at(errand.first.told_at) == Visit { errand, news: :asked }
  claim match errand.twist {
    none => true
    some(:canceled(stop)) => road.visit_at(stop) == Visit { errand, news: :canceled }
    some(:changed(wish)) => road.visit_at(wish.told_at) == Visit { errand, news: :changed }
  }
}

// No villager asks the hero to do, or to leave undone, an errand whose item is spent. Any other
// villager says just what they came to say.
pub proof fn nothing_is_asked_of_a_spent_item(journey: Journey, visit: Visit) {
  require journey.visit == visit

  spec (errand, is_spent) = (visit.errand, journey.is_spent(visit.errand.item))
  claim match journey.message(visit) {
    :asked(wish) => not is_spent and visit.news == :asked and wish == errand.first
    :canceled => not is_spent and visit.news == :canceled
    :changed(wish) => not is_spent and visit.news == :changed and errand.twist == :changed(wish)
    :too_late(:cancel) => is_spent and visit.news == :canceled
    :too_late(:change) => is_spent and visit.news == :changed
  }
}

// The log is given a new wording just when the item wasn't spent before the news. Leaving one out
// doesn't alter how the errand ends, so the hero is never judged by a wording that they didn't
// hear.
pub proof fn judged_by_what_was_heard(journey: Journey, errand: Errand) {
  require journey.road.errands().has(errand)

  spec heard = journey.as_heard(errand)
  spec was_too_late =
    errand.twist_at() is some(stop) and was_run_in(journey, errand, Span { from: 0, to: stop })
  claim (journey.too_late_to(errand) is not none) == was_too_late
  claim journey.outcome(heard) == journey.outcome(errand)
  claim if was_too_late {
    heard.first == errand.first
      and heard.latest() == errand.first
      and journey.outcome(errand) == :mistimed
  } else {
    heard == errand
  }
}

// Each request is listed under one of the five categories and no other, so their sizes add up.
pub proof fn exactly_one_category(journey: Journey) {
  claim every errand in journey.road.errands() {
    every outcome: Outcome {
      errands_that_ended(journey, outcome).has(errand) == (outcome == journey.outcome(errand))
    }
  }

  claim journey.road.errands().size
    == errands_that_ended(journey, :done).size
      + errands_that_ended(journey, :missed).size
      + errands_that_ended(journey, :mistimed).size
      + errands_that_ended(journey, :rightly_dropped).size
      + errands_that_ended(journey, :wrongly_done).size
}

// The scene that's on show when an item is used is the one that the errand is judged by.
pub proof fn judged_by_what_shows(journey: Journey, errand: Errand) {
  require journey.used_at_ms.get(errand.item) == journey.elapsed_ms
  claim journey.outcome(errand) == errand.outcome_if_run(journey.stop(), journey.scene())
}

spec fn after_step(journey: Journey, step: StepMs) -> Journey {
  var after = journey
  after.walk(step)
  after.finish_listening()
  after
}

spec fn after_walking(journey: Journey, steps: [StepMs]) -> Journey {
  step = steps.first() else return journey
  after_walking(after_step(journey, step), steps[1..])
}

// Take two heroes, of whom one spent an item and the other didn't. Session.use_item changes just
// that, it's still all that sets them apart however far they walk, and Session.take_back removes
// just that. So both get the same categories and the same cards.
pub proof fn a_use_leaves_no_other_mark(
  steady: Journey,
  slipped: Journey,
  item: Item,
  steps: [StepMs],
) {
  require steady.is_without_use(slipped, item)
  claim after_walking(steady, steps).is_without_use(after_walking(slipped, steps), item)

  if steps.first() is some(step) {
    a_use_leaves_no_other_mark(
      after_step(steady, step),
      after_step(slipped, step),
      item,
      steps[1..],
    )
  }
}
