// Puts the journey's end into sentences.
import ./cue { Way }
import ./errand { Errand, Wish }
import ./journey { Journey }
import ./report { Recalls }
import ./scene { stop_ms }
import ./villagers { owner_of }
import ./words { clock_time }

pub fn verdict(recalls: Recalls) -> Text {
  match recalls.best_ways() {
    [] => "It all slipped your mind"
    [only] => "You remember best by {only.name}"
    [first, second] => "You remember best by {first.name} and by {second.name}"
    _ if Way.all.all(way => recalls.by(way).done == recalls.by(way).asked) =>
      "You remembered every errand"
    else => "You remember equally well all three ways"
  }
}

// What became of an errand.
pub fn account(journey: Journey, errand: Errand) -> Text {
  twist = twist_words(errand)
  used_ms = journey.used_at_ms.get(errand.item) else {
    if errand.is_canceled() { return "{twist}You left it alone." }
    return "{twist}You walked past its chance, {chance_words(errand.latest())}."
  }

  did_it = "You did it at {clock_time(used_ms)}"
  if journey.too_late_to(errand) is some(purpose) and errand.twist_at() is some(stop) {
    return "{did_it}{mistake(journey, errand, used_ms)}. {owner_of(errand.item).name} came at "
      + "{clock_time(stop * stop_ms)}, too late to {purpose.name} it."
  }

  match journey.outcome(errand) {
    :done => "{twist}{did_it}, right on cue."
    :wrongly_done if errand.is_canceled() => "{twist}{did_it} all the same."
    :wrongly_done => "{twist}{did_it}, by the old request."
    else => "{twist}{did_it}{mistake(journey, errand, used_ms)}. "
      + "Its chance was {chance_words(errand.latest())}."
  }
}

fn twist_words(errand: Errand) -> Text {
  stop = errand.twist_at() else return ""
  "It was {if errand.is_canceled() { "canceled" } else { "changed" }} at {clock_time(stop * stop_ms)}. "
}

// The first and the last time that the watch shows during the chance.
fn chance_words(wish: Wish) -> Text {
  "from {clock_time(wish.chance.from * stop_ms)} to {clock_time(wish.chance.to * stop_ms - 1)}"
}

// What was wrong with the moment, going by what the hero had been told at the time.
fn mistake(journey: Journey, errand: Errand, used_ms: Int) -> Text {
  stop = used_ms / stop_ms
  wish = errand.wish_at(stop)
  scene = journey.road.scenes[stop]
  if wish.cue is :delay(_) {
    return if stop < wish.chance.from { ", too early" } else { ", too late" }
  }

  if wish.cue.is_decoy(scene) { return ", fooled by {scene.words()}" }
  ", beside {scene.words()}"
}

// What the villager has to say about it, if anything.
pub fn remark(journey: Journey, errand: Errand) -> Str? {
  match journey.outcome(errand) {
    :done => owner_of(errand.item).thanks
    :wrongly_done if errand.is_canceled() => owner_of(errand.item).dismay
    :wrongly_done => "That’s the very thing I told you to forget!"
    else => none
  }
}
