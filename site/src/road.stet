// A road with its errands. The only way to get one is `Road.if_fair`, so every road keeps the
// rules.
import ./errand { Errand, Span, Wish }
import ./scene { Scene }

// Which wording of an errand a villager has come to give.
pub type News = asked | canceled | changed
pub data Visit { errand: Errand, news: News }

pub type Road { pub readonly scenes: List<Scene>, errands: List<Errand> }
  claim is_fair(@scenes, @errands)

// The field is private, and this is a call, so that app.stet can say who may look.
pub fn Road.errands(self) -> read List<Errand> { @errands }

// The brief's rules, written for the prover. `Road.if_fair` is proved to agree with them.
pub spec fn is_fair(scenes: [Scene], errands: [Errand]) -> Bool {
  scenes.size > 0
    and (every errand in errands { is_possible(errand, scenes) })
    and every later in 0..errands.size {
      every earlier in 0..later { are_apart(errands[earlier], errands[later]) }
    }
}

// Each wording has one chance, even a dead one, where it serves as a temptation. A villager who
// comes back does so before the first chance, and a new chance is clear of the old.
pub spec fn is_possible(errand: Errand, scenes: [Scene]) -> Bool {
  first = errand.first
  has_one_chance(first, scenes) and match errand.twist {
    none => true
    some(:canceled(stop)) => first.told_at < stop <= first.chance.from
    some(:changed(wish)) => first.told_at < wish.told_at <= first.chance.from
      and has_one_chance(wish, scenes)
      and not wish.chance.overlaps(first.chance)
  }
}

// The wish fits all of its chance and nowhere else on the road. "The next well" really is the next.
pub spec fn has_one_chance(wish: Wish, scenes: [Scene]) -> Bool {
  0 < wish.told_at <= wish.chance.from < wish.chance.to <= scenes.size
    and (every stop in 0..scenes.size { wish.fits(stop, scenes[stop]) == wish.chance.has(stop) })
    and if wish.cue is :meeting(_, landmark) {
      every stop in wish.told_at..wish.chance.from { scenes[stop].place.landmark != landmark }
    } else {
      true
    }
}

// Two errands share no item and no part of a chance, and their villagers never talk at once.
pub spec fn are_apart(a: Errand, b: Errand) -> Bool {
  a.item != b.item
    and not a.first.chance.overlaps(b.first.chance)
    and not a.first.chance.overlaps(b.latest().chance)
    and not a.latest().chance.overlaps(b.first.chance)
    and not a.latest().chance.overlaps(b.latest().chance)
    and a.first.told_at != b.first.told_at
    and a.twist_at() != b.first.told_at
    and b.twist_at() != a.first.told_at
    and (a.twist_at() is none or a.twist_at() != b.twist_at())
}

pub fn Road.if_fair(take scenes: List<Scene>, take errands: List<Errand>) -> Road? {
  claim (result is not none) == is_fair(scenes, errands)
  claim if result is some(road) { road.scenes == scenes and road.errands == errands }

  if scenes.is_empty() { return none }
  if not errands.all(errand => check_errand(errand, scenes)) { return none }
  for later in 0..errands.size {
    for earlier in 0..later {
      if clash(errands[earlier], errands[later]) { return none }
    }
  }

  Road { scenes, errands }
}

fn check_errand(errand: Errand, scenes: [Scene]) -> Bool {
  claim result == is_possible(errand, scenes)

  if not check_wish(errand.first, scenes) { return false }
  stop = errand.twist_at() else return true
  if stop <= errand.first.told_at or stop > errand.first.chance.from { return false }
  some(:changed(wish)) = errand.twist else return true
  check_wish(wish, scenes) and not wish.chance.overlaps(errand.first.chance)
}

fn check_wish(wish: Wish, scenes: [Scene]) -> Bool {
  claim result == has_one_chance(wish, scenes)

  if not (0 < wish.told_at <= wish.chance.from < wish.chance.to <= scenes.size) { return false }
  for stop, scene in scenes {
    if not wish.allows(stop, scene) { return false }
  }

  true
}

fn clash(a: Errand, b: Errand) -> Bool {
  claim result == not are_apart(a, b)

  a.item == b.item
    or b.has_chance_in(a.first.chance)
    or b.has_chance_in(a.latest().chance)
    or news_at(b, a.first.told_at) is not none
    or (a.twist_at() is some(stop) and news_at(b, stop) is not none)
}

pub fn news_at(errand: Errand, stop: Int) -> News? {
  if errand.first.told_at == stop { return :asked }
  if errand.twist_at() != stop { return none }
  if errand.is_canceled() { :canceled } else { :changed }
}

// The villager who's waiting just before this stop.
pub fn Road.visit_at(self, stop: Int) -> Visit? {
  claim every errand in @errands {
    if news_at(errand, stop) is some(news) { result == Visit { errand, news } }
  }

  claim if result is some(visit) {
    @errands.has(visit.errand) and news_at(visit.errand, stop) == visit.news
  }

  for errand in @errands {
    if news_at(errand, stop) is some(news) { return Visit { errand, news } }
  }

  none
}

// Whether the scene is a decoy for the wording that the hero should have in mind at this stop.
pub spec fn is_tempting(errand: Errand, stop: Int, scene: Scene) -> Bool {
  first = errand.first
  match errand.twist {
    none => first.told_at <= stop < first.chance.from and first.cue.is_decoy(scene)
    some(:canceled(told_at)) => first.told_at <= stop < told_at and first.cue.is_decoy(scene)
    some(:changed(second)) => first.told_at <= stop < second.chance.from
      and if stop < second.told_at { first.cue.is_decoy(scene) } else { second.cue.is_decoy(scene) }
  }
}

// The stops with a decoy for the errand, while it was live and its chance was still to come.
pub fn Road.decoy_stops(self, errand: Errand) -> List<Int> {
  claim every stop: Int {
    result.has(stop) == (0 <= stop < @scenes.size and is_tempting(errand, stop, @scenes[stop]))
  }

  claim every i in 1..result.size { result[i - 1] < result[i] }

  // The last screen never calls a scene a look-alike if the errand could have been done there.
  claim every stop in result { errand.outcome_if_run(stop, @scenes[stop]) != :done }

  until = if errand.twist is some(:canceled(stop)) { stop } else { errand.latest().chance.from }
  Span { from: errand.first.told_at, to: until }.stops()
    .filter(stop => errand.wish_at(stop).cue.is_decoy(@scenes[stop]))
}
