// One walk along a road: its clock, the villager who's talking, and what has left the satchel.
import ./errand { Errand, Item, Outcome, Wish }
import ./road { Road, Visit }
import ./scene { Scene, stop_ms }

// A step is never longer than a stop, so it can't carry the hero past a villager or a scene.
pub type StepMs = Int where 0 <= it <= stop_ms

pub type Journey {
  pub readonly road: Road,
  pub readonly elapsed_ms: Int = 0,
  pub readonly visit: Visit? = none,
  pub readonly used_at_ms: Map<Item, Int> = Map(),
  pub readonly stray_count: Int = 0,
}
  claim 0 <= @elapsed_ms <= @road.scenes.size * stop_ms
  claim every _, ms in @used_at_ms { 0 <= ms < @road.scenes.size * stop_ms }
  // A villager talks only at the very start of their own stop.
  claim if @visit is not none {
    @elapsed_ms % stop_ms == 0 and @visit == @road.visit_at(@elapsed_ms / stop_ms)
  }
  // An item is spent after it was asked about, and before any villager who's talking came.
  claim every errand in @road.errands() {
    if @used_at_ms.get(errand.item) is some(ms) { errand.first.told_at * stop_ms <= ms }
  }
  claim every _, ms in @used_at_ms { ms <= @elapsed_ms and (@visit is none or ms < @elapsed_ms) }
  claim every method { @road == old @road and @elapsed_ms >= old @elapsed_ms }
  // Nobody turns up again within a stop, which would be a reminder.
  claim every method {
    if @stop() == old @stop() { @visit is none or @visit == old @visit }
  }
  // Whether a villager was too late is settled as they come, so the log agrees with what they said.
  claim every method {
    every errand in @road.errands() {
      if errand.twist_at() is some(stop) and stop * stop_ms <= old @elapsed_ms {
        @too_late_to(errand) == old @too_late_to(errand)
      }
    }
  }
  // A try can't be moved, and only taking it back undoes it.
  claim every method except [take_back] {
    every item, ms in old @used_at_ms { @used_at_ms.get(item) == ms }
  }

pub fn Journey.new(take road: Road) -> Journey {
  claim result.road == road and result.elapsed_ms == 0 and result.is_under_way()
  claim result.used_at_ms.is_empty() and result.stray_count == 0

  Journey { road }
}

pub fn Journey.total_ms(self) -> Int { @road.scenes.size * stop_ms }
pub fn Journey.is_over(self) -> Bool { @elapsed_ms == @total_ms() }
pub fn Journey.stop(self) -> Int { min(@elapsed_ms / stop_ms, @road.scenes.size - 1) }
pub fn Journey.scene(self) -> Scene { @road.scenes[@stop()] }
pub fn Journey.is_under_way(self) -> Bool { @visit is none and not @is_over() }

pub fn Journey.walk(edit self, step_ms: StepMs) {
  claim @road == old @road and identical(@used_at_ms, old @used_at_ms)
  claim @stray_count == old @stray_count
  claim if not old @is_under_way() { identical(self, old self) }
  claim if @is_under_way() { @elapsed_ms == old @elapsed_ms + step_ms }
  claim @elapsed_ms <= old @elapsed_ms + step_ms

  // No stop is skipped, and whoever waits at the next one is heard before any of it goes by.
  claim old @stop() <= @stop() <= old @stop() + 1
  claim @visit == if @stop() > old @stop() { @road.visit_at(@stop()) } else { old @visit }
  claim if @stop() > old @stop() and @visit is not none { @elapsed_ms == @stop() * stop_ms }

  if not @is_under_way() { return }
  last_stop = @stop()
  @elapsed_ms = min(@elapsed_ms + step_ms, @total_ms())
  stop = @stop()
  if stop == last_stop { return }
  @visit = @road.visit_at(stop)
  if @visit is not none { @elapsed_ms = stop * stop_ms }
}

pub fn Journey.finish_listening(edit self) {
  claim identical(self, Journey { ..old self, visit: none })

  @visit = none
}

pub fn Journey.is_spent(self, item: Item) -> Bool { @used_at_ms.has(item) }

// Why a villager comes back.
pub type Purpose = cancel | change

// What the errand's villager can no longer do, because its item was spent before their news.
pub fn Journey.too_late_to(self, errand: Errand) -> Purpose? {
  used_ms = try @used_at_ms.get(errand.item)
  if used_ms / stop_ms >= try errand.twist_at() { return none }
  if errand.is_canceled() { :cancel } else { :change }
}

// The errand as the hero knows it. A change that came too late was never told, and so only ended
// the first wording, as a cancellation does.
pub fn Journey.as_heard(self, errand: Errand) -> Errand {
  if @too_late_to(errand) is not none and errand.twist_at() is some(stop) {
    return Errand { ..errand, twist: :canceled(stop) }
  }

  errand
}

// All that a villager tells the hero about their item.
pub type Message = asked(Wish) | canceled | changed(Wish) | too_late(Purpose)

pub fn Journey.message(self, visit: Visit) -> Message {
  errand = visit.errand
  if @too_late_to(errand) is some(purpose) { return :too_late(purpose) }
  match visit.news {
    :asked => :asked(errand.first)
    :canceled => :canceled
    :changed => :changed(errand.latest())
  }
}

// A stray is an item that nobody has asked for yet. It goes back in the satchel.
pub type Reply = used | stray | refused

pub fn Journey.use_item(edit self, item: Item) -> Reply {
  spec was_asked = any errand in old @road.errands() {
    errand.item == item and errand.first.told_at <= old @stop()
  }

  claim (result == :refused) == (old @is_spent(item) or not old @is_under_way())
  claim if result != :refused { (result == :used) == was_asked }
  claim if result == :used { @used_at_ms.get(item) == @elapsed_ms }
  claim @road == old @road and @elapsed_ms == old @elapsed_ms and @visit == old @visit
  claim @stray_count == old @stray_count + if result == :stray { 1 } else { 0 }
  claim if result == :refused { identical(self, old self) }

  // An errand gets one try, and trying it does nothing to any other.
  claim every other: Item {
    if other != item or result != :used { @used_at_ms.get(other) == old @used_at_ms.get(other) }
  }

  if @is_spent(item) or not @is_under_way() { return :refused }
  stop = @stop()
  if not @road.errands().any(errand => errand.item == item and errand.first.told_at <= stop) {
    @stray_count += 1
    return :stray
  }

  @used_at_ms[item] = @elapsed_ms
  :used
}

// Whether the item's villager has already come back, and found it spent.
pub spec fn Journey.was_found_spent(self, item: Item) -> Bool {
  any errand in @road.errands() {
    errand.item == item
      and @used_at_ms.get(item) is some(ms)
      and errand.twist_at() is some(stop)
      and ms < stop * stop_ms <= @elapsed_ms
  }
}

// Whether this is the other journey in all respects, except that the item was never used.
pub spec fn Journey.is_without_use(self, other: Journey, item: Item) -> Bool {
  identical(self, Journey { ..other, used_at_ms: @used_at_ms }) and every each_item: Item {
    @used_at_ms.get(each_item)
      == if each_item == item { none } else { other.used_at_ms.get(each_item) }
  }
}

// The item is back in the satchel, as if it had never been used.
pub fn Journey.take_back(edit self, item: Item) {
  proved require not @was_found_spent(item)
  claim @is_without_use(old self, item)

  @used_at_ms.swap_remove(item)
}

// How the errand ends if nothing more is done about it.
pub fn Journey.outcome(self, errand: Errand) -> Outcome {
  ms = @used_at_ms.get(errand.item) else return errand.outcome_if_left()
  errand.outcome_if_run(ms / stop_ms, @road.scenes[ms / stop_ms])
}
