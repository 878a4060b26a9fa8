// The state of the game, and everything that a player can do to it. game.stet keeps one of these.
// Its claims, and then its methods, are grouped under the same five headings.
import ./deed { Act, Deed }
import ./errand { Item }
import ./journey { Journey, StepMs }
import ./record { Walk }
import ./renown { Conduct }
import ./report { recalls_of }
import ./road { Road }
import ./route { Route }
import ./scene { stop_ms }
import ./signposts { Mark, Side, SignCounts, Signposts }

const glance_ms = 1500

pub type Screen = title | road | ending

// Why the player has stopped the road.
pub type Halt = satchel | pause

// What a step along the road may come to. A chance isn't one of them.
pub type Encounter = villager | castle(Walk)

pub type Session {
  pub readonly screen: Screen = :title,
  pub readonly route: Route,
  pub readonly is_first_walk: Bool = false,
  // The renown of the friend whose link this walk began from.
  pub readonly to_beat: Int? = none,
  pub readonly journey: Journey,
  pub readonly signposts: Signposts,
  pub readonly halt: Halt? = none,
  pub readonly last_deed: Deed? = none,
  pub readonly glance_count: Int = 0,
  pub readonly glance_ends_ms: Int = 0,
  // How often the satchel was closed with nothing spent, or what was spent was taken back.
  pub readonly idle_satchel_count: Int = 0,
}
  // --- The journey ---
  // The last screen has the quest log, so it comes only when the road is over.
  claim if @screen != :title { (@screen == :ending) == @journey.is_over() }
  // A journey that's finished or given up is never taken up again, so it can't reach the castle.
  claim every method except [set_out] {
    if old @screen != :road {
      @journey.elapsed_ms == old @journey.elapsed_ms
        and identical(@journey.used_at_ms, old @journey.used_at_ms)
        and (@screen == old @screen or @screen == :title)
    }
  }
  // A journey keeps the road and the terms that it set out with.
  claim every method except [set_out] {
    @route == old @route
      and @journey.road == old @journey.road
      and @is_first_walk == old @is_first_walk
      and @to_beat == old @to_beat
  }

  // --- The clock ---
  // Only a step moves the road.
  claim every method except [set_out, advance] { @journey.elapsed_ms == old @journey.elapsed_ms }
  // The road, the watch and the signs stand still for the satchel, a pause or a villager.
  claim every method except [set_out] {
    if old @halt is not none or old @journey.visit is not none {
      @journey.elapsed_ms == old @journey.elapsed_ms
        and @glance_ends_ms == old @glance_ends_ms
        and identical(@signposts, old @signposts)
    }
  }

  // --- The villagers ---
  // Only a step brings a villager.
  claim every method except [advance] {
    @journey.visit is none or @journey.visit == old @journey.visit
  }
  // Only hearing a villager out sends them away.
  claim every method except [set_out, finish_listening] {
    if old @journey.visit is not none { @journey.visit == old @journey.visit }
  }
  // The satchel or a pause never covers a villager.
  claim if @halt is not none { @screen == :road and @journey.is_under_way() }

  // --- Items and the offer ---
  // Only the player runs an errand or takes it back.
  claim every method except [set_out, use_item, take_back] {
    identical(@journey.used_at_ms, old @journey.used_at_ms)
  }
  // What can be taken back is the deed that the line tells of, and no villager has answered it.
  claim if @last_deed is some(deed) and deed.act is :spent(_) and not deed.is_offer_withdrawn {
    @journey.used_at_ms.get(deed.item) == deed.at_ms and not @journey.was_found_spent(deed.item)
  }
  // Nothing else makes an offer or ends one. A pause and a villager only hide it.
  claim every method except [set_out, stop_for, use_item, take_back, advance] {
    @last_deed == old @last_deed
  }
  // Nobody gets an item back from a villager who said that it was too late, and kept their news.
  claim every method except [set_out] {
    every item: Item {
      if old @journey.was_found_spent(item) { @journey.was_found_spent(item) }
    }
  }

  // --- Renown ---
  // A pause and a villager are free. Each of these methods says what it does to the renown.
  claim every method except [
    set_out,
    choose,
    glance_at_watch,
    walk_on,
    use_item,
    take_back,
    advance,
  ] { @conduct() == old @conduct() }

// --- The journey ---

pub fn Session.new(route: Route, take road: Road) -> Session {
  Session { route, journey: Journey(road), signposts: Signposts(route) }
}

pub fn Session.set_out(
  edit self,
  route: Route,
  take road: Road,
  is_first_walk: Bool,
  to_beat: Int? = none,
) {
  claim @is_walking() and @route == route and @journey.road == road
  claim @is_first_walk == is_first_walk and @to_beat == to_beat

  // Nothing is left of the journey before.
  claim @journey.elapsed_ms == 0 and @journey.used_at_ms.is_empty() and @journey.stray_count == 0
  claim @signposts.counts == SignCounts {} and @last_deed is none
  claim @glance_count == 0 and not @is_watch_out()
  claim @road_renown() == 0 and @signposts.streak == 0

  self = Session { ..Session(route, road), screen: :road, is_first_walk, to_beat }
}

pub fn Session.go_home(edit self) {
  claim @screen == :title

  (@screen, @halt) = (:title, none)
}

pub fn Session.is_walking(self) -> Bool {
  @screen == :road and @halt is none and @journey.is_under_way()
}

// --- The clock ---

pub fn Session.stop_for(edit self, reason: Halt) {
  claim @halt == if old @is_walking() { some(reason) } else { old @halt }
  claim if old @is_walking() and reason == :satchel {
    identical(self, Session { ..old self, halt: @halt, last_deed: @last_deed })
      and @last_deed == (old @last_deed).map(deed => Deed { ..deed, is_offer_withdrawn: true })
  } else {
    identical(self, Session { ..old self, halt: @halt })
  }

  if not @is_walking() { return }
  @halt = reason
  if reason == :satchel and edit @last_deed is some(deed) { deed.is_offer_withdrawn = true }
}

pub fn Session.walk_on(edit self) {
  claim identical(self, Session { ..old self, halt: none, idle_satchel_count: @idle_satchel_count })
  claim @road_renown() == old @road_renown() - if old @halt == :satchel { 5 } else { 0 }

  if @halt == :satchel { @idle_satchel_count += 1 }
  @halt = none
}

pub fn Session.advance(edit self, step_ms: StepMs) -> Encounter? {
  spec was_walking = old @screen == :road and old @halt is none and old @journey.visit is none
  claim if not was_walking { result is none and identical(self, old self) }
  claim if was_walking and result is none {
    @journey.elapsed_ms == old @journey.elapsed_ms + step_ms
  }

  claim (result == :villager) == (was_walking and @journey.visit is not none)

  // No scene is skipped, and nobody who's waiting is walked past.
  spec next_stop = old @journey.elapsed_ms / stop_ms + 1
  claim old @journey.elapsed_ms <= @journey.elapsed_ms < (next_stop + 1) * stop_ms
  claim if @journey.elapsed_ms >= next_stop * stop_ms and next_stop < @journey.road.scenes.size {
    @journey.visit == @journey.road.visit_at(next_stop)
  }

  // Whatever goes by, a step costs only a sign that runs out.
  spec runs_out = was_walking
    and old @signposts.mark is none
    and old @signposts.age_ms + step_ms >= old @signposts.patience_ms()
  claim @road_renown() == old @road_renown() - if runs_out { 1 } else { 0 }

  // The only villager who ends an offer is its item's own.
  claim if old @last_deed is some(deed)
      and was_walking
      and @journey.visit?.errand.item == deed.item {
    @last_deed == Deed { ..deed, is_offer_withdrawn: true }
  } else {
    @last_deed == old @last_deed
  }

  // Just the step that ends the journey reports it, and with that journey's figures.
  claim (result is some(:castle(_))) == (@journey.is_over() and not old @journey.is_over())
  claim if result is some(:castle(walk)) {
    @screen == :ending
      and walk.recalls == recalls_of(@journey)
      and walk.renown == renown.at_castle(@conduct(), @journey)
      and walk.route == @route
      and walk.is_first == @is_first_walk
  }

  if not @is_walking() { return none }
  @journey.walk(step_ms)
  @signposts.advance(step_ms)
  if @journey.is_over() {
    @screen = :ending
    return :castle(Walk {
      route: @route,
      is_first: @is_first_walk,
      recalls: recalls_of(@journey),
      renown: renown.at_castle(@conduct(), @journey),
    })
  }

  visit = @journey.visit else return none

  // Finding their item spent, a villager keeps back their news. If the item came back, the hero
  // would be judged by words that they never heard.
  if edit @last_deed is some(deed) and deed.item == visit.errand.item {
    deed.is_offer_withdrawn = true
  }

  :villager
}

pub fn Session.is_watch_out(self) -> Bool { @journey.elapsed_ms < @glance_ends_ms }

// The watch stays in a pocket, so looking at it is one more thing to remember.
pub fn Session.glance_at_watch(edit self) {
  claim if old @is_walking() and not old @is_watch_out() {
    @is_watch_out() and @road_renown() == old @road_renown() - 2
  } else {
    identical(self, old self)
  }

  if not @is_walking() or @is_watch_out() { return }
  @glance_count += 1
  @glance_ends_ms = @journey.elapsed_ms + glance_ms
}

// --- The villagers ---

pub fn Session.finish_listening(edit self) { @journey.finish_listening() }

// --- Items and the offer ---

// The hero is told what they did, and has to wait for the castle to hear if it was right. Returns
// false if nothing was done.
pub fn Session.use_item(edit self, item: Item) -> Bool {
  claim result == (old @halt == :satchel and not old @journey.is_spent(item))
  claim if result { @is_walking() } else { identical(self, old self) }

  // The item that the player chose is spent here and now, if it was asked about, and no other is.
  spec was_asked = any errand in old @journey.road.errands() {
    errand.item == item and errand.first.told_at * stop_ms <= old @journey.elapsed_ms
  }

  claim every other: Item {
    @journey.used_at_ms.get(other)
      == if other == item and result and was_asked {
        some(old @journey.elapsed_ms)
      } else {
        old @journey.used_at_ms.get(other)
      }
  }

  // It's offered back, unless it was only put back, and there's nothing else to undo.
  claim if result and was_asked { (old @journey).is_without_use(@journey, item) }
  claim if result {
    @offer() == if was_asked { some(item) } else { none }
  }

  // Spending an item is free, whether or not it was the moment for it.
  claim @road_renown() == old @road_renown() - if result and not was_asked { 5 } else { 0 }

  if @halt != :satchel { return false }
  act = match @journey.use_item(item) {
    :used => Act.spent(@journey.scene())
    :stray => Act.put_back
    :refused => return false
  }

  if act == :put_back { @idle_satchel_count += 1 }
  @last_deed = Deed { item, act, at_ms: @journey.elapsed_ms }
  @halt = none
  true
}

pub fn Session.recent_deed(self) -> Deed? {
  deed = try @last_deed
  if deed.is_recent(@journey.elapsed_ms) { deed } else { none }
}

// The item that the player can take back now. The offer is hidden while the road is stopped.
pub fn Session.offer(self) -> Item? {
  claim every item: Item {
    (result == item)
      == (@is_walking()
        and @last_deed is some(deed)
        and deed.item == item
        and deed.act is :spent(_)
        and not deed.is_offer_withdrawn
        and @journey.elapsed_ms - deed.at_ms < 2500)
  }

  if not @is_walking() { return none }
  deed = try @last_deed
  deed.offer(@journey.elapsed_ms)
}

// Undoes a slip of the thumb. The satchel opens again where the hero now stands.
pub fn Session.take_back(edit self) {
  spec offer = old @offer()
  claim if offer is none { identical(self, old self) }
  claim if offer is not none { @halt == :satchel and @last_deed is none }

  // It costs five, whatever the item and the moment, as a satchel closed with nothing spent.
  claim if offer is not none {
    @road_renown() == old @road_renown() - 5
      and @conduct() == Conduct { ..old @conduct(), idle_satchels: @idle_satchel_count }
      and identical(@signposts, old @signposts)
      and @glance_ends_ms == old @glance_ends_ms
  }

  // The cards are drawn from the journey, which loses that use and is otherwise the same.
  claim if offer is some(item) { @journey.is_without_use(old @journey, item) }

  item = @offer() else return
  @journey.take_back(item)
  @idle_satchel_count += 1
  (@last_deed, @halt) = (none, :satchel)
}

// --- Renown ---

pub fn Session.conduct(self) -> Conduct {
  Conduct { signs: @signposts.counts, glances: @glance_count, idle_satchels: @idle_satchel_count }
}

pub fn Session.road_renown(self) -> Int { @conduct().renown() }

pub fn Session.choose(edit self, side: Side) -> Mark? {
  claim (result is not none) == (old @is_walking() and old @signposts.mark is none)
  claim if result is some(mark) { (mark == :correct) == (side == old @signposts.sign.answer()) }
  claim identical(self, Session { ..old self, signposts: @signposts })
  claim @signposts.streak == match result {
    none => old @signposts.streak
    some(:correct) => old @signposts.streak + 1
    some(_) => 0
  }

  claim @road_renown() - old @road_renown() == match result {
    none => 0
    some(:correct) => if @signposts.streak >= 10 { 2 } else { 1 }
    some(_) => -3
  }

  if not @is_walking() { return none }
  @signposts.choose(side)
}
