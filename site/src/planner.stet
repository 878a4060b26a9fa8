// Makes up a road for a route. Nothing here is trusted: `Road.if_fair` decides what's kept.
import random { Rng }
import ./cue { Cue, Way }
import ./errand { Errand, Item, Span, Twist, Wish }
import ./road { Road, news_at }
import ./route { Length, Route }
import ./scene { Animal, Coat, Creature, Landmark, Place, Roof }
import ./scenery

const max_drafts = 1000

// How many stops an errand has to be kept in mind. Delays are a round 15, 30 or 45 seconds.
const shortest_wait = 5
const longest_wait = 15
const delays = [5, 10, 15]

pub fn plan(route: Route) -> Road {
  var rng = random.stream(route.number, Int(route.length))
  for _ in 0..max_drafts {
    if draft(route.length, edit rng) is some(road) { return road }
  }

  panic("no fair road was found for {route.code()}")
}

// A draft is none if it runs out of room.
fn draft(length: Length, edit rng: Rng) -> Road? {
  var diary = Diary(length.stops, edit rng)
  roles = deal_roles(length, edit rng)

  // Requests are spread over the start of the road, which leaves the last one time to come due.
  asking_stops = length.stops - longest_wait
  for i, role in roles {
    earliest = 1 + i * asking_stops / roles.size
    diary.errands.push(try diary.draw_errand(role, earliest, edit rng))
  }

  scenes = try scenery.paint(diary.errands, length.stops, edit rng)
  Road.if_fair(scenes, diary.errands)
}

type Fate = kept | canceled | changed
data Role { item: Item, fate: Fate }

// No way of remembering has more than one errand canceled, or more than one changed.
fn deal_roles(length: Length, edit rng: Rng) -> List<Role> {
  canceled_ways = rng.sample(Way.all, length.canceled)
  changed_ways = rng.sample(Way.all, length.changed)
  var roles = List<Role>()
  for way in Way.all {
    var fates = List.filled(length.each_way, Fate.kept)
    if changed_ways.has(way) { fates[0] = :changed }
    if canceled_ways.has(way) { fates.push(:canceled) }
    items = rng.sample(Item.all.filter(item => item.way == way), fates.size)
    for i, item in items { roles.push(Role { item, fate: fates[i] }) }
  }

  rng.shuffle(edit roles)
  roles
}

// The errands so far, and the landmarks and animals that nobody has asked for yet.
type Diary { stops: Int, errands: List<Errand>, landmarks: List<Landmark>, animals: List<Animal> }

fn Diary.new(stops: Int, edit rng: Rng) -> Diary {
  landmarks = rng.sample(Landmark.all, Landmark.all.size)
  animals = rng.sample(Animal.all, Animal.all.size)
  Diary { stops, errands: [], landmarks, animals }
}

fn Diary.is_quiet_at(self, stop: Int) -> Bool {
  @errands.all(errand => news_at(errand, stop) is none)
}

fn Diary.has_room_for(self, chance: Span) -> Bool {
  chance.to <= @stops and not @errands.any(errand => errand.has_chance_in(chance))
}

fn Diary.draw_errand(edit self, role: Role, earliest: Int, edit rng: Rng) -> Errand? {
  told_at = try stops_in(earliest, @stops).first_where(stop => @is_quiet_at(stop))
  cue = try @draw_cue(role.item, edit rng)
  first = try rng.choice(@open_wishes(cue, told_at))
  if role.fate == :kept { return Errand { item: role.item, first } }

  // The villager comes back once the errand has sunk in, and a little before its chance.
  return_stops = stops_in(told_at + 2, first.chance.from - 1).filter(stop => @is_quiet_at(stop))
  back_at = try rng.choice(return_stops)
  if role.fate == :canceled {
    return Errand { item: role.item, first, twist: :canceled(back_at) }
  }

  new_cue = try @draw_new_cue(cue, role.item, edit rng)
  wishes = @open_wishes(new_cue, back_at).filter(wish => not wish.chance.overlaps(first.chance))
  Errand { item: role.item, first, twist: :changed(try rng.choice(wishes)) }
}

// A delay's length is left for `open_wishes` to choose.
fn Diary.draw_cue(edit self, item: Item, edit rng: Rng) -> Cue? {
  if item.is_for_runaway() {
    return :meeting(try @draw_creature(edit rng), try @landmarks.pop())
  }

  match item.way {
    :place => :place(Place { roof: try rng.choice(Roof.all), landmark: try @landmarks.pop() })
    :creature => :creature(try @draw_creature(edit rng))
    :time => :delay(0)
  }
}

// A runaway who has moved on is still the same creature.
fn Diary.draw_new_cue(edit self, first: Cue, item: Item, edit rng: Rng) -> Cue? {
  if first is :meeting(creature, _) { return :meeting(creature, try @landmarks.pop()) }
  @draw_cue(item, edit rng)
}

fn Diary.draw_creature(edit self, edit rng: Rng) -> Creature? {
  Creature { coat: try rng.choice(Coat.all), animal: try @animals.pop() }
}

// Every wish for this cue whose chance is still free.
fn Diary.open_wishes(self, cue: Cue, told_at: Int) -> List<Wish> {
  wishes = if cue is :delay(_) {
    delays.map(stops => timed_wish(told_at, stops))
  } else {
    stops_in(told_at + shortest_wait, told_at + longest_wait + 1)
      .map(stop => Wish { told_at, cue, chance: Span { from: stop, to: stop + 1 } })
  }

  wishes.filter(wish => @has_room_for(wish.chance))
}

fn timed_wish(told_at: Int, stops: Int) -> Wish {
  due_at = told_at + stops
  Wish { told_at, cue: :delay(stops), chance: Span { from: due_at - 1, to: due_at + 1 } }
}

fn stops_in(from: Int, to: Int) -> List<Int> { Span { from, to }.stops() }
