import ./route { road_count }

fn is_balanced(road: Road, length: Length) -> Bool {
  live = road.errands().filter(errand => not errand.is_canceled())
  Way.all.all(way => live.count(errand => errand.latest().cue.way() == way) == length.each_way)
}

fn suits_its_item(errand: Errand) -> Bool {
  errand.wishes().all(wish => wish.cue.way() == errand.item.way)
}

// A decoy comes between each request for a place or a creature and its chance.
fn has_its_decoys(road: Road, errand: Errand) -> Bool {
  errand.wishes().all(
    wish => wish.cue is :delay(_)
      or road.scenes[wish.told_at..wish.chance.from].any(scene => wish.cue.is_decoy(scene))
  )
}

// The page offers no other roads than these, so `plan` never gives up on a player.
test "every route leads to a road, with its decoys and as many live errands for each way" {
  set_time_limit(120s)
  length = each(Length.stroll, Length.trek, Length.quest)
  road = plan(Route { length, number: each(1..=road_count) })
  expect road.scenes.size == length.stops and road.errands().size == length.errand_count()
  expect is_balanced(road, length)
  expect road.errands().all(suits_its_item)
  expect road.errands().count(errand => errand.is_canceled()) == length.canceled
  expect road.errands().count(errand => errand.wishes().size == 2) == length.changed
  expect road.errands().all(errand => has_its_decoys(road, errand))
}

test "a route always leads to the same road" (route: Route) {
  expect plan(route) == plan(route)
  expect plan(route) != plan(Route { ..route, number: route.number % road_count + 1 })
}
