import ./route { road_count }

// The page offers no other roads than these, so `plan` never gives up on a player.
test "every route leads to a road" {
  set_time_limit(120s)
  length = each(Length.stroll, Length.trek, Length.quest)
  for number in 1..=road_count {
    road = plan(Route { length, number })
    expect road.scenes.size == length.stops and road.errands.size == length.errand_count()
  }
}

test "a route always leads to the same road" (route: Route) {
  expect plan(route) == plan(route)
  expect plan(route) != plan(Route { ..route, number: route.number % road_count + 1 })
}

test "each way of remembering gets as many live errands as the others" (route: Route) {
  errands = plan(route).errands
  for way in Way.all {
    live = errands.filter(errand => not errand.is_canceled() and errand.latest().cue.way() == way)
    expect live.size == route.length.each_way
  }

  expect errands.all(errand => errand.wishes().all(wish => wish.cue.way() == errand.item.way))
  expect errands.count(errand => errand.is_canceled()) == route.length.canceled
  expect errands.count(errand => errand.wishes().size == 2) == route.length.changed
}

test "a decoy comes before each place or creature that's asked for" (route: Route) {
  road = plan(route)
  for wish in road.errands.flat_map(errand => errand.wishes()) {
    if wish.cue is :delay(_) { continue }
    expect road.scenes[wish.told_at..wish.chance.from].any(scene => wish.cue.is_decoy(scene))
  }
}
