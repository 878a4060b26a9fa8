import ./helpers/samples { knowing_all_but }

test "any road that isn't known may be picked, apart from the last one" {
  expect knowing_all_but([3, 7, 999]).roads_to_pick(:stroll, 7).map(route => route.number)
    == [3, 999]
  expect Record().roads_to_pick(:quest, 7).size == 998
}

type Step = set_out(tab: Bool, is_trek: Bool, is_odd: Bool) | arrive(tab: Bool, renown: i8) | forget

test "however two tabs take turns, the record holds just one first walk of each road" (
  steps: List<Step>,
) {
  var record = Record(), walking = Map<Bool, (Route, Bool)>(), counted = List<Walk>()
  for step in steps {
    match step {
      :forget => (record, counted) = (Record(), [])
      :set_out(tab, is_trek, is_odd) => {
        route = Route {
          length: if is_trek { :trek } else { :stroll },
          number: if is_odd { 1 } else { 2 },
        }

        walking[tab] = (route, record.begin_walk(route))
      }
      :arrive(tab, renown) => {
        (route, is_first) = walking.swap_remove(tab) else continue
        walk = Walk { route, is_first, recalls: Recalls {}, renown }
        if record.add_walk(walk) != :practice { counted.push(walk) }
      }
    }

    // Every step goes by way of the saved text.
    record = json.decode<Record>(json.encode(record))
    expect record.journeys == counted.size
    expect Set.of(counted.map(walk => walk.route)).size == counted.size
    for length in Length.all {
      of_length = counted.filter(walk => walk.route.length == length)
      expect record.bests.get(length) == of_length.map(walk => walk.renown).max()
    }
  }
}
