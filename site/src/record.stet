// What the browser remembers of the player's journeys, and which walks count. saved_record.stet
// saves it.
import json { Json }
import ./report { Recalls }
import ./route { Length, RoadNumber, Route, road_count }

// A journey that has reached the castle. `is_first` was settled as the hero set out.
pub data Walk { route: Route, is_first: Bool, recalls: Recalls, renown: Int }

pub type Standing = practice | new_best | no_better

pub type Record {
  pub readonly journeys: Int = 0,
  pub readonly recalls: Recalls = Recalls {},
  pub readonly known: Set<Route> = Set(),
  // Two tabs can each be on a first walk of one road, if the record was forgotten in between.
  pub readonly counted: Set<Route> = Set(),
  pub readonly bests: Map<Length, Int> = Map(),
}
  // Nothing is forgotten, short of starting a new record.
  claim every method {
    every route: Route {
      (@known.has(route) or not old @known.has(route))
        and (@counted.has(route) or not old @counted.has(route))
    }
  }
  // A best never falls.
  claim every method {
    every length, best in old @bests { @bests.get(length) is some(now) and now >= best }
  }
  // Only the end of a walk changes the figures.
  claim every method except [add_walk] { identical(self, Record { ..old self, known: @known }) }

pub Record is Json

pub fn Record.new() -> Record { Record {} }

// Returns whether this is the road's first walk.
pub fn Record.begin_walk(edit self, route: Route) -> Bool {
  claim result == not old @known.has(route)
  claim every other: Route {
    @known.has(other) == (other == route or old @known.has(other))
  }

  @known.add(route)
}

pub fn Record.add_walk(edit self, walk: Walk) -> Standing {
  claim (result != :practice) == (walk.is_first and not old @counted.has(walk.route))
  claim if result == :practice {
    identical(self, old self)
  } else {
    @counted.has(walk.route)
      and @known.has(walk.route)
      and @journeys == old @journeys + 1
      and @recalls == old @recalls.plus(walk.recalls)
  }

  claim every other: Route {
    other == walk.route
      or (@known.has(other) == old @known.has(other)
        and @counted.has(other) == old @counted.has(other))
  }

  // A walk that counts is a new best if it's the first of its length, or strictly higher.
  spec best_before = old @bests.get(walk.route.length)
  claim match result {
    :practice => true
    :new_best => if best_before is some(best) { walk.renown > best }
    :no_better => best_before is some(best) and walk.renown <= best
  }

  claim every length: Length {
    @bests.get(length)
      == if result == :new_best and length == walk.route.length {
        some(walk.renown)
      } else {
        old @bests.get(length)
      }
  }

  if not walk.is_first or @counted.has(walk.route) { return :practice }
  @counted.add(walk.route)

  // Another tab may have forgotten the road since the hero set out.
  @known.add(walk.route)
  @journeys += 1
  @recalls = @recalls.plus(walk.recalls)
  if @bests.get(walk.route.length) is some(best) and walk.renown <= best { return :no_better }

  @bests[walk.route.length] = walk.renown
  :new_best
}

// The roads that the page may pick. It keeps off the last walk's number, unless that's the only one
// that isn't known.
pub fn Record.roads_to_pick(self, length: Length, last: RoadNumber) -> List<Route> {
  spec are_all_known = every number: RoadNumber { @known.has(Route { length, number }) }
  claim not result.is_empty()
  claim every route in result {
    route.length == length and (are_all_known or not @known.has(route))
  }

  claim if are_all_known {
    every number: RoadNumber { result.has(Route { length, number }) == (number != last) }
  }

  var others = List<Route>()
  for number in 1..=road_count {
    if number != last { others.push(Route { length, number }) }
  }

  prove every number: RoadNumber { others.has(Route { length, number }) == (number != last) }
  unknown = others.filter(route => not @known.has(route))
  if not unknown.is_empty() { return unknown }
  prove every route in others { @known.has(route) }
  prove every number: RoadNumber { number == last or @known.has(Route { length, number }) }
  skipped = Route { length, number: last }
  if @known.has(skipped) { others } else { [skipped] }
}
