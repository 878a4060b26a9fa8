// Which road to walk. A route always leads to the same road, so a link can share one.
import json { Json }

pub const road_count = 999

pub type RoadNumber = Int where 1 <= it <= road_count

// Every way of remembering gets the same number of errands to run, so the three can be compared.
pub table Length | title: Str     | stops: Int | each_way: Int | canceled: Int | changed: Int {
  stroll         | "Market Lane"  | 30         | 1             | 1             | 1
  trek           | "Miller’s Way" | 50         | 2             | 2             | 2
  quest          | "King’s Road"  | 70         | 3             | 3             | 3
}

pub fn Length.errand_count(self) -> Int { 3 * @each_way + @canceled }

pub data Route { length: Length, number: RoadNumber }

Length is Json
Route is Json

pub fn Route.title(self) -> Text { "{@length.title} no. {@number}" }

pub fn Route.code(self) -> Text { "{@length.name}-{@number}" }

pub fn Route.from_code(code: Str) -> Route? {
  (name, some(digits)) = code.cut('-') else return none
  Route { length: try Length.from_name(name), number: try RoadNumber.of(try digits.to_int()) }
}

test "a route's code reads back" (route: Route) { expect Route.from_code(route.code()) == route }

test "a damaged code is no route" {
  code = each("", "trek", "trek-", "trek-0", "trek-1000", "hop-4")
  expect Route.from_code(code) is none
}
