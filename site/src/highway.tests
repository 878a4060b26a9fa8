import test_tabs
import ./helpers/player { next_stop, set_out }
import ./helpers/readings { is_on_road, roadside }
import ./planner
import ./route { Route }

with test_tabs

test "the road shows each scene in turn, and each villager once" {
  tab = set_out()
  var scenes = List<Text>(), requests = List<Text>()
  while is_on_road(tab) {
    scenes.push(roadside(tab))
    if next_stop(tab) is some(request) { requests.push("{scenes.size}: {request}") }
  }

  road = planner.plan(Route { length: :stroll, number: 9 })
  expect scenes == road.scenes.map(scene => scene.words())
  expect requests == [
    "1: Please take the net and grab the black goat at the next barn.",
    "4: Please leave the coin at the red-roofed cottage.",
    "8: Please feed the apple to the speckled goose.",
    "9: Never mind about the coin. Leave that errand undone.",
    "12: Please blow the horn in 45 seconds, at 1:21.",
    "17: Instead, blow the horn in 15 seconds, at 1:06.",
  ]
}
