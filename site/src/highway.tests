import test_tabs { css, open_tab, wait }
import ./helpers/player { hear_out, next_stop, set_out }
import ./helpers/readings { has_visitor, is_on_road, road_renown, roadside }
import ./planner
import ./route { Route }

with test_tabs

test "the road shows each scene in turn, and each villager once" {
  tab = set_out()
  var scenes = List<Text>(), requests = List<Text>()
  while is_on_road(tab) {
    scenes.push(roadside(tab))
    if next_stop(tab) is some(request) { requests.push("{scenes.size}: {request}") }
  }

  road = planner.plan(Route { length: :stroll, number: 9 })
  expect scenes == road.scenes.map(scene => scene.words())
  expect requests == [
    "1: Please take the net and grab the black goat at the next barn.",
    "4: Please leave the coin at the red-roofed cottage.",
    "8: Please feed the apple to the speckled goose.",
    "9: Never mind about the coin. Leave that errand undone.",
    "12: Please blow the horn in 45 seconds, at 1:21.",
    "17: Instead, blow the horn in 15 seconds, at 1:06.",
  ]
}

test "a key that was meant for the road doesn't send a villager away" {
  tab = set_out()
  wait(3300ms)
  for key in ["space", "enter", "escape"] { tab.press(key) }
  expect has_visitor(tab)
  wait(1s)
  tab.press("space")
  expect not has_visitor(tab)
}

test "the road waits for a slow reader, and then keeps no note of the request" {
  tab = set_out()
  wait(1m)
  expect tab.screen().contains("Widow Marl") and tab.screen().contains("grab")
  _ = hear_out(tab)
  expect not tab.screen().contains("Widow Marl") and not tab.screen().contains("grab")
  expect next_stop(tab) is none
}

test "each road's button starts a journey" {
  tab = open_tab("/")
  expect tab.texts(css(".roads small")) == [
    "4 errands, 1:30 on the road",
    "8 errands, 2:30 on the road",
    "12 errands, 3:30 on the road",
  ]
  tab.click(css(".roads button:nth-child({each(1..=3)})"))
  expect is_on_road(tab)
}

test "a damaged link offers only the usual roads" {
  expect open_tab("/?road=trek-12").count(css(".roads button")) == 4
  expect open_tab("/?road=trek-0").count(css(".roads button")) == 3
}

test "nothing but the landscape changes when a chance comes" {
  tab = set_out()
  var surroundings = Set<List<Text>>()
  for _ in 0..15 {
    // The signs that run out lower the renown. renown.tests follows it frame by frame.
    texts = tab.texts(css(".highway > :not(.landscape)"))
    surroundings.add(texts.map(text => text.replace("Renown {road_renown(tab)} ", "Renown ")))
    _ = next_stop(tab)
  }

  expect surroundings.size == 1
}

test "a villager's pictures show the coat and the roof that they speak of" {
  set_time_limit(120s)

  // On no. 5, the changed errands get a different coat and a different roof.
  tab = set_out(each("quest-5", "quest-999"))
  details = [
    (".coat-speckled", "speckled"), (".coat-black", "black"), (".coat-white", "white"),
    (".roof-red", "red-roofed"), (".roof-striped", "stripe-roofed"),
    (".roof-straw", "straw-roofed"),
  ]
  while is_on_road(tab) {
    if has_visitor(tab) {
      drawn = details.map(((class, _)) => tab.count(css(".rebus {class}")) == 1)
      request = hear_out(tab)
      expect drawn == details.map(((_, word)) => request.contains(word))
    }

    wait(3s)
  }
}
