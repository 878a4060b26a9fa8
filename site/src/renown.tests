import test_tabs { css, wait }
import ./helpers/player { good_walk, hear_out, set_out, sort_sign, use_item }
import ./helpers/readings { has_visitor, is_on_road, road_renown, watch_time }

with test_tabs

test "a right sign is worth two from the tenth of a streak, and a wrong one costs three" {
  tab = set_out()
  expect tab.texts(css(".tally dt")) == ["Renown", "Streak"] and road_renown(tab) == "0"
  for expected in [1, 2, 3, 4, 5, 6, 7, 8, 9, 11, 13, 15] {
    sort_sign(tab)
    expect road_renown(tab) == "{expected}"
  }

  sort_sign(tab, is_right: false)
  expect road_renown(tab) == "12"
  sort_sign(tab)
  expect road_renown(tab) == "13"
}

test "the watch and a satchel that's closed with nothing spent cost renown, and a pause is free" {
  tab = set_out()
  tab.press("up")
  expect road_renown(tab) == "-2"
  wait(1s)
  tab.press("up")
  expect road_renown(tab) == "-2"
  tab.click("Satchel")
  expect road_renown(tab) == "-2"
  if each(true, false) { tab.click("Nothing, walk on") } else { tab.press("escape") }
  expect road_renown(tab) == "-7"
  use_item(tab, "Kite")
  expect road_renown(tab) == "-12"
  tab.click("Pause")
  expect tab.count(css(".signpost, .roadside")) == 0
  tab.click("Walk on")
  expect tab.count(css(".signpost, .roadside")) == 2 and road_renown(tab) == "-12"
}

// What Renown shows at each frame of the road, by the time on the watch.
fn renown_by_moment(uses: [(Str, Duration)]) -> Map<Duration, Text> {
  tab = set_out()
  var shown = Map<Duration, Text>()
  while is_on_road(tab) {
    if has_visitor(tab) { _ = hear_out(tab) }
    now = watch_time(tab)
    for (label, time) in uses {
      if time == now and not shown.has(now) { use_item(tab, label) }
    }

    shown[now] = road_renown(tab)
    wait(250ms)
  }

  tab.close()
  shown
}

test "at each moment of the road, renown is the same however the errands go" {
  set_time_limit(120s)
  idle = renown_by_moment([])
  expect idle.size == 360 and idle.values().last() == "-25"
  expect renown_by_moment(good_walk) == idle
  expect renown_by_moment([("Net", 21s), ("Coin", 33s), ("Horn", 81s)]) == idle
}

test "rank goes by renown for each errand" {
  ranks = [399, 400, 719, 720, 879, 880].map(points => rank_of(points, :trek).title)
  expect ranks == ["Page", "Squire", "Squire", "Knight", "Knight", "Hero"]
  expect rank_of(-440, :stroll) == :page and rank_of(440, :stroll) == :hero
  expect rank_of(1319, :quest) == :knight
}
