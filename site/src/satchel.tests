import test_tabs { css, wait }
import ./helpers/player { next_stop, set_out, use_at, use_item, walk_until }
import ./helpers/readings { has_visitor, is_satchel_open, road_renown, roadside }
import ./helpers/touches { tap_at }

with test_tabs

test "the road waits while the satchel is open, and Space or Escape shuts it" {
  tab = set_out()
  here = roadside(tab)
  tab.press("space")
  wait(20s)
  expect tab.texts(css(".here")) == ["You stop by {here}."]
  tab.press(each("space", "escape"))
  expect not is_satchel_open(tab) and roadside(tab) == here
  wait(4s)
  expect tab.is_visible("Widow Marl")
}

test "an item is used by its first letter, and only once" {
  tab = set_out()
  walk_until(tab, 24s)
  tab.press("down")
  tab.press("n")
  expect not is_satchel_open(tab) and tab.is_visible("You take the net and grab the black goat.")
  tab.press("space")
  tab.press("n")
  expect is_satchel_open(tab) and tab.is_disabled("Net") and tab.is_enabled("Coin")
}

test "a villager who comes back doesn't give back an item that was used too soon" {
  tab = set_out()
  use_at(tab, "Horn", 48s)
  expect next_stop(tab)
    == "Oh, hero! I came to change that errand, but you’ve already used the horn. What’s done is done."
  walk_until(tab, 66s)
  tab.click("Satchel")
  expect tab.is_disabled("Horn")
}

test "an item that nobody has asked about goes back in the satchel" {
  tab = set_out()
  use_item(tab, "Net")
  expect tab.is_visible("Nobody has asked about the net, so you put it back.")
  tab.click("Satchel")
  expect tab.is_enabled("Net")
}

test "the satchel looks the same before a request, at its chance, and after it's canceled" {
  tab = set_out()
  var contents = Set<List<Text>>()
  for time in [0s, 24s, 27s] {
    walk_until(tab, time)
    tab.click("Satchel")
    expect tab.count(css(".items button:enabled")) == 12
    contents.add(tab.texts(css(".items button")))
    tab.click("Nothing, walk on")
  }

  expect contents.size == 1
}

test "what the hero did is told for a moment, and then it's gone" {
  tab = set_out()
  use_at(tab, "Coin", 12s)
  (_, some(place)) = roadside(tab).cut_text(" at a ") else panic("the scene has no place")
  expect tab.texts(css(".narration")) == ["You leave the coin at the {place}."]
  wait(3s)
  expect not tab.screen().contains("coin")
}

test "a click outside closes the satchel, but doesn't send a villager away" {
  set_time_limit(120s)
  tab = set_out()
  tab.resize(1280, 800)
  walk_until(tab, 1s)
  tab.click("Satchel")
  wait(1s)
  tap_at(tab, 100.0, 400.0, by_mouse: true)
  expect not is_satchel_open(tab) and road_renown(tab) == "-5"
  while not has_visitor(tab) { wait(250ms) }
  wait(2s)
  tap_at(tab, 100.0, 400.0, by_mouse: true)
  expect tab.is_visible("Widow Marl")
}
