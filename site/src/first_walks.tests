// Which walks count and which are practice, and the bests that they set, as the page tells it.
import json
import test_tabs { BrowserTab, css }
import ./helpers/player { forget_journeys, give_up, good_walk, open_link, set_out, walk_using }
import ./helpers/readings { best_marks, final_renown, practice, standing, totals }
import ./helpers/samples { knowing_all_but }

with test_tabs

test "a second walk of a road is practice, which gets renown but isn't counted" {
  set_time_limit(120s)
  walk_using(set_out(), [])
  tab = set_out()
  walk_using(tab, good_walk)
  expect final_renown(tab) == "325 renown · Squire" and standing(tab) == [practice]
  tab.click("Back to the village")
  expect totals(tab) == ["Over 1 journey", "0 of 1", "0 of 1", "0 of 1"]
  expect best_marks(tab) == ["Best: 25, Page", "", ""]
}

test "a road is known from the first step, even if the hero gives up or reloads" {
  tab = set_out()
  if each(true, false) { give_up(tab) } else { tab.reload() }
  tab.click(css(".shared"))
  walk_using(tab, good_walk)
  expect standing(tab) == [practice]
  tab.click("Back to the village")
  expect totals(tab) == [] and best_marks(tab) == ["", "", ""]
}

test "a road that was only given up can be forgotten" {
  tab = set_out()
  give_up(tab)
  forget_journeys(tab)
  expect not tab.is_visible("Forget my journeys")
  tab.click(css(".shared"))
  walk_using(tab, [])
  expect standing(tab) == ["A new best!"]
}

fn walk_market_lane(tab: BrowserTab) -> Text {
  tab.click(css(".roads button:not(.shared)", showing: "Walk Market Lane"))
  walk_using(tab, [])
  tab.texts(css("hgroup p"))[0]
}

// A new page takes no. 1 for the road that was last walked.
test "the page picks the one road that isn't known, and then goes on to practice" {
  set_time_limit(120s)
  (number, is_heard) = each((500, true), (1, false))
  tab = open_link()
  tab.store(:local, "record", json.encode(knowing_all_but([number])), is_heard: is_heard)
  expect walk_market_lane(tab) == "Journey’s end · Market Lane no. {number}"
  expect standing(tab) == ["A new best!"]
  tab.click("Back to the village")
  expect walk_market_lane(tab) != "Journey’s end · Market Lane no. {number}"
  expect standing(tab) == [practice]
}

test "a first walk sets the best of its own length" {
  tab = set_out()
  walk_using(tab, [])
  expect standing(tab) == ["A new best!"]
  tab.click("Back to the village")
  expect best_marks(tab) == ["Best: 25, Page", "", ""]
}

test "a lower walk leaves the best, which outlasts a reload and goes when it's forgotten" {
  set_time_limit(120s)
  walk_using(set_out(), good_walk)
  tab = set_out("stroll-11")
  walk_using(tab, [])
  expect final_renown(tab) == "25 renown · Page" and standing(tab) == ["Your best is 325."]
  tab.reload()
  expect best_marks(tab) == ["Best: 325, Squire", "", ""]
  forget_journeys(tab)
  expect best_marks(tab) == ["", "", ""]
  again = set_out()
  walk_using(again, [])
  expect standing(again) == ["A new best!"]
}

test "an equal walk is no new best, and the last screen names no best that's forgotten" {
  set_time_limit(120s)
  walk_using(set_out(), [])
  tab = set_out("stroll-11")
  walk_using(tab, [])
  expect standing(tab) == ["Your best is 25."]
  forget_journeys(tab)
  expect standing(tab) == []
}
