// Saving the record: old and damaged ones, several tabs, and storage that's full.
import test_tabs { css, open_tab }
import ./helpers/player {
  forget_journeys, give_up, good_walk, open_link, set_out, walk_until, walk_using,
}
import ./helpers/readings { best_marks, link_mark, practice, standing, totals }
import ./report { Recalls }

with test_tabs

const one_idle_journey: List<Text> = ["Over 1 journey", "0 of 1", "0 of 1", "0 of 1"]
const two_journeys = `{"journeys":2,"recalls":{"place":{"done":1,"asked":4},"creature":{"done":2,"asked":4},"time":{"done":3,"asked":4}}}`

test "a finished journey is added once, to what another tab has saved meanwhile" {
  tab = set_out()
  tab.store(:local, "record", two_journeys, is_heard: false)
  walk_using(tab, [("Net", 24s), ("Apple", 42s)])
  expect totals(tab) == ["Over 3 journeys", "2 of 5", "3 of 5", "3 of 5"]
  tab.reload()
  expect totals(tab) == ["Over 3 journeys", "2 of 5", "3 of 5", "3 of 5"]
  expect tab.is_visible("You remember best by creature and by time.")
  expect tab.attribute(css(".record li:first-child rect"), "width") == "40%"
}

test "a journey that's given up isn't recorded" {
  tab = set_out()
  walk_until(tab, 6s)
  tab.press("escape")
  tab.click("Give up and go home")
  expect tab.count(css(".record")) == 0
  kept = json.decode<Record>(tab.stored(:local, "record") else "")
  expect kept.journeys == 0 and kept.recalls == Recalls {} and kept.counted.is_empty()
}

test "the record is forgotten only if the player is sure" {
  tab = open_tab("/")
  tab.store(:local, "record", two_journeys)
  tab.click("Forget my journeys")
  tab.click("Cancel")
  expect totals(tab) == ["Over 2 journeys", "1 of 4", "2 of 4", "3 of 4"]
  tab.click("Forget my journeys")
  tab.click("Forget")
  tab.reload()
  expect tab.count(css(".record")) == 0
}

test "a record that makes no sense is ignored" {
  tab = open_tab("/")
  tab.store(:local, "record", each("oops", two_journeys.replace(`"done":3`, `"done":9`)))
  tab.reload()
  expect tab.count(css(".record")) == 0 and tab.count(css(".roads button")) == 3
}

test "a record that's too large to add to doesn't keep the hero from the castle" {
  tab = set_out()
  tab.store(:local, "record", `{"journeys":9223372036854775807}`)
  walk_using(tab, [])
  expect tab.is_visible("It all slipped your mind")
}

test "a record of fewer than no journeys doesn't hide the next one" {
  tab = set_out()
  tab.store(:local, "record", `{"journeys":-5}`)
  walk_using(tab, [])
  tab.reload()
  expect tab.is_visible("Over 1 journey")
}

test "whatever count was saved, a journey ends and the totals then show" {
  set_time_limit(120s)
  count = each(Int.min_value(), -1, 0, Int.max_value() / 2, Int.max_value())
  text = match each("journeys", "place", "creature", "time") {
    "journeys" => `{"journeys":N}`
    way => `{"recalls":{"WAY":{"done":N,"asked":N}}}`.replace("WAY", way)
  }

  tab = set_out()
  tab.store(:local, "record", text.replace("N", "{count}"))
  walk_using(tab, [])
  tab.click("Back to the village")
  expect totals(tab).size == 4
}

test "totals that were saved before there was renown open with no best, and are added to" {
  tab = open_link()
  tab.store(:local, "record", two_journeys)
  tab.reload()
  expect totals(tab) == ["Over 2 journeys", "1 of 4", "2 of 4", "3 of 4"]
  expect not tab.screen().contains("Best:")
  tab.click(css(".shared"))
  walk_using(tab, good_walk)
  tab.click("Back to the village")
  expect totals(tab) == ["Over 3 journeys", "2 of 5", "3 of 5", "4 of 5"]
  expect tab.is_visible("Best: 325, Squire")
}

test "of two tabs on one road, the one that set out first counts, though it ends last" {
  set_time_limit(120s)
  first = set_out()
  first.click("Pause")
  second = set_out()
  walk_using(second, good_walk)
  first.click("Walk on")
  walk_using(first, [])
  expect standing(first) == ["A new best!"] and standing(second) == [practice]
  expect totals(open_tab("/")) == one_idle_journey
}

test "a road counts once, though it's forgotten in one tab while it's walked in another" {
  set_time_limit(120s)
  first = set_out()
  first.click("Pause")
  forget_journeys(open_tab("/"))
  early = if each(true, false) { some(set_out()) } else { none }
  if early is some(tab) { tab.click("Pause") }
  first.click("Walk on")
  walk_using(first, [])
  second = early else set_out()
  if early is not none { second.click("Walk on") }
  walk_using(second, good_walk)
  expect standing(first) == ["A new best!"] and standing(second) == [practice]
  expect totals(open_tab("/")) == one_idle_journey
}

test "a tab that hasn't heard of another's walk still knows its road" {
  tab = open_link()
  tab.store(:local, "record", `{"known":[{"length":"stroll","number":9}]}`, is_heard: false)
  tab.click(css(".shared"))
  walk_using(tab, [])
  expect standing(tab) == [practice]
}

test "a best that another tab has saved isn't lowered, though this one hasn't heard of it" {
  tab = set_out()
  tab.store(:local, "record", `{"bests":[["stroll",325],["trek",-40]]}`, is_heard: false)
  walk_using(tab, [])
  expect standing(tab) == ["Your best is 325."]
  tab.reload()
  expect best_marks(tab) == ["Best: 325, Squire", "Best: -40, Page", ""]
}

test "with no room to save, the road is clear, the end says so, and a second walk is practice" {
  set_time_limit(120s)
  tab = open_link()
  tab.set_storage_full(true)
  tab.click(css(".shared"))
  expect not tab.screen().contains("saved")
  walk_using(tab, [])
  expect standing(tab) == ["A new best!"]
    and tab.is_visible("Your journeys couldn’t be saved on this device.")
  tab.click("Back to the village")
  tab.click(css(".shared"))
  walk_using(tab, [])
  expect standing(tab) == [practice]
}

test "with no room to save, the first screen says so once a save has failed" {
  tab = open_link()
  tab.set_storage_full(true)
  tab.reload()
  expect not tab.screen().contains("saved") and link_mark(tab) == []
  tab.click(css(".shared"))
  give_up(tab)
  expect tab.is_visible("Your journeys couldn’t be saved on this device.")
  expect link_mark(tab) == ["Practice"]
}
