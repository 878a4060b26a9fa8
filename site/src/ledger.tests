import test_tabs { BrowserTab, css, open_tab }
import ./helpers/player { forget, give_up, good_walk, open_link, set_out, walk_using }
import ./helpers/readings { final_renown, link_mark, practice, standing, totals }
import ./helpers/samples { knowing_all_but }

with test_tabs

// What each length's button adds to its name and summary.
fn bests(tab: BrowserTab) -> List<Text> {
  Length.all.map(length => {
    tab.texts(css(".roads button:nth-last-child({3 - Int(length)}) .mark")).join(" ")
  })
}

const one_idle_journey: List<Text> = ["Over 1 journey", "0 of 1", "0 of 1", "0 of 1"]

test "a second walk of a road is practice, which gets renown but isn't counted" {
  set_time_limit(120s)
  walk_using(set_out(), [])
  tab = set_out()
  walk_using(tab, good_walk)
  expect final_renown(tab) == "325 renown · Squire" and standing(tab) == [practice]
  tab.click("Back to the village")
  expect totals(tab) == one_idle_journey and bests(tab) == ["Best: 25, Page", "", ""]
}

test "a road is known from the first step, even if the hero gives up or reloads" {
  tab = set_out()
  if each(true, false) { give_up(tab) } else { tab.reload() }
  tab.click(css(".shared"))
  walk_using(tab, good_walk)
  expect standing(tab) == [practice]
  tab.click("Back to the village")
  expect totals(tab) == [] and bests(tab) == ["", "", ""]
}

test "a road that was only given up can be forgotten" {
  tab = set_out()
  give_up(tab)
  forget(tab)
  expect not tab.is_visible("Forget my journeys")
  tab.click(css(".shared"))
  walk_using(tab, [])
  expect standing(tab) == ["A new best!"]
}

test "of two tabs on one road, the one that set out first counts, though it ends last" {
  set_time_limit(120s)
  first = set_out()
  first.click("Pause")
  second = set_out()
  walk_using(second, good_walk)
  first.click("Walk on")
  walk_using(first, [])
  expect standing(first) == ["A new best!"] and standing(second) == [practice]
  expect totals(open_tab("/")) == one_idle_journey
}

test "a road counts once, though it's forgotten in one tab while it's walked in another" {
  set_time_limit(120s)
  first = set_out()
  first.click("Pause")
  forget(open_tab("/"))
  early = if each(true, false) { some(set_out()) } else { none }
  if early is some(tab) { tab.click("Pause") }
  first.click("Walk on")
  walk_using(first, [])
  second = early else set_out()
  if early is not none { second.click("Walk on") }
  walk_using(second, good_walk)
  expect standing(first) == ["A new best!"] and standing(second) == [practice]
  expect totals(open_tab("/")) == one_idle_journey
}

test "a tab that hasn't heard of another's walk still knows its road" {
  tab = open_link()
  tab.store(:local, "record", `{"known":[{"length":"stroll","number":9}]}`, is_heard: false)
  tab.click(css(".shared"))
  walk_using(tab, [])
  expect standing(tab) == [practice]
}

test "with no room to save, the road is clear, the end says so, and a second walk is practice" {
  set_time_limit(120s)
  tab = open_link()
  tab.set_storage_full(true)
  tab.click(css(".shared"))
  expect not tab.screen().contains("saved")
  walk_using(tab, [])
  expect standing(tab) == ["A new best!"]
    and tab.is_visible("Your journeys couldn’t be saved on this device.")
  tab.click("Back to the village")
  tab.click(css(".shared"))
  walk_using(tab, [])
  expect standing(tab) == [practice]
}

fn walk_market_lane(tab: BrowserTab) -> Text {
  tab.click(css(".roads button:not(.shared)", showing: "Walk Market Lane"))
  walk_using(tab, [])
  tab.texts(css("hgroup p"))[0]
}

// A new page takes no. 1 for the road that was last walked.
test "the page picks the one road that isn't known, and then goes on to practice" {
  set_time_limit(120s)
  (number, is_heard) = each((500, true), (1, false))
  tab = open_link()
  tab.store(:local, "record", json.encode(knowing_all_but([number])), is_heard: is_heard)
  expect walk_market_lane(tab) == "Journey’s end · Market Lane no. {number}"
  expect standing(tab) == ["A new best!"]
  tab.click("Back to the village")
  expect walk_market_lane(tab) != "Journey’s end · Market Lane no. {number}"
  expect standing(tab) == [practice]
}

test "any road that isn't known may be picked, apart from the last one" {
  expect knowing_all_but([3, 7, 999]).roads_to_pick(:stroll, 7).map(route => route.number)
    == [3, 999]
  expect Record().roads_to_pick(:quest, 7).size == 998
}

test "a first walk sets the best of its own length" {
  tab = set_out()
  walk_using(tab, [])
  expect standing(tab) == ["A new best!"]
  tab.click("Back to the village")
  expect bests(tab) == ["Best: 25, Page", "", ""]
}

test "a lower walk leaves the best, which outlasts a reload and goes when it's forgotten" {
  set_time_limit(120s)
  walk_using(set_out(), good_walk)
  tab = set_out("stroll-11")
  walk_using(tab, [])
  expect final_renown(tab) == "25 renown · Page" and standing(tab) == ["Your best is 325."]
  tab.reload()
  expect bests(tab) == ["Best: 325, Squire", "", ""]
  forget(tab)
  expect bests(tab) == ["", "", ""]
  again = set_out()
  walk_using(again, [])
  expect standing(again) == ["A new best!"]
}

test "an equal walk is no new best, and the last screen names no best that's forgotten" {
  set_time_limit(120s)
  walk_using(set_out(), [])
  tab = set_out("stroll-11")
  walk_using(tab, [])
  expect standing(tab) == ["Your best is 25."]
  forget(tab)
  expect standing(tab) == []
}

test "a best that another tab has saved isn't lowered, though this one hasn't heard of it" {
  tab = set_out()
  tab.store(:local, "record", `{"bests":[["stroll",325],["trek",-40]]}`, is_heard: false)
  walk_using(tab, [])
  expect standing(tab) == ["Your best is 325."]
  tab.reload()
  expect bests(tab) == ["Best: 325, Squire", "Best: -40, Page", ""]
}

type Step = set_out(tab: Bool, is_trek: Bool, is_odd: Bool) | arrive(tab: Bool, renown: i8) | forget

test "however two tabs take turns, the record holds just one first walk of each road" (
  steps: List<Step>,
) {
  var record = Record(), walking = Map<Bool, (Route, Bool)>(), counted = List<Walk>()
  for step in steps {
    match step {
      :forget => (record, counted) = (Record(), [])
      :set_out(tab, is_trek, is_odd) => {
        route = Route {
          length: if is_trek { :trek } else { :stroll },
          number: if is_odd { 1 } else { 2 },
        }

        walking[tab] = (route, record.begin_walk(route))
      }
      :arrive(tab, renown) => {
        (route, is_first) = walking.swap_remove(tab) else continue
        walk = Walk { route, is_first, recalls: Recalls {}, renown }
        if record.add_walk(walk) != :practice { counted.push(walk) }
      }
    }

    // Every step goes by way of the saved text.
    record = json.decode<Record>(json.encode(record))
    expect record.journeys == counted.size
    expect Set.of(counted.map(walk => walk.route)).size == counted.size
    for length in Length.all {
      of_length = counted.filter(walk => walk.route.length == length)
      expect record.bests.get(length) == of_length.map(walk => walk.renown).max()
    }
  }
}

test "with no room to save, the first screen says so once a save has failed" {
  tab = open_link()
  tab.set_storage_full(true)
  tab.reload()
  expect not tab.screen().contains("saved") and link_mark(tab) == []
  tab.click(css(".shared"))
  give_up(tab)
  expect tab.is_visible("Your journeys couldn’t be saved on this device.")
  expect link_mark(tab) == ["Practice"]
}
