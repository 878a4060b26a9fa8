import test_tabs { BrowserTab, css, open_tab }
import ./player {
  final_renown, forget, give_up, good_walk, practice, set_out, standing, walk_using,
}

with test_tabs

// The heading, and the shares by place, by creature and by time.
fn totals(tab: BrowserTab) -> List<Text> { tab.texts(css(".record :is(h2, strong)")) }

const one_idle_journey: List<Text> = ["Over 1 journey", "0 of 1", "0 of 1", "0 of 1"]

test "a second walk of a road is practice, which gets renown but isn't counted" {
  set_time_limit(120s)
  walk_using(set_out(), [])
  tab = set_out()
  walk_using(tab, good_walk)
  expect final_renown(tab) == "325 renown · Squire" and standing(tab) == [practice]
  tab.click("Back to the village")
  expect totals(tab) == one_idle_journey
}

test "a road is known from the first step, even if the hero gives up or reloads" {
  tab = set_out()
  if each(true, false) { give_up(tab) } else { tab.reload() }
  tab.click(css(".shared"))
  walk_using(tab, good_walk)
  expect standing(tab) == [practice]
  tab.click("Back to the village")
  expect totals(tab) == []
}

test "a road that was only given up can be forgotten" {
  tab = set_out()
  give_up(tab)
  forget(tab)
  expect not tab.is_visible("Forget my journeys")
  tab.click(css(".shared"))
  walk_using(tab, [])
  expect standing(tab) == []
}

test "of two tabs on one road, the one that set out first counts, though it ends last" {
  set_time_limit(120s)
  first = set_out()
  first.click("Pause")
  second = set_out()
  walk_using(second, good_walk)
  first.click("Walk on")
  walk_using(first, [])
  expect standing(first) == [] and standing(second) == [practice]
  expect totals(open_tab("/")) == one_idle_journey
}

test "a road counts once, though it's forgotten in one tab while it's walked in another" {
  set_time_limit(120s)
  first = set_out()
  first.click("Pause")
  forget(open_tab("/"))
  early = if each(true, false) { some(set_out()) } else { none }
  if early is some(tab) { tab.click("Pause") }
  first.click("Walk on")
  walk_using(first, [])
  second = early else set_out()
  if early is not none { second.click("Walk on") }
  walk_using(second, good_walk)
  expect standing(first) == [] and standing(second) == [practice]
  expect totals(open_tab("/")) == one_idle_journey
}

test "a tab that hasn't heard of another's walk still knows its road" {
  tab = player.open_link()
  tab.store(:local, "record", `{"known":[{"length":"stroll","number":9}]}`, is_heard: false)
  tab.click(css(".shared"))
  walk_using(tab, [])
  expect standing(tab) == [practice]
}

test "with no room to save, the road is clear, the end says so, and a second walk is practice" {
  set_time_limit(120s)
  tab = player.open_link()
  tab.set_storage_full(true)
  tab.click(css(".shared"))
  expect not tab.screen().contains("saved")
  walk_using(tab, [])
  expect standing(tab) == [] and tab.is_visible("Your journeys couldn’t be saved on this device.")
  tab.click("Back to the village")
  tab.click(css(".shared"))
  walk_using(tab, [])
  expect standing(tab) == [practice]
}

// A record that knows every road of every length, apart from these on Market Lane.
fn knowing_all_but(numbers: [Int]) -> Record {
  var record = Record()
  for length in Length.all {
    for number in 1..=road_count {
      if length != :stroll or not numbers.has(number) {
        _ = record.begin_walk(Route { length, number })
      }
    }
  }

  record
}

fn walk_market_lane(tab: BrowserTab) -> Text {
  tab.click(css(".roads button:not(.shared)", showing: "Walk Market Lane"))
  walk_using(tab, [])
  tab.texts(css("hgroup p"))[0]
}

// A new page takes no. 1 for the road that was last walked.
test "the page picks the one road that isn't known, and then goes on to practice" {
  set_time_limit(120s)
  (number, is_heard) = each((500, true), (1, false))
  tab = player.open_link()
  tab.store(:local, "record", json.encode(knowing_all_but([number])), is_heard: is_heard)
  expect walk_market_lane(tab) == "Journey’s end · Market Lane no. {number}"
  expect standing(tab) == []
  tab.click("Back to the village")
  expect walk_market_lane(tab) != "Journey’s end · Market Lane no. {number}"
  expect standing(tab) == [practice]
}

test "any road that isn't known may be picked, apart from the last one" {
  expect knowing_all_but([3, 7, 999]).roads_to_pick(:stroll, 7).map(route => route.number)
    == [3, 999]
  expect Record().roads_to_pick(:quest, 7).size == 998
}
