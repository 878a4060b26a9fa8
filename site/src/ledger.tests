import test_tabs { BrowserTab, css, open_tab }
import ./player {
  final_renown, forget, give_up, good_walk, practice, set_out, standing, walk_using,
}

with test_tabs

// The heading, and the shares by place, by creature and by time.
fn totals(tab: BrowserTab) -> List<Text> { tab.texts(css(".record :is(h2, strong)")) }

const one_idle_journey: List<Text> = ["Over 1 journey", "0 of 1", "0 of 1", "0 of 1"]

test "a second walk of a road is practice, which gets renown but isn't counted" {
  set_time_limit(120s)
  walk_using(set_out(), [])
  tab = set_out()
  walk_using(tab, good_walk)
  expect final_renown(tab) == "325 renown · Squire" and standing(tab) == [practice]
  tab.click("Back to the village")
  expect totals(tab) == one_idle_journey
}

test "a road is known from the first step, even if the hero gives up or reloads" {
  tab = set_out()
  if each(true, false) { give_up(tab) } else { tab.reload() }
  tab.click(css(".shared"))
  walk_using(tab, good_walk)
  expect standing(tab) == [practice]
  tab.click("Back to the village")
  expect totals(tab) == []
}

test "a road that was only given up can be forgotten" {
  tab = set_out()
  give_up(tab)
  forget(tab)
  expect not tab.is_visible("Forget my journeys")
  tab.click(css(".shared"))
  walk_using(tab, [])
  expect standing(tab) == []
}

test "of two tabs on one road, the one that set out first counts, though it ends last" {
  set_time_limit(120s)
  first = set_out()
  first.click("Pause")
  second = set_out()
  walk_using(second, good_walk)
  first.click("Walk on")
  walk_using(first, [])
  expect standing(first) == [] and standing(second) == [practice]
  expect totals(open_tab("/")) == one_idle_journey
}

test "a road counts once, though it's forgotten in one tab while it's walked in another" {
  set_time_limit(120s)
  first = set_out()
  first.click("Pause")
  forget(open_tab("/"))
  early = if each(true, false) { some(set_out()) } else { none }
  if early is some(tab) { tab.click("Pause") }
  first.click("Walk on")
  walk_using(first, [])
  second = early else set_out()
  if early is not none { second.click("Walk on") }
  walk_using(second, good_walk)
  expect standing(first) == [] and standing(second) == [practice]
  expect totals(open_tab("/")) == one_idle_journey
}

test "a tab that hasn't heard of another's walk still knows its road" {
  tab = player.open_link()
  tab.store(:local, "record", `{"known":[{"length":"stroll","number":9}]}`, is_heard: false)
  tab.click(css(".shared"))
  walk_using(tab, [])
  expect standing(tab) == [practice]
}

test "with no room to save, the road is clear, the end says so, and a second walk is practice" {
  set_time_limit(120s)
  tab = player.open_link()
  tab.set_storage_full(true)
  tab.click(css(".shared"))
  expect not tab.screen().contains("saved")
  walk_using(tab, [])
  expect standing(tab) == [] and tab.is_visible("Your journeys couldn’t be saved on this device.")
  tab.click("Back to the village")
  tab.click(css(".shared"))
  walk_using(tab, [])
  expect standing(tab) == [practice]
}
