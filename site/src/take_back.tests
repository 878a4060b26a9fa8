// Taking back an item that was chosen by a slip, on Market Lane no. 9.
import test_tabs { BrowserTab, css, wait }
import ./helpers/player { hear_out, set_out, use_at, walk_to_the_end, walk_until }
import ./helpers/readings {
  bill_rows, card, final_renown, has_offer, is_on_road, is_satchel_open, road_renown, roadside,
  watch_time,
}

with test_tabs

const apple_errand = "Feed the apple to the speckled goose"
const apple_thanks = "“Core and all, I hope.”"

fn expect_no_offer(tab: BrowserTab) {
  before = tab.screen()
  expect not has_offer(tab)
  tab.press("backspace")
  expect tab.screen() == before
}

test "a slip that's taken back costs five, and every errand can still be done" {
  tab = set_out()
  use_at(tab, "Apple", 24s)
  walk_until(tab, 24.5s)
  expect road_renown(tab) == "-7"
  expect tab.texts(css(".narration")) == ["You feed the apple to the black goat."]
  tab.press_in("Take it back", "enter")
  expect road_renown(tab) == "-12" and tab.count(css(".narration:empty")) == 1
  expect not has_offer(tab) and tab.is_enabled("Apple")
  wait(1s)
  tab.click("Net")
  use_at(tab, "Apple", 42s)
  use_at(tab, "Horn", 66s)
  walk_to_the_end(tab)
  expect tab.texts(css("h1")) == ["You remembered every errand"]
  expect final_renown(tab) == "320 renown · Squire"
  expect bill_rows(tab) == [
    "25 signs that ran out -25",
    "1 satchel closed with nothing spent -5",
    "3 errands done +300",
    "1 errand rightly dropped +50",
  ]
  expect card(tab, 3) == ["Done", apple_errand, "You did it at 0:42, right on cue.", apple_thanks]
  expect tab.texts(css(".figures"))
    == ["You sorted 0 of 25 signs, with a best streak of 0, and took 0 looks at your watch."]
}

test "a canceled errand that's taken back by Backspace is rightly dropped" {
  tab = set_out()
  use_at(tab, "Coin", 33s)
  walk_until(tab, 34s)
  tab.press("backspace")
  tab.click("Nothing, walk on")
  walk_to_the_end(tab)
  expect card(tab, 2) == [
    "Rightly dropped",
    "Leave the coin at the red-roofed cottage",
    "It was canceled at 0:27. You left it alone.",
  ]
  expect tab.count(css(".dead li")) == 0 and tab.has_text(css(".dead"), "None.")
  expect final_renown(tab) == "15 renown · Page"
  expect bill_rows(tab) == [
    "25 signs that ran out -25",
    "2 satchels closed with nothing spent -10",
    "1 errand rightly dropped +50",
  ]
}

test "a right use that's taken back is missed, unless the item is chosen again" {
  (choice, outcome, story, renown) = each(
    ("Nothing, walk on", "Missed", "You walked past its chance, from 0:42 to 0:44.", 15),
    ("Apple", "Done", "You did it at 0:43, right on cue.", 120),
  )
  tab = set_out()
  use_at(tab, "Apple", 42s)
  walk_until(tab, 43s)
  tab.click("Take it back")
  wait(1s)
  tab.click(choice)
  walk_to_the_end(tab)
  expect card(tab, 3)[..3] == [outcome, apple_errand, story]
  expect final_renown(tab) == "{renown} renown · Page"
}

test "the satchel opens again where the hero now stands" {
  tab = set_out()
  use_at(tab, "Apple", 44s)
  walk_until(tab, 45s)
  tab.press("backspace")
  expect tab.texts(css(".here")) == ["You stop by {roadside(tab)}."] and watch_time(tab) == 45s
  tab.click("Apple")
  walk_to_the_end(tab)
  expect card(tab, 3)[0] == "Mistimed" and card(tab, 3)[2].starts_with("You did it at 0:45")
}

test "the offer ends with the line, after two and a half seconds" {
  tab = set_out()
  use_at(tab, "Apple", 42s)
  walk_until(tab, 44.25s)
  expect has_offer(tab)
  wait(250ms)
  expect_no_offer(tab)
  walk_to_the_end(tab)
  expect final_renown(tab) == "125 renown · Page"
}

test "a pause hides the offer, and its time stands still" {
  tab = set_out()
  use_at(tab, "Apple", 42s)
  walk_until(tab, 43s)
  tab.click("Pause")
  wait(10s)
  expect_no_offer(tab)
  tab.click("Walk on")
  expect has_offer(tab)
  walk_until(tab, 44.25s)
  expect has_offer(tab)
  wait(250ms)
  expect_no_offer(tab)
}

test "another item's villager hides the offer, and its time stands still" {
  tab = set_out()
  use_at(tab, "Net", 26s)
  wait(10s)
  expect tab.is_visible("Reeve Tallow")
  expect_no_offer(tab)
  _ = hear_out(tab)
  expect has_offer(tab)
  walk_until(tab, 28.25s)
  expect has_offer(tab)
  wait(250ms)
  expect_no_offer(tab)
}

test "once its villager has said that what's done is done, the item stays spent" {
  (label, time, entry, ending) = each(
    ("Coin", 26s, 2, "Reeve Tallow came at 0:27, too late to cancel it."),
    ("Horn", 50s, 4, "Watchman Odo came at 0:51, too late to change it."),
  )
  tab = set_out()
  use_at(tab, label, time)
  expect has_offer(tab)
  wait(2s)
  expect hear_out(tab).ends_with("What’s done is done.")
  expect_no_offer(tab)
  walk_to_the_end(tab)
  expect card(tab, entry)[0] == "Mistimed" and card(tab, entry)[2].ends_with(ending)
}

test "a villager gives their news if the item was taken back before they came" {
  tab = set_out()
  use_at(tab, "Horn", 50s)
  walk_until(tab, 50.75s)
  tab.press("backspace")
  tab.click("Nothing, walk on")
  wait(1s)
  expect hear_out(tab) == "Instead, blow the horn in 15 seconds, at 1:06."
}

test "there's no offer before an item is spent, for one that's put back, or after the satchel" {
  tab = set_out()
  expect_no_offer(tab)
  use_at(tab, "Kite", 6s)
  expect tab.is_visible("Nobody has asked about the kite, so you put it back.")
  expect road_renown(tab) == "-6"
  expect_no_offer(tab)
  use_at(tab, "Net", 15s)
  walk_until(tab, 16s)
  expect has_offer(tab)
  tab.click("Satchel")
  expect_no_offer(tab)
  tab.click("Nothing, walk on")
  expect_no_offer(tab)
  tab.click("Satchel")
  expect tab.is_disabled("Net")
}

test "the offer ends at the castle, and the next road begins without one" {
  tab = set_out()
  use_at(tab, "Net", 89s)
  expect has_offer(tab)
  walk_to_the_end(tab)
  expect_no_offer(tab)
  expect card(tab, 1)[0] == "Mistimed" and final_renown(tab) == "25 renown · Page"
  tab.click("Walk a new road")
  expect is_on_road(tab)
  expect_no_offer(tab)
}

test "the log is written and drawn as if the uses that were taken back had never been" {
  set_time_limit(120s)
  logs = [true, false].map(has_slips => {
    tab = set_out()
    for (label, time) in [("Coin", 20s), ("Net", 26s), ("Coin", 33s), ("Horn", 78s)] {
      if not has_slips { break }
      use_at(tab, label, time)
      walk_until(tab, time + 2s)
      tab.press("backspace")
      tab.click("Nothing, walk on")
    }

    walk_to_the_end(tab)
    expect tab.count(css(".logbook .used")) == 0
    log = tab.texts(css("h1, .this-journey, .dead, .logbook"))
    tab.close()
    log
  })

  expect logs[0] == logs[1]
}

test "in a real browser, a tap leaves the satchel open, and the keys still work afterward" {
  set_time_limit(120s)
  tab = set_out()
  tab.resize(320, 568)
  use_at(tab, "Net", 3s)
  tab.point_at("Take it back", 20.0, 20.0)
  tab.pointer_down()
  tab.pointer_up()
  expect tab.is_focused("Nothing, walk on") and road_renown(tab) == "-6"
  tab.press("n")
  tab.press("backspace")
  expect tab.is_enabled("Net") and road_renown(tab) == "-11"

  // The next offer doesn't inherit the focus, so Space opens the satchel.
  tab.press("n")
  tab.press_in("Take it back", "space")
  for key in ["n", "space"] { tab.press(key) }
  expect tab.is_disabled("Net") and road_renown(tab) == "-16"
}

test "Space takes the item back if the button has the focus, and otherwise opens the satchel" {
  set_time_limit(120s)
  has_focus = each(true, false)
  tab = set_out()
  walk_until(tab, 24s)
  for key in ["space", "a"] { tab.press(key) }
  if has_focus {
    for _ in 0..3 { tab.press("tab") }
  }

  expect tab.is_focused("Take it back") == has_focus and road_renown(tab) == "-7"
  tab.press("space")
  expect road_renown(tab) == if has_focus { "-12" } else { "-7" }
  expect is_satchel_open(tab) and tab.is_enabled("Apple") == has_focus
}
