import test_tabs { BrowserTab, css, wait }
import ./errand { Item }
import ./helpers/player {
  hear_out, look_at_watch, next_stop, set_out, use_at, use_item, walk_to_the_end, walk_to_visitor,
  walk_until,
}
import ./helpers/readings { has_visitor, is_on_road }

with test_tabs

// The name, any stamp, all that's said, and the button.
fn shown(tab: BrowserTab) -> List<Text> { tab.texts(css(".visitor :is(h2, .stamp, p, button)")) }

// Only the item is pictured, and it isn't crossed out.
fn expect_just_the_item(tab: BrowserTab) {
  expect tab.count(css(".rebus svg")) == 1 and tab.count(css(".rebus .item:not(.crossed) svg")) == 1
}

test "a villager who finds the item spent says that they came too late, and nothing more" {
  (code, used_at, item, time, name, purpose) = each(
    ("stroll-9", 48s, Item.horn, "0:51", "Watchman Odo", "change"),
    ("stroll-9", 15s, Item.coin, "0:27", "Reeve Tallow", "cancel"),
    ("stroll-11", 39s, Item.flowers, "0:57", "Sister Sorrel", "change"),
  )
  tab = set_out(code)
  use_at(tab, item.label, used_at)
  walk_to_visitor(tab, name)
  expect shown(tab) == [
    name,
    "Too late",
    "Oh, hero! I came to {purpose} that errand, but you’ve already used the {item.name}. "
      + "What’s done is done.",
    "Walk on",
  ]
  expect_just_the_item(tab)
  _ = hear_out(tab)
  expect look_at_watch(tab) == time
}

test "an item that was put back isn't spent, so its errand can still be changed and done" {
  tab = set_out()
  use_at(tab, "Horn", 30s)
  walk_until(tab, 48s)
  walk_to_visitor(tab, "Watchman Odo")
  expect shown(tab) == [
    "Watchman Odo",
    "Changed",
    "Wait, hero! I had it all wrong. Forget what I told you before.",
    "Instead, blow the horn in 15 seconds, at 1:06.",
    "I’ll remember",
  ]
  expect tab.count(css(".rebus svg")) == 2
  _ = hear_out(tab)
  wait(15.5s)
  expect look_at_watch(tab) == "1:06"
  use_item(tab, "Horn")
  walk_to_the_end(tab)
  expect tab.texts(css(".outcome"))[3] == "Done"
}

test "spending another item doesn't make a villager too late" {
  tab = set_out()
  use_at(tab, "Net", 24s)
  walk_to_visitor(tab, "Reeve Tallow")
  expect shown(tab) == [
    "Reeve Tallow",
    "Canceled",
    "Wait, hero! I’ve done the sums again, and they owe me.",
    "Never mind about the coin. Leave that errand undone.",
    "I’ll forget it",
  ]
  expect tab.count(css(".rebus svg")) == 1 and tab.count(css(".rebus .crossed svg")) == 1
}

test "only the first of six villagers says that nobody will remind you" {
  hint = "Nobody will remind you. When the moment comes, open your satchel."
  tab = set_out()
  var has_hint = List<Bool>()
  while is_on_road(tab) {
    if has_visitor(tab) {
      has_hint.push(shown(tab).has(hint))
      _ = hear_out(tab)
    }

    wait(3s)
  }

  expect has_hint == [true, false, false, false, false, false]
}

test "a key that was meant for the road doesn't send a villager away" {
  tab = set_out()
  wait(3300ms)
  for key in ["space", "enter", "escape"] { tab.press(key) }
  expect has_visitor(tab)
  wait(1s)
  tab.press("space")
  expect not has_visitor(tab)
}

test "the road waits for a slow reader, and then keeps no note of the request" {
  tab = set_out()
  wait(1m)
  expect tab.screen().contains("Widow Marl") and tab.screen().contains("grab")
  _ = hear_out(tab)
  expect not tab.screen().contains("Widow Marl") and not tab.screen().contains("grab")
  expect next_stop(tab) is none
}

test "a villager's pictures show the coat and the roof that they speak of" {
  set_time_limit(120s)

  // On no. 5, the changed errands get a different coat and a different roof.
  tab = set_out(each("quest-5", "quest-999"))
  details = [
    (".coat-speckled", "speckled"), (".coat-black", "black"), (".coat-white", "white"),
    (".roof-red", "red-roofed"), (".roof-striped", "stripe-roofed"),
    (".roof-straw", "straw-roofed"),
  ]
  while is_on_road(tab) {
    if has_visitor(tab) {
      drawn = details.map(((class, _)) => tab.count(css(".rebus {class}")) == 1)
      request = hear_out(tab)
      expect drawn == details.map(((_, word)) => request.contains(word))
    }

    wait(3s)
  }
}

// A browser closes a dialog by itself if Escape is pressed often enough.
test "hammering Escape in a real browser leaves the villager on show" {
  set_time_limit(120s)
  tab = set_out()
  wait(3300ms)
  for _ in 0..4 { tab.press("escape") }
  expect tab.bounding_box(css(".visitor")).height > 0.0
  _ = hear_out(tab)
  tab.press("escape")
  expect not has_visitor(tab) and tab.is_visible("A short rest")
}
