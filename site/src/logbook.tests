import test_tabs { BrowserTab, css }
import ./errand { Wish }
import ./helpers/player { set_out, walk_using }
import ./helpers/readings { card, shares }
import ./helpers/samples { one_stop, speckled_hen, walk_to }
import ./planner
import ./route { Route }
import ./scene { stop_ms }

with test_tabs

// Reads a position on an entry's timeline, as a share of the road's 90 seconds.
fn drawn(tab: BrowserTab, entry: Int, part: Str, attribute: Str = "x") -> Text? {
  tab.attribute(css(".logbook li:nth-child({entry}) {part}"), attribute)
}

test "the log tells what became of each errand, and draws when" {
  tab = set_out()
  walk_using(tab, [("Net", 27s), ("Apple", 42s), ("Horn", 78s)])
  expect tab.texts(css(".logbook .outcome"))
    == ["Mistimed", "Rightly dropped", "Done", "Wrongly done"]
  expect tab.texts(css(".logbook del"))
    == ["Leave the coin at the red-roofed cottage", "Blow the horn in 45 seconds, at 1:21"]
  expect tab.texts(css(".logbook .request")) == [
    "Take the net and grab the black goat at the next barn",
    "Feed the apple to the speckled goose",
    "Blow the horn in 15 seconds, at 1:06",
  ]
  accounts = tab.texts(css(".account"))
  expect accounts[0].starts_with("You did it at 0:27, ")
  expect accounts[0].ends_with("Its chance was from 0:24 to 0:26.")
  expect accounts[1..] == [
    "It was canceled at 0:27. You left it alone.",
    "You did it at 0:42, right on cue.",
    "It was changed at 0:51. You did it at 1:18, by the old request.",
  ]

  expect tab.texts(css(".logbook .remark"))
    == ["“Core and all, I hope.”", "“That’s the very thing I told you to forget!”"]
  expect drawn(tab, 1, ".snapshot", "aria-label") == "a black goat at a red-roofed barn"

  // The black goat is first seen at the wrong landmark from 0:06 to 0:09.
  expect drawn(tab, 1, "svg:has(> .decoy)") == "8.3%"
  expect drawn(tab, 1, ".carried", "x1") == "3.3%" and drawn(tab, 1, ".carried", "x2") == "26.7%"
  expect drawn(tab, 1, ".chance") == "26.7%" and drawn(tab, 1, ".used") == "30.0%"
  expect drawn(tab, 2, ".dead-chance") == "36.7%" and drawn(tab, 2, "svg:has(> .twist)") == "30.0%"
  expect tab.count(css(".logbook li:nth-child(2) :is(.chance, .used)")) == 0
  expect drawn(tab, 4, ".chance") == "70.0%" and drawn(tab, 4, ".chance", "width") == "6.7%"
  expect drawn(tab, 4, ".dead-chance") == "86.7%"
}

test "each card's scene is captioned as what was wanted, and a timed errand has no scene" {
  tab = set_out()
  if each(true, false) { walk_using(tab, []) } else { walk_using(tab, [("Net", 21s)]) }
  captions = [1, 2, 3, 4].map(
    entry => tab.texts(css(".logbook li:nth-child({entry}) .snapshot + figcaption")).join("")
  )
  expect captions == ["What was wanted", "What was wanted", "What was wanted", ""]
}

test "a time that was never heard isn't logged" {
  tab = set_out()
  walk_using(tab, [("Horn", 48s)])
  expect card(tab, 4) == [
    "Mistimed",
    "Blow the horn in 45 seconds, at 1:21",
    "You did it at 0:48, too early. Watchman Odo came at 0:51, too late to change it.",
  ]
  expect tab.count(css(".logbook li:nth-child(4) del")) == 1
  expect not tab.screen().contains("1:06") and not tab.screen().contains("1:03")
  expect shares(tab)[2] == "0 of 1"
}

test "a cancellation that came too late is logged as that, and leaves no dead errand" {
  tab = set_out()
  walk_using(tab, [("Coin", 15s)])
  expect card(tab, 2) == [
    "Mistimed",
    "Leave the coin at the red-roofed cottage",
    "You did it at 0:15, fooled by a black pig at a stripe-roofed cottage. "
      + "Reeve Tallow came at 0:27, too late to cancel it.",
  ]
  expect tab.count(css(".dead li")) == 0 and tab.has_text(css(".dead"), "None.")
}

test "a place that was never heard isn't named, pictured or drawn on the timeline" {
  tab = set_out("stroll-11")
  walk_using(tab, [("Flowers", 39s)])
  expect card(tab, 4) == [
    "Mistimed",
    "Plant the flowers at the red-roofed shrine",
    "You did it at 0:39, fooled by a black hen at a straw-roofed shrine. "
      + "Sister Sorrel came at 0:57, too late to change it.",
  ]
  expect drawn(tab, 4, ".snapshot", "aria-label") == "a speckled hen at a red-roofed shrine"
  expect drawn(tab, 4, ".carried", "x1") == "40.0%" and drawn(tab, 4, ".carried", "x2") == "63.3%"
  expect drawn(tab, 4, ".dead-chance") == "70.0%" and drawn(tab, 4, "svg:has(> .twist)") == "63.3%"
  expect tab.count(css(".logbook li:nth-child(4) .chance")) == 0

  // These are the shrines at 0:36 and 0:39, and not the cottages at 0:57 and 1:09.
  expect tab.count(css(".logbook li:nth-child(4) .decoy")) == 2
  for x in ["41.7%", "45.0%"] {
    expect tab.count(css(".logbook li:nth-child(4) svg[x='{x}'] > .decoy")) == 1
  }
}

test "an item that's used in the same second as the news, but after it, answers to the new wording" {
  tab = set_out()
  walk_using(tab, [("Horn", 51s)])
  expect card(tab, 4) == [
    "Mistimed",
    "Blow the horn in 45 seconds, at 1:21",
    "Blow the horn in 15 seconds, at 1:06",
    "It was changed at 0:51. You did it at 0:51, too early. Its chance was from 1:03 to 1:08.",
  ]
}

// The whole card is drawn twice, and the second time the villager had something else in mind.
test "a new wording shows on the card just when it was heard before the item was spent" (
  route: Route,
) {
  road = planner.plan(route)
  for errand in road.errands() {
    some(:changed(wish)) = errand.twist else continue
    other_wish = Wish { ..wish, cue: :meeting(speckled_hen, :well), chance: one_stop(0) }
    reworded = Errand { ..errand, twist: :changed(other_wish) }
    news_ms = wish.told_at * stop_ms
    for used_ms in [errand.first.told_at * stop_ms, news_ms - 1, news_ms] {
      var journey = Journey(road)
      walk_to(edit journey, used_ms)
      expect journey.use_item(errand.item) == :used
      walk_to(edit journey, journey.total_ms())
      is_same = Entry.html(journey, errand).text() == Entry.html(journey, reworded).text()
      expect is_same == (used_ms < news_ms)
    }
  }
}
