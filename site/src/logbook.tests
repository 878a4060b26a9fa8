import test_tabs { BrowserTab, css }
import ./player { set_out, walk_using }

with test_tabs

// Reads a position on an entry's timeline, as a share of the road's 90 seconds.
fn drawn(tab: BrowserTab, entry: Int, part: Str, attribute: Str = "x") -> Text? {
  tab.attribute(css(".logbook li:nth-child({entry}) {part}"), attribute)
}

test "the log tells what became of each errand, and draws when" {
  tab = set_out()
  walk_using(tab, [(9, "Net"), (14, "Apple"), (26, "Horn")])
  expect tab.texts(css(".logbook .outcome"))
    == ["Mistimed", "Rightly dropped", "Done", "Wrongly done"]
  expect tab.texts(css(".logbook del"))
    == ["Leave the coin at the red-roofed cottage", "Blow the horn in 45 seconds, at 1:21"]
  expect tab.texts(css(".logbook .request")) == [
    "Take the net and grab the black goat at the next barn",
    "Feed the apple to the speckled goose",
    "Blow the horn in 15 seconds, at 1:06",
  ]
  accounts = tab.texts(css(".account"))
  expect accounts[0].starts_with("You did it at 0:27, ")
  expect accounts[0].ends_with("Its chance was from 0:24 to 0:26.")
  expect accounts[1..] == [
    "It was canceled at 0:27. You left it alone.",
    "You did it at 0:42, right on cue.",
    "It was changed at 0:51. You did it at 1:18, by the old request.",
  ]

  expect tab.texts(css(".logbook .remark"))
    == ["“Core and all, I hope.”", "“That’s the very thing I told you to forget!”"]
  expect drawn(tab, 1, ".snapshot", "aria-label") == "a black goat at a red-roofed barn"

  // The black goat is first seen at the wrong landmark from 0:06 to 0:09.
  expect drawn(tab, 1, "svg:has(> .decoy)") == "8.3%"
  expect drawn(tab, 1, ".carried", "x1") == "3.3%" and drawn(tab, 1, ".carried", "x2") == "26.7%"
  expect drawn(tab, 1, ".chance") == "26.7%" and drawn(tab, 1, ".used") == "30.0%"
  expect drawn(tab, 2, ".dead-chance") == "36.7%" and drawn(tab, 2, "svg:has(> .twist)") == "30.0%"
  expect tab.count(css(".logbook li:nth-child(2) :is(.chance, .used)")) == 0
  expect drawn(tab, 4, ".chance") == "70.0%" and drawn(tab, 4, ".chance", "width") == "6.7%"
  expect drawn(tab, 4, ".dead-chance") == "86.7%"
}
