import test_tabs { css, wait }
import ./helpers/player { set_out, walk_to_the_end, walk_using }
import ./helpers/readings { answer_to_sign, is_on_road, outcome_counts, shares }

with test_tabs

test "a hero who only walks misses every live errand, and drops the canceled ones" {
  tab = set_out("trek-3")
  walk_to_the_end(tab)
  expect tab.texts(css("h1")) == ["It all slipped your mind"]
  expect tab.texts(css(".outcomes dt"))
    == ["Done", "Missed", "Mistimed", "Rightly dropped", "Wrongly done"]
  expect outcome_counts(tab) == ["0", "6", "0", "2", "0"]
  expect shares(tab) == ["0 of 2", "0 of 2", "0 of 2"]
  expect tab.has_text(css(".dead"), "None.") and tab.count(css(".best")) == 0
}

test "a muddled hero sees their best way, and the dead errands that they did" {
  tab = set_out()
  walk_using(tab, [("Net", 21s), ("Coin", 33s), ("Apple", 42s), ("Horn", 78s)])
  expect tab.texts(css("h1")) == ["You remember best by creature"]
  expect outcome_counts(tab) == ["1", "0", "1", "0", "2"]
  expect shares(tab) == ["0 of 1", "1 of 1", "0 of 1"]
  expect tab.texts(css(".this-journey .best .way")) == ["By creature"]
  expect tab.attribute(css(".this-journey .best rect"), "width") == "100%"
  expect tab.texts(css(".dead strong"))
    == ["Leave the coin at the red-roofed cottage", "Blow the horn in 45 seconds, at 1:21"]
  expect tab.texts(css(".dead li p"))[0] == "Reeve Tallow: “That was my lucky one, too.”"
}

test "a hero who follows a changed request isn't told that they never acted on one" {
  tab = set_out()
  walk_using(tab, [("Horn", 63s)])
  expect tab.texts(css(".account"))[3]
    == "It was changed at 0:51. You did it at 1:03, right on cue."
  expect tab.texts(css(".dead > p")) == ["None. You never did what you’d been told to forget."]
}

test "the dead errands are just what the hero did after being told to forget it" {
  set_time_limit(120s)

  // Before the news, just after it, and at each chance, live or dead.
  (coin_at, horn_at) = each((24s, 48s), (24s, 51s), (24s, 81s), (27s, 66s), (33s, 84s))
  tab = set_out()
  walk_using(tab, [("Coin", coin_at), ("Horn", horn_at)])
  var expected = List<Text>()
  if coin_at >= 27s { expected.push("Leave the coin at the red-roofed cottage") }
  if 78s <= horn_at < 84s { expected.push("Blow the horn in 45 seconds, at 1:21") }
  if expected.is_empty() {
    expected.push("None. You never did what you’d been told to forget.")
  }

  expect tab.texts(css(".dead strong, .dead > p")) == expected
}

test "a near miss at a changed errand's old time is mistimed, and isn't a dead errand done" {
  (at, time, outcome, listed) = each(
    (85s, "1:25", "Mistimed", "None. You never did what you’d been told to forget."),
    (81s, "1:21", "Wrongly done", "Blow the horn in 45 seconds, at 1:21"),
  )
  tab = set_out()
  walk_using(tab, [("Horn", at)])
  expect tab.texts(css(".account"))[3].contains("You did it at {time},")
  expect tab.texts(css(".outcome"))[3] == outcome
  expect tab.texts(css(".dead strong, .dead > p")) == [listed]
}

test "the end counts signs, looks at the watch and strays" {
  tab = set_out()
  tab.press(answer_to_sign(tab))
  wait(750ms)
  tab.press(answer_to_sign(tab))
  for key in ["up", "up"] { tab.press(key) }
  walk_using(tab, [("Kite", 6s)])

  // The other 25 signs went by unanswered, one in every three and a half seconds.
  expect tab.texts(css(".figures")) == [
    "You sorted 2 of 27 signs, with a best streak of 2, and took 1 look at your watch. "
      + "You made 1 grab for something that nobody had asked about.",
  ]
}

test "keys that are still being pressed don't leave the report, but its buttons do" {
  tab = set_out()
  tab.press("up")
  walk_to_the_end(tab)
  for key in ["left", "space", "enter", "escape"] { tab.press(key) }
  expect outcome_counts(tab) == ["0", "3", "0", "1", "0"]
  tab.click("Walk a new road")
  expect is_on_road(tab)
  walk_to_the_end(tab)
  expect tab.has_text(css("hgroup"), "Market Lane")
    and not tab.texts(css("hgroup p"))[0].ends_with("no. 9")
  expect tab.has_text(css(".figures"), "took 0 looks")
  tab.click("Back to the village")
  expect tab.is_visible("While You’re Out, Hero")
}
