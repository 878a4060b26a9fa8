import test_tabs { BrowserTab, css, wait }
import ./player { answer_to_sign, has_visitor, hear_out, set_out }

with test_tabs

// The signs that have been sorted, and the streak.
fn tally(tab: BrowserTab) -> List<Text> { tab.texts(css(".tally dd")) }

test "signs are sorted by key or by button, and a wrong turn ends the streak" {
  tab = set_out()
  tab.press(answer_to_sign(tab))
  wait(750ms)
  tab.click(if answer_to_sign(tab) == "left" { "Left" } else { "Right" })
  expect tally(tab) == ["2", "2"]
  wait(750ms)
  tab.press(if answer_to_sign(tab) == "left" { "right" } else { "left" })
  expect tally(tab) == ["2", "0"] and tab.is_visible("Wrong way!")
}

test "a player who reads every kind of sign is never wrong" {
  tab = set_out("quest-5")
  var captions = Set<Text>()
  for _ in 0..25 {
    if has_visitor(tab) { _ = hear_out(tab) }
    while tab.count(css(".signpost.sorted")) == 1 { wait(250ms) }
    captions.add(tab.texts(css(".caption text"))[0])
    tab.press(answer_to_sign(tab))
    wait(750ms)
  }

  expect tally(tab) == ["25", "25"]
  expect captions == Set.of(["The shorter way", "Trust the word", "Goblins lie"])
}

test "a key that's pressed twice, or held down, sorts one sign" {
  tab = set_out()
  key = answer_to_sign(tab)
  tab.press(key)
  tab.key_down(key)
  for _ in 0..8 {
    wait(250ms)
    tab.key_repeat(key)
  }

  expect tally(tab) == ["1", "1"]
}

test "no sign is sorted or lost while a villager talks" {
  tab = set_out()
  wait(2s)
  tab.press(answer_to_sign(tab))
  wait(30s)
  for key in ["left", "right"] { tab.press(key) }
  _ = hear_out(tab)
  expect tally(tab) == ["1", "1"]
}
