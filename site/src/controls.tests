import test_tabs { BrowserTab, css, wait }
import ./helpers/player { hear_out, set_out }
import ./helpers/readings { answer_to_sign, has_visitor, tally }

with test_tabs

// The boards point left and then right, in the order of the sign's name.
fn expect_boards_to_match_name(tab: BrowserTab) {
  name = tab.attribute(css(".signpost [role=img]"), "aria-label") else ""
  match tab.texts(css(".signpost text")) {
    [left, right] => expect name == "Left {left}les, right {right}les"
    [word] => expect name.ends_with("says {word.lower_ascii()}")
    else => panic("a sign has one board or two")
  }
}

test "signs are sorted by key or by button, and a wrong turn ends the streak" {
  tab = set_out()
  tab.press(answer_to_sign(tab))
  wait(750ms)
  tab.click(if answer_to_sign(tab) == "left" { "Left" } else { "Right" })
  expect tally(tab) == ["2", "2"]
  wait(750ms)
  tab.press(if answer_to_sign(tab) == "left" { "right" } else { "left" })
  expect tally(tab) == ["-1", "0"] and tab.is_visible("Wrong way!")
}

test "a player who reads every kind of sign is never wrong" {
  tab = set_out("quest-5")
  var captions = Set<Text>()
  for _ in 0..25 {
    if has_visitor(tab) { _ = hear_out(tab) }
    while tab.count(css(".signpost.sorted")) == 1 { wait(250ms) }
    expect_boards_to_match_name(tab)
    captions.add(tab.texts(css(".caption text"))[0])
    tab.press(answer_to_sign(tab))
    wait(750ms)
  }

  expect tally(tab) == ["41", "25"]
  expect captions == Set.of(["The shorter way", "Trust the word", "Goblins lie"])
}

test "no sign is sorted or lost while a villager talks" {
  tab = set_out()
  wait(2s)
  tab.press(answer_to_sign(tab))
  wait(30s)
  for key in ["left", "right"] { tab.press(key) }
  _ = hear_out(tab)
  expect tally(tab) == ["1", "1"]
}
