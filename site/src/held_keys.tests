// Wherever the player is on the road, holding a key does just what tapping it would have done.
import test_tabs { BrowserTab, css, wait }
import ./helpers/player { hold, set_out, use_at }
import ./helpers/readings { answer_to_sign, has_visitor, is_satchel_open, tally }

with test_tabs

type Situation =
  | walking
  | on_button(Text)
  | in_satchel
  | on_item
  | paused
  | villager_arriving
  | villager_heard
  | on_offer

const situations: List<Situation> = [
  :walking, :on_button("Right"), :on_button("Satchel"), :on_button("Pause"), :in_satchel, :on_item,
  :paused, :villager_arriving, :villager_heard, :on_offer,
]

// The scenery is left out, since Space presses a button only when it's let go, a second later.
fn shown_after(situation: Situation, act: fn(BrowserTab)) -> List<Text> {
  tab = set_out()
  match situation {
    :walking => {}
    :on_button(label) => tab.focus(label)
    :in_satchel => tab.click("Satchel")
    :on_item => {
      tab.click("Satchel")
      tab.focus("Net")
    }
    :paused => tab.click("Pause")
    :villager_arriving => wait(3300ms)
    :villager_heard => wait(5s)
    :on_offer => {
      use_at(tab, "Net", 3s)
      tab.focus("Take it back")
    }
  }

  act(tab)
  shown = tab.texts(css("dialog, dialog :disabled, .tally, .narration"))
  tab.close()
  shown
}

test "a key that's held down counts once" {
  set_time_limit(120s)
  situation = each(situations)
  key = each("space", "enter", "escape", "right", "down", "backspace")
  tapped = shown_after(situation, tab => {
    tab.press(key)
    wait(1s)
  })

  expect shown_after(situation, tab => hold(tab, key)) == tapped
}

test "a key that presses buttons presses the one with the focus, but Space is the satchel's" {
  set_time_limit(120s)
  label = each("Left", "Watch", "Satchel", "Right", "Mute", "Pause", "Take it back")
  key = each("enter", "space")
  pressed = if key == "space" and label != "Take it back" { "Satchel" } else { label }
  clicked = shown_after(:on_offer, tab => {
    wait(1s)
    tab.click(pressed)
  })

  expect clicked == shown_after(:on_offer, tab => {
    wait(1s)
    tab.press_in(label, key)
  })
}

test "a key that's pressed twice, or held down, sorts one sign" {
  tab = set_out()
  key = answer_to_sign(tab)
  tab.press(key)
  tab.key_down(key)
  for _ in 0..8 {
    wait(250ms)
    tab.key_repeat(key)
  }

  expect tally(tab) == ["1", "1"]
}

test "holding Escape down pauses, and stays paused" {
  tab = set_out()
  hold(tab, "escape")
  expect tab.is_visible("A short rest")
}

test "holding Space down opens the satchel and leaves it open" {
  tab = set_out()
  tab.key_down("space")
  for _ in 0..3 { tab.key_repeat("space") }
  tab.key_up("space")
  expect is_satchel_open(tab)
}

test "a key that's held down in a real browser doesn't send a villager away" {
  set_time_limit(120s)
  key = each("space", "escape")
  tab = set_out()
  wait(3300ms)
  hold(tab, key)
  expect has_visitor(tab) and tab.bounding_box(css(".visitor")).height > 0.0
  tab.press(key)
  expect not has_visitor(tab)
}
