import test_tabs { css }
import ./helpers/player { next_stop, set_out, walk_to_the_end }

with test_tabs

test "the link leads a friend to the road that was just walked, and not to the one before" {
  set_time_limit(120s)
  tab = set_out()
  walk_to_the_end(tab)
  tab.click("Walk a new road")
  first_request = next_stop(tab)
  walk_to_the_end(tab)
  tab.click("Challenge a friend to this road")
  expect tab.has_text(css(".share"), "The link is copied.")
  (_, some(query)) = (tab.copied() else "").cut_text("/?road=") else panic("that's no link")
  (code, _) = query.cut('&')
  expect code != "stroll-9" and next_stop(set_out(code)) == first_request
}
