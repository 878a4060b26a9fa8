// Where things fall in windows of different sizes. These run in Chromium, on a road of two stops.
import test_tabs { css }
import ./atlas { Atlas }
import ./errand { Errand }
import ./player { set_out, walk_to_the_end }
import ./route { Route }
import ./samples { scene_of }
import ./scene { Scene }

with test_tabs
with Atlas = ShortAtlas {}

data ShortAtlas {}

// The tower is the tallest landmark.
ShortAtlas is Atlas {
  fn look_up(self, _route: Route) -> (List<Scene>, List<Errand>) {
    (List.filled(2, scene_of(:white, :goose, :red, :tower)), [])
  }
}

test "on a phone that's held sideways, a tap that was meant for the road doesn't leave the report" {
  set_time_limit(120s)
  tab = set_out()
  tab.resize(667, 375)
  tab.point_at("Left", 130.0, 30.0)
  walk_to_the_end(tab)
  tab.pointer_down()
  tab.pointer_up()
  expect tab.count(css(".this-journey")) == 1
}
