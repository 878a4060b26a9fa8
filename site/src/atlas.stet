// Where the page gets its roads. It's a port, so that a test can walk a road of its own.
import ./errand { Errand }
import ./planner
import ./road { Road }
import ./route { Route }
import ./scene { Scene }

// A test can't hand the page a Road, so this gives its parts, and `road_for` checks them.
pub port Atlas {
  look_up(route: Route) -> (List<Scene>, List<Errand>)
}

pub data PlannedAtlas {}

pub PlannedAtlas is Atlas {
  fn look_up(self, route: Route) -> (List<Scene>, List<Errand>) {
    road = planner.plan(route)
    (road.scenes, road.errands())
  }
}

pub fn road_for(route: Route) -> Road {
  (scenes, errands) = Atlas.look_up(route)
  Road.if_fair(scenes, errands) else panic("the road for {route.code()} is unfair")
}
