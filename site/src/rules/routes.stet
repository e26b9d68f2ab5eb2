// What it means for a route to work, and to be shortest. None of this runs: the solver's and the
// judge's claims are written in these terms.
import ./grid { Direction, Square }
import ./roll { roll }
import ./scene { Scene }

pub type Route = List<Direction>

// It's none if one of the rolls is blocked.
pub spec fn scene_after(start: Scene, route: [Direction]) -> Scene? {
  claim if result is some(end) { end.market == start.market }

  direction = route.last() else return start
  before = try scene_after(start, route[..route.size - 1])
  (try roll(before, direction)).after
}

pub spec fn leads_to(start: Scene, route: [Direction], goal: Square) -> Bool {
  scene_after(start, route) is some(end) and end.cheese == goal
}

pub spec fn needs_at_least(start: Scene, goal: Square, rolls: Int) -> Bool {
  every route: Route {
    if leads_to(start, route, goal) { route.size >= rolls }
  }
}

pub spec fn is_shortest(start: Scene, route: [Direction], goal: Square) -> Bool {
  leads_to(start, route, goal) and needs_at_least(start, goal, route.size)
}

pub spec fn is_out_of_reach(start: Scene, goal: Square) -> Bool {
  every route: Route { not leads_to(start, route, goal) }
}

// How many routes there are of at most this many rolls, counting the empty one.
pub spec fn routes_within(rolls: Int) -> Int {
  claim result >= 0

  if rolls < 0 { 0 } else { 1 + 4 * routes_within(rolls - 1) }
}

// Whether one of the route's rolls is stopped by a shopper who was already seated.
pub spec fn is_braked(start: Scene, route: [Direction]) -> Bool {
  direction = route.last() else return false
  earlier = route[..route.size - 1]
  is_braked(start, earlier)
    or (scene_after(start, earlier) is some(before)
      and roll(before, direction) is some(done)
      and done.stop == :seated_shopper)
}
