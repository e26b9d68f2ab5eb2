// Finds the shortest ways to every square, both with and without a seated shopper as a brake. The
// solver can't tell those apart, since it keeps just one of the routes to a scene. A survey also
// goes in small steps, so that it can share a thread with the page.
import ./grid { Direction, Square }
import ./roll { roll }
import ./routes { Route, is_braked, scene_after }
import ./scene { Scene, Shopper }

part survey_proofs

// Where a route leaves the cheese, and whether a seated shopper has stopped one of its rolls.
pub data Ending { square: Square, is_braked: Bool }

data Trail { scene: Scene, is_braked: Bool, route: Route }

// All that tells one trail's future from another's.
type Position = (Ending, List<Shopper>)

fn position_of(scene: Scene, has_braked: Bool) -> Position {
  (Ending { square: scene.cheese, is_braked: has_braked }, scene.shoppers)
}

pub type Survey {
  pub readonly start: Scene,
  // It has tried every route of this many rolls, and some that are one longer.
  pub readonly depth: Size,
  // A shortest route to each ending that it has found.
  pub readonly routes: Map<Ending, Route>,
  // These trails have `depth` rolls, and those in `longer` have one more.
  waiting: List<Trail>,
  longer: List<Trail>,
  seen: Set<Position>,
}
  claim are_true_routes(@start, @routes, @depth + 1)
  claim has_shortest_within(@start, @routes, @depth)
  claim every position in @seen { @routes.has(position.0) }
  claim are_trails(@start, @waiting, @depth) and are_trails(@start, @longer, @depth + 1)
  claim has_reached_all_within(@start, @depth, @seen, @waiting)
  claim has_left_nothing_behind(@start, @seen, @waiting, @longer)

pub fn Survey.new(start: Scene) -> Survey {
  claim result.start == start and result.depth == 0

  var routes = Map<Ending, Route>(), seen = Set<Position>()
  position = position_of(start, false)
  routes[position.0] = []
  seen.add(position)
  waiting: List<Trail> = [Trail { scene: start, is_braked: false, route: [] }]
  Survey { start, depth: 0, routes, waiting, longer: [], seen }
}

// Tries the four rolls from one trail's end, or goes one roll deeper if no trail is waiting.
pub fn Survey.step(edit self) {
  claim @start == old @start
  claim @depth == old @depth
    or (@depth == old @depth + 1 and are_true_routes(@start, @routes, @depth))

  trail = @waiting.pop() else {
    proof one_roll_further(@start, @depth, @routes, @seen, @longer)
    @waiting = replace(edit @longer, [])
    @depth += 1
    return
  }

  for tried, direction in Direction.all {
    invariant are_true_routes(@start, @routes, @depth + 1)
    invariant every ending, route in old @routes { @routes.get(ending) == route }
    invariant every position in @seen { @routes.has(position.0) }
    invariant are_trails(@start, @longer, @depth + 1)
    invariant has_grown_by(old @seen, @seen, old @longer, @longer)
    invariant every way in Direction.all[..tried] {
      has_tried(trail.scene, trail.is_braked, way, @seen)
    }

    done = roll(trail.scene, direction) else continue
    has_braked = trail.is_braked or done.stop == :seated_shopper
    if not @seen.add(position_of(done.after, has_braked)) { continue }
    route = trail.route + [direction]
    proof one_more_roll(@start, trail.route, trail.scene, direction)
    ending = Ending { square: done.after.cheese, is_braked: has_braked }
    if not @routes.has(ending) { @routes[ending] = route }
    @longer.push(Trail { scene: done.after, is_braked: has_braked, route })
  }

  proof one_trail_fewer(old self, trail, @seen, @waiting, @longer)
}
