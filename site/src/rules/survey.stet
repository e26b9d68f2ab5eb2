// Finds the shortest ways to every square, both with and without a seated shopper as a brake. The
// solver can't tell those apart, since it keeps just one of the routes to a scene. A survey also goes
// in small steps, so that it can share a thread with the page.
import ./grid { Direction, Square }
import ./roll { roll }
import ./routes { Route }
import ./scene { Scene, Shopper }

// Where a route leaves the cheese, and whether a seated shopper has stopped one of its rolls.
pub data Ending { square: Square, is_braked: Bool }

data Trail { scene: Scene, is_braked: Bool, route: Route }

// All that tells one trail's future from another's.
type Position = (Ending, List<Shopper>)

fn position_of(scene: Scene, is_braked: Bool) -> Position {
  (Ending { square: scene.cheese, is_braked }, scene.shoppers)
}

pub type Survey {
  pub readonly start: Scene,
  // It has tried every route of this many rolls, and some that are one longer.
  pub readonly depth: Size,
  // A shortest route to each ending that it has found.
  pub readonly routes: Map<Ending, Route>,
  // These trails have `depth` rolls, and those in `longer` have one more.
  waiting: List<Trail>,
  longer: List<Trail>,
  seen: Set<Position>,
}

pub fn Survey.new(start: Scene) -> Survey {
  var routes = Map<Ending, Route>(), seen = Set<Position>()
  position = position_of(start, false)
  routes[position.0] = []
  seen.add(position)
  waiting: List<Trail> = [Trail { scene: start, is_braked: false, route: [] }]
  Survey { start, depth: 0, routes, waiting, longer: [], seen }
}

// Tries the four rolls from one trail's end, or goes one roll deeper if no trail is waiting.
pub fn Survey.step(edit self) {
  trail = @waiting.pop() else {
    @waiting = replace(edit @longer, [])
    @depth += 1
    return
  }

  for direction in Direction.all {
    done = roll(trail.scene, direction) else continue
    is_braked = trail.is_braked or done.stop == :seated_shopper
    if not @seen.add(position_of(done.after, is_braked)) { continue }
    route = trail.route + [direction]
    ending = Ending { square: done.after.cheese, is_braked }
    if not @routes.has(ending) { @routes[ending] = route }
    @longer.push(Trail { scene: done.after, is_braked, route })
  }
}
