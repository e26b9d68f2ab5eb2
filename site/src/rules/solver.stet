// Finds shortest routes, by trying every roll from every scene that it has reached.
import ./grid { Direction, Square }
import ./roll { roll }
import ./scene { Scene, Shopper }

pub type Route = List<Direction>

data Trail { scene: Scene, route: Route }

pub type Search {
  // A shortest route to each square that the cheese has come to rest on.
  pub readonly routes: Map<Square, Route>,
  frontier: List<Trail>,
  seen: Set<(Square, List<Shopper>)>,
}

pub fn Search.new(start: Scene) -> Search {
  var search = Search { routes: Map(), frontier: [], seen: Set() }
  search.visit(Trail { scene: start, route: [] })
  search
}

// Makes every trail one roll longer.
pub fn Search.deepen(edit self) {
  for trail in replace(edit @frontier, []) {
    for direction in Direction.all {
      done = roll(trail.scene, direction) else continue
      @visit(Trail { scene: done.after, route: trail.route + [direction] })
    }
  }
}

fn Search.visit(edit self, take trail: Trail) {
  cheese = trail.scene.cheese
  if not @seen.add((cheese, trail.scene.shoppers)) { return }
  if not @routes.has(cheese) { @routes[cheese] = trail.route }
  @frontier.push(trail)
}

pub type Answer = route(Route) | impossible | too_far

// A shortest route to the goal. The search gives up once it has seen `patience` scenes.
pub fn solve(start: Scene, goal: Square, patience: Int) -> Answer {
  var search = Search(start)
  loop {
    if search.routes.get(goal) is some(route) { return :route(route) }
    if search.frontier.is_empty() { return :impossible }
    if search.seen.size >= patience { return :too_far }
    search.deepen()
  }
}
