// Finds shortest routes, by trying every roll from every scene that it has reached.
import ./grid { Direction, Square }
import ./roll { roll }
import ./routes {
  Route, is_out_of_reach, is_shortest, leads_to, needs_at_least, routes_within, scene_after,
}
import ./scene { Scene, Shopper }

part solver_proofs

data Trail { scene: Scene, route: Route }

// All that tells one scene from another in the same market.
type Position = (Square, List<Shopper>)

fn position_of(scene: Scene) -> Position { (scene.cheese, scene.shoppers) }

pub type Search {
  pub readonly start: ProofOnly<Scene>,
  // How many rolls ahead it has looked.
  pub readonly depth: Size,
  // A shortest route to each square that the cheese has come to rest on.
  pub readonly routes: Map<Square, Route>,
  frontier: List<Trail>,
  seen: Set<Position>,
}
  claim has_shortest_routes(@start, @routes, @seen)
  claim are_trails(@start, @frontier, @depth)
  claim has_seen_all_within(@start, @seen, @depth)
  claim has_left_nothing_behind(@start, @seen, @frontier)
  // No route has led to more than one scene.
  claim @seen.size <= routes_within(@depth)
  claim @frontier.size <= routes_within(@depth) - routes_within(@depth - 1)

pub fn Search.new(start: Scene) -> Search {
  claim result.start == start and result.depth == 0

  var routes = Map<Square, Route>(), seen = Set<Position>()
  routes[start.cheese] = []
  seen.add(position_of(start))
  Search {
    start: proof_only(start),
    depth: 0,
    routes,
    frontier: [Trail { scene: start, route: [] }],
    seen,
  }
}

// Makes every trail one roll longer.
pub fn Search.deepen(edit self) {
  claim @start == old @start and @depth == old @depth + 1

  trails = replace(edit @frontier, [])
  for at, trail in trails {
    invariant has_shortest_routes(@start, @routes, @seen)
    invariant are_trails(@start, @frontier, @depth + 1)
    invariant has_grown_by(old @seen, @seen, @frontier)
    invariant every i in 0..at { is_explored(trails[i].scene, @seen) }
    invariant @frontier.size <= 4 * at

    for tried, direction in Direction.all {
      invariant has_shortest_routes(@start, @routes, @seen)
      invariant are_trails(@start, @frontier, @depth + 1)
      invariant has_grown_by(old @seen, @seen, @frontier)
      invariant every i in 0..at { is_explored(trails[i].scene, @seen) }
      invariant every way in Direction.all[..tried] { has_tried(trail.scene, way, @seen) }
      invariant @frontier.size <= 4 * at + tried

      done = roll(trail.scene, direction) else continue
      if not @seen.add(position_of(done.after)) { continue }
      route = trail.route + [direction]
      proof one_more_roll(@start, trail.route, trail.scene, direction)
      cheese = done.after.cheese
      if not @routes.has(cheese) {
        proof unseen_is_further(@start, @depth, old @seen, cheese)
        @routes[cheese] = route
      }

      @frontier.push(Trail { scene: done.after, route })
    }
  }

  proof one_roll_further(@start, @depth, old @seen, trails, @seen, @frontier)
  proof four_ways_on(@depth)
  prove @seen.size == (old @seen).size + @frontier.size
  prove @frontier.size <= routes_within(@depth + 1) - routes_within(@depth)
  prove (old @seen).size <= routes_within(@depth)
  prove @seen.size <= routes_within(@depth + 1)
  @depth += 1
}

pub type Answer = route(Route) | impossible | gave_up

// A shortest route to the goal. The search gives up once it has seen `patience` scenes.
pub fn solve(start: Scene, goal: Square, patience: Int) -> Answer {
  claim if result is :route(route) { is_shortest(start, route, goal) }
  claim if result == :impossible { is_out_of_reach(start, goal) }

  // It never gives up early. With the patience for every route of some length, it also finds any
  // that's one roll longer.
  claim every rolls: Size {
    if result == :gave_up and routes_within(rolls) < patience {
      needs_at_least(start, goal, rolls + 2)
    }
  }

  var search = Search(start)
  loop {
    if search.routes.get(goal) is some(route) { return :route(route) }
    if search.frontier.is_empty() {
      prove is_out_of_reach(start, goal) by {
        prove every route: Route { has_seen_end_of(start, route, search.seen) } by {
          nothing_is_unseen(search, route)
        }
      }

      return :impossible
    }

    if search.seen.size >= patience {
      proof unseen_is_further(start, search.depth, search.seen, goal)
      prove every rolls: Size {
        if routes_within(rolls) < patience { rolls < search.depth }
      } by {
        if rolls >= search.depth { more_rolls_more_routes(search.depth, rolls) }
      }

      return :gave_up
    }

    search.deepen()
  }
}
