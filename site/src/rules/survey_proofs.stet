// What a survey keeps true, and why that's enough. None of this runs.
part of survey

// Each route has the ending that it's listed under, and no more than this many rolls.
pub spec fn are_true_routes(start: Scene, routes: Map<Ending, Route>, most: Int) -> Bool {
  every ending, route in routes {
    route.size <= most
      and scene_after(start, route) is some(end)
      and end.cheese == ending.square
      and is_braked(start, route) == ending.is_braked
  }
}

// Whether a route is listed that ends as this one does, and is no longer.
pub spec fn has_matched(start: Scene, route: [Direction], routes: Map<Ending, Route>) -> Bool {
  end = scene_after(start, route) else return true
  routes.get(Ending { square: end.cheese, is_braked: is_braked(start, route) }) is some(found)
    and found.size <= route.size
}

pub spec fn has_shortest_within(start: Scene, routes: Map<Ending, Route>, depth: Int) -> Bool {
  every route: Route {
    if route.size <= depth { has_matched(start, route, routes) }
  }
}

spec fn are_trails(start: Scene, trails: [Trail], depth: Int) -> Bool {
  every trail in trails {
    trail.route.size == depth
      and scene_after(start, trail.route) == trail.scene
      and is_braked(start, trail.route) == trail.is_braked
  }
}

spec fn has_tried(scene: Scene, has_braked: Bool, way: Direction, seen: Set<Position>) -> Bool {
  done = roll(scene, way) else return true
  seen.has(position_of(done.after, has_braked or done.stop == :seated_shopper))
}

spec fn is_explored(scene: Scene, has_braked: Bool, seen: Set<Position>) -> Bool {
  every way: Direction { has_tried(scene, has_braked, way, seen) }
}

spec fn has_trail(trails: [Trail], scene: Scene, has_braked: Bool) -> Bool {
  trails.any(trail => trail.scene == scene and trail.is_braked == has_braked)
}

// The route's end has been explored, or is waiting its turn.
spec fn has_reached(
  start: Scene,
  route: [Direction],
  seen: Set<Position>,
  waiting: [Trail],
) -> Bool {
  end = scene_after(start, route) else return true
  has_braked = is_braked(start, route)
  is_explored(end, has_braked, seen) or has_trail(waiting, end, has_braked)
}

spec fn has_reached_all_within(
  start: Scene,
  depth: Int,
  seen: Set<Position>,
  waiting: [Trail],
) -> Bool {
  every route: Route {
    if route.size <= depth { has_reached(start, route, seen, waiting) }
  }
}

// This would be false if two trails with different futures had one position.
spec fn has_left_nothing_behind(
  start: Scene,
  seen: Set<Position>,
  waiting: [Trail],
  longer: [Trail],
) -> Bool {
  every scene: Scene {
    every has_braked: Bool {
      if scene.market == start.market and seen.has(position_of(scene, has_braked)) {
        is_explored(scene, has_braked, seen)
          or has_trail(waiting, scene, has_braked)
          or has_trail(longer, scene, has_braked)
      }
    }
  }
}

// Nothing has been forgotten, and each position that's new has a trail.
spec fn has_grown_by(
  seen_before: Set<Position>,
  seen: Set<Position>,
  trails_before: [Trail],
  trails: [Trail],
) -> Bool {
  trails_before.is_prefix_of(trails)
    and (every position in seen_before { seen.has(position) })
    and every position in seen {
      seen_before.has(position)
        or trails.any(trail => position_of(trail.scene, trail.is_braked) == position)
    }
}

proof fn one_more_roll(start: Scene, route: [Direction], scene: Scene, direction: Direction) {
  require scene_after(start, route) == scene
  claim if roll(scene, direction) is some(done) {
    scene_after(start, route + [direction]) == done.after
      and is_braked(start, route + [direction])
        == (is_braked(start, route) or done.stop == :seated_shopper)
  }
}

proof fn one_trail_fewer(
  before: Survey,
  trail: Trail,
  seen: Set<Position>,
  waiting: [Trail],
  longer: [Trail],
) {
  require before.waiting == waiting + [trail] and is_explored(trail.scene, trail.is_braked, seen)
  require has_grown_by(before.seen, seen, before.longer, longer)
  require are_trails(before.start, longer, before.depth + 1)
  claim has_reached_all_within(before.start, before.depth, seen, waiting)
  claim has_left_nothing_behind(before.start, seen, waiting, longer)
}

// With no trail waiting, every route that's one roll longer has been tried too.
proof fn one_roll_further(
  start: Scene,
  depth: Int,
  routes: Map<Ending, Route>,
  seen: Set<Position>,
  longer: [Trail],
) {
  require depth >= 0 and are_true_routes(start, routes, depth + 1)
  require has_shortest_within(start, routes, depth)
  require every position in seen { routes.has(position.0) }
  require has_reached_all_within(start, depth, seen, [])
    and has_left_nothing_behind(start, seen, [], longer)
  claim has_shortest_within(start, routes, depth + 1)
  claim has_reached_all_within(start, depth + 1, seen, longer)

  prove every route: Route {
    if route.size == depth + 1 and scene_after(start, route) is some(end) {
      seen.has(position_of(end, is_braked(start, route)))
    }
  } by {
    // Its last roll starts from a scene that has been explored.
    if route.size > 0 { prove has_reached(start, route[..route.size - 1], seen, []) }
  }
}
