// What a search keeps true, and why that's enough. None of this runs.
part of solver

// Each square that the cheese has been seen on has a route, and each route is a shortest one.
spec fn has_shortest_routes(start: Scene, routes: Map<Square, Route>, seen: Set<Position>) -> Bool {
  (every position in seen { routes.has(position.0) })
    and every square, route in routes { is_shortest(start, route, square) }
}

// Each trail's route has this many rolls, and leads to its scene.
spec fn are_trails(start: Scene, trails: [Trail], depth: Int) -> Bool {
  every trail in trails {
    trail.route.size == depth and scene_after(start, trail.route) == trail.scene
  }
}

spec fn has_seen_end_of(start: Scene, route: [Direction], seen: Set<Position>) -> Bool {
  if scene_after(start, route) is some(end) { seen.has(position_of(end)) } else { true }
}

spec fn has_seen_all_within(start: Scene, seen: Set<Position>, depth: Int) -> Bool {
  seen.has(position_of(start)) and every route: Route {
    if route.size <= depth { has_seen_end_of(start, route, seen) }
  }
}

spec fn has_tried(scene: Scene, direction: Direction, seen: Set<Position>) -> Bool {
  if roll(scene, direction) is some(done) { seen.has(position_of(done.after)) } else { true }
}

spec fn is_explored(scene: Scene, seen: Set<Position>) -> Bool {
  every direction: Direction { has_tried(scene, direction, seen) }
}

// Each scene that counts as seen has been explored, or is waiting its turn. This would be false if
// two different scenes had one position.
spec fn has_left_nothing_behind(start: Scene, seen: Set<Position>, frontier: [Trail]) -> Bool {
  every scene: Scene {
    if scene.market == start.market and seen.has(position_of(scene)) {
      is_explored(scene, seen) or frontier.any(trail => trail.scene == scene)
    }
  }
}

// Nothing has been forgotten, and each position that's new has a trail.
spec fn has_grown_by(earlier: Set<Position>, seen: Set<Position>, trails: [Trail]) -> Bool {
  (every position in earlier { seen.has(position) }) and every position in seen {
    earlier.has(position) or trails.any(trail => position_of(trail.scene) == position)
  }
}

proof fn one_more_roll(start: Scene, route: [Direction], scene: Scene, direction: Direction) {
  require scene_after(start, route) == scene
  claim if roll(scene, direction) is some(done) {
    scene_after(start, route + [direction]) == done.after
  }
}

proof fn unseen_is_further(start: Scene, depth: Int, seen: Set<Position>, goal: Square) {
  require has_seen_all_within(start, seen, depth) and every position in seen { position.0 != goal }
  claim needs_at_least(start, goal, depth + 1)
}

proof fn one_roll_further(
  start: Scene,
  depth: Int,
  earlier: Set<Position>,
  explored: [Trail],
  seen: Set<Position>,
  frontier: [Trail],
) {
  require depth >= 0
    and has_seen_all_within(start, earlier, depth)
    and has_left_nothing_behind(start, earlier, explored)
  require every trail in explored { is_explored(trail.scene, seen) }
  require has_grown_by(earlier, seen, frontier) and are_trails(start, frontier, depth + 1)
  claim has_seen_all_within(start, seen, depth + 1)
  claim has_left_nothing_behind(start, seen, frontier)

  prove every scene: Scene {
    if scene.market == start.market and earlier.has(position_of(scene)) { is_explored(scene, seen) }
  }

  prove every route: Route {
    if route.size <= depth + 1 { has_seen_end_of(start, route, seen) }
  } by {
    if route.size > 0 {
      prove has_seen_end_of(start, route[..route.size - 1], earlier)
    }
  }
}

// With no trails left, no route of any length gets anywhere new.
proof fn nothing_is_unseen(search: Search, route: [Direction]) {
  require search.frontier.is_empty()
  claim has_seen_end_of(search.start, route, search.seen)

  if route.size > 0 { nothing_is_unseen(search, route[..route.size - 1]) }
}

proof fn more_rolls_more_routes(fewer: Int, more: Int) {
  require fewer <= more
  claim routes_within(fewer) <= routes_within(more)
  decreases more - fewer

  if fewer < more { more_rolls_more_routes(fewer, more - 1) }
}

proof fn four_ways_on(rolls: Int) {
  require rolls >= 0
  claim routes_within(rolls + 1) - routes_within(rolls)
    == 4 * (routes_within(rolls) - routes_within(rolls - 1))
}
