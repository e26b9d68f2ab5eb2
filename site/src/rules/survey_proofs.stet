// What a survey keeps true, and why that's enough. None of this runs.
part of survey

// Each route has the ending that it's listed under, and no more than this many rolls.
pub spec fn are_true_routes(start: Scene, routes: Map<Ending, Route>, most: Int) -> Bool {
  every ending, route in routes {
    route.size <= most
      and scene_after(start, route) is some(end)
      and end.cheese == ending.square
      and is_braked(start, route) == ending.is_braked
  }
}

// Whether a route is listed that ends as this one does, and is no longer.
pub spec fn has_matched(start: Scene, route: [Direction], routes: Map<Ending, Route>) -> Bool {
  end = scene_after(start, route) else return true
  routes.get(Ending { square: end.cheese, is_braked: is_braked(start, route) }) is some(found)
    and found.size <= route.size
}

pub spec fn has_shortest_within(start: Scene, routes: Map<Ending, Route>, depth: Int) -> Bool {
  every route: Route {
    if route.size <= depth { has_matched(start, route, routes) }
  }
}

spec fn are_probes(start: Scene, probes: [Probe], depth: Int) -> Bool {
  every probe in probes {
    probe.route.size == depth
      and scene_after(start, probe.route) == probe.scene
      and is_braked(start, probe.route) == probe.is_braked
  }
}

spec fn has_probed(scene: Scene, has_braked: Bool, way: Direction, seen: Set<Outlook>) -> Bool {
  done = roll(scene, way) else return true
  seen.has(outlook_of(done.after, has_braked or done.stop == :seated_shopper))
}

spec fn is_fully_probed(scene: Scene, has_braked: Bool, seen: Set<Outlook>) -> Bool {
  every way: Direction { has_probed(scene, has_braked, way, seen) }
}

spec fn has_probe(probes: [Probe], scene: Scene, has_braked: Bool) -> Bool {
  probes.any(probe => probe.scene == scene and probe.is_braked == has_braked)
}

// The route's end has been fully probed, or is waiting its turn.
spec fn has_reached(
  start: Scene,
  route: [Direction],
  seen: Set<Outlook>,
  waiting: [Probe],
) -> Bool {
  end = scene_after(start, route) else return true
  has_braked = is_braked(start, route)
  is_fully_probed(end, has_braked, seen) or has_probe(waiting, end, has_braked)
}

spec fn has_reached_all_within(
  start: Scene,
  depth: Int,
  seen: Set<Outlook>,
  waiting: [Probe],
) -> Bool {
  every route: Route {
    if route.size <= depth { has_reached(start, route, seen, waiting) }
  }
}

// This would be false if two probes with different futures had one outlook.
spec fn has_lost_no_probe(
  start: Scene,
  seen: Set<Outlook>,
  waiting: [Probe],
  longer: [Probe],
) -> Bool {
  every scene: Scene {
    every has_braked: Bool {
      if scene.market == start.market and seen.has(outlook_of(scene, has_braked)) {
        is_fully_probed(scene, has_braked, seen)
          or has_probe(waiting, scene, has_braked)
          or has_probe(longer, scene, has_braked)
      }
    }
  }
}

// Nothing has been forgotten, and each outlook that's new has a probe.
spec fn has_added_probes(
  seen_before: Set<Outlook>,
  seen: Set<Outlook>,
  probes_before: [Probe],
  probes: [Probe],
) -> Bool {
  probes_before.is_prefix_of(probes)
    and (every outlook in seen_before { seen.has(outlook) })
    and every outlook in seen {
      seen_before.has(outlook)
        or probes.any(probe => outlook_of(probe.scene, probe.is_braked) == outlook)
    }
}

proof fn probe_grows(start: Scene, route: [Direction], scene: Scene, direction: Direction) {
  require scene_after(start, route) == scene
  claim if roll(scene, direction) is some(done) {
    scene_after(start, route + [direction]) == done.after
      and is_braked(start, route + [direction])
        == (is_braked(start, route) or done.stop == :seated_shopper)
  }
}

proof fn one_probe_fewer(
  before: Survey,
  probe: Probe,
  seen: Set<Outlook>,
  waiting: [Probe],
  longer: [Probe],
) {
  require before.waiting == waiting + [probe]
    and is_fully_probed(probe.scene, probe.is_braked, seen)
  require has_added_probes(before.seen, seen, before.longer, longer)
  require are_probes(before.start, longer, before.depth + 1)
  claim has_reached_all_within(before.start, before.depth, seen, waiting)
  claim has_lost_no_probe(before.start, seen, waiting, longer)
}

// With no probe waiting, every route that's one roll longer has been tried too.
proof fn all_probes_done(
  start: Scene,
  depth: Int,
  routes: Map<Ending, Route>,
  seen: Set<Outlook>,
  longer: [Probe],
) {
  require depth >= 0 and are_true_routes(start, routes, depth + 1)
  require has_shortest_within(start, routes, depth)
  require every outlook in seen { routes.has(outlook.0) }
  require has_reached_all_within(start, depth, seen, [])
    and has_lost_no_probe(start, seen, [], longer)
  claim has_shortest_within(start, routes, depth + 1)
  claim has_reached_all_within(start, depth + 1, seen, longer)

  prove every route: Route {
    if route.size == depth + 1 and scene_after(start, route) is some(end) {
      seen.has(outlook_of(end, is_braked(start, route)))
    }
  } by {
    // Its last roll starts from a scene that has been fully probed.
    if route.size > 0 { prove has_reached(start, route[..route.size - 1], seen, []) }
  }
}
