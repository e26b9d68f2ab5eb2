// Finds the shortest ways to every square, both with and without a seated shopper as a brake. The
// solver can't tell those apart, since it keeps just one of the routes to a scene. A survey also
// goes in small steps, so that it can share a thread with the page.
import ./grid { Direction, Square }
import ./roll { roll }
import ./routes { Route, is_braked, scene_after }
import ./scene { Scene, Shopper }

part survey_proofs

// Where a route leaves the cheese, and whether a seated shopper has stopped one of its rolls.
pub data Ending { square: Square, is_braked: Bool }

// This is like one of the solver's trails, but also knows whether it has been braked. So a survey
// may reach one scene twice, once with a brake and once without.
data Probe { scene: Scene, is_braked: Bool, route: Route }

// All that tells one probe's future from another's.
type Outlook = (Ending, List<Shopper>)

fn outlook_of(scene: Scene, has_braked: Bool) -> Outlook {
  (Ending { square: scene.cheese, is_braked: has_braked }, scene.shoppers)
}

pub type Survey {
  pub readonly start: Scene,
  // It has tried every route of this many rolls, and some that are one longer.
  pub readonly depth: Size,
  // A shortest route to each ending that it has found.
  pub readonly routes: Map<Ending, Route>,
  // These probes have `depth` rolls, and those in `longer` have one more.
  waiting: List<Probe>,
  longer: List<Probe>,
  seen: Set<Outlook>,
}
  claim are_true_routes(@start, @routes, @depth + 1)
  claim has_shortest_within(@start, @routes, @depth)
  claim every outlook in @seen { @routes.has(outlook.0) }
  claim are_probes(@start, @waiting, @depth) and are_probes(@start, @longer, @depth + 1)
  claim has_reached_all_within(@start, @depth, @seen, @waiting)
  claim has_lost_no_probe(@start, @seen, @waiting, @longer)

pub fn Survey.new(start: Scene) -> Survey {
  claim result.start == start and result.depth == 0

  var routes = Map<Ending, Route>(), seen = Set<Outlook>()
  outlook = outlook_of(start, false)
  routes[outlook.0] = []
  seen.add(outlook)
  waiting: List<Probe> = [Probe { scene: start, is_braked: false, route: [] }]
  Survey { start, depth: 0, routes, waiting, longer: [], seen }
}

// Tries the four rolls from one probe's end, or goes one roll deeper if no probe is waiting.
pub fn Survey.step(edit self) {
  claim @start == old @start
  claim @depth == old @depth
    or (@depth == old @depth + 1 and are_true_routes(@start, @routes, @depth))

  probe = @waiting.pop() else {
    proof all_probes_done(@start, @depth, @routes, @seen, @longer)
    @waiting = replace(edit @longer, [])
    @depth += 1
    return
  }

  for tried, direction in Direction.all {
    invariant are_true_routes(@start, @routes, @depth + 1)
    invariant every ending, route in old @routes { @routes.get(ending) == route }
    invariant every outlook in @seen { @routes.has(outlook.0) }
    invariant are_probes(@start, @longer, @depth + 1)
    invariant has_added_probes(old @seen, @seen, old @longer, @longer)
    invariant every way in Direction.all[..tried] {
      has_probed(probe.scene, probe.is_braked, way, @seen)
    }

    done = roll(probe.scene, direction) else continue
    has_braked = probe.is_braked or done.stop == :seated_shopper
    if not @seen.add(outlook_of(done.after, has_braked)) { continue }
    route = probe.route + [direction]
    proof probe_grows(@start, probe.route, probe.scene, direction)
    ending = Ending { square: done.after.cheese, is_braked: has_braked }
    if not @routes.has(ending) { @routes[ending] = route }
    @longer.push(Probe { scene: done.after, is_braked: has_braked, route })
  }

  proof one_probe_fewer(old self, probe, @seen, @waiting, @longer)
}
