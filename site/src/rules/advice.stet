// What the judge can tell a player about the way to the scale.
import ./grid { Direction, Square }
import ./routes { Route, is_out_of_reach, is_shortest, needs_at_least, routes_within }
import ./scene { Scene }
import ./solver { solve }

pub type Advice = thinking | roll(direction: Direction, rolls_left: Int) | dead_end | stumped

// These are numbers of scenes. A look that nobody asked for shouldn't keep a phone busy.
pub const hint_patience = 40_000
pub const glance_patience = 3_000

pub fn advise(scene: Scene, scale: Square, patience: Int) -> Advice {
  require scene.cheese != scale
  claim result != :thinking

  // A hint is the first roll of a shortest way, and says how long that is.
  claim if result is :roll(direction, rolls_left) {
    any route: Route {
      is_shortest(scene, route, scale) and route.first() == direction and route.size == rolls_left
    }
  }

  // A player who can still win is never told that there's no way.
  claim if result == :dead_end { is_out_of_reach(scene, scale) }

  // "If there's a way from here, it's a long one."
  claim if result == :stumped and patience == hint_patience { needs_at_least(scene, scale, 9) }

  // A hint has the patience for every route of seven rolls, so it finds any of eight.
  prove routes_within(7) < hint_patience
  match solve(scene, scale, patience) {
    :route(route) => :roll(route[0], route.size)
    :impossible => :dead_end
    :gave_up => :stumped
  }
}
