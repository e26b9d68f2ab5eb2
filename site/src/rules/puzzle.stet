// A market with a scale in it, and a solution that has been checked.
import ./grid { Direction, Square }
import ./market { Market }
import ./roll { Roll, roll }
import ./roll_laws as laws
import ./routes { leads_to, needs_at_least, scene_after }
import ./scene { Scene }

pub type Puzzle {
  pub readonly start: Scene,
  pub readonly scale: Square,
  pub readonly solution: List<Roll>,
  plain_stops: List<Square>,
}
  // The solution is played by the rules, and leaves the cheese at rest on the scale.
  claim is_played_from(@start, @solution) and last_scene(@start, @solution).cheese == @scale
  // No way to the scale is shorter, so par is the fewest rolls that will do.
  claim needs_at_least(@start, @scale, @solution.size)
  // One of its rolls is stopped by a seated shopper, and nobody is seated until the cheese fells
  // them.
  claim @solution.any(done => done.stop == :seated_shopper)
  claim @start.shoppers.all(shopper => shopper.rest == 0)
  // Stalls and walls alone can't bring the cheese to the scale.
  claim holds_plain_stops(@start, @plain_stops) and not @plain_stops.has(@scale)

// Returns none unless this shortest route makes a puzzle that keeps the claims above. The scale
// goes wherever the route ends.
pub fn Puzzle.of(start: Scene, route: [Direction]) -> Puzzle? {
  proved require if scene_after(start, route) is some(end) {
    needs_at_least(start, end.cheese, route.size)
  }

  claim if result is some(puzzle) { puzzle.start == start and puzzle.par() == route.size }
  claim if result is some(puzzle) { leads_to(start, route, puzzle.scale) }

  solution = try play(start, route)
  scale = (try solution.last()).after.cheese
  if start.shoppers.any(shopper => shopper.is_seated()) { return none }
  if not solution.any(done => done.stop == :seated_shopper) { return none }
  plain_stops = find_plain_stops(start)
  if plain_stops.has(scale) { return none }
  Puzzle { start, scale, solution, plain_stops }
}

pub fn Puzzle.par(self) -> Int { @solution.size }

// Returns none if one of the rolls is blocked.
fn play(start: Scene, route: [Direction]) -> List<Roll>? {
  claim if result is some(rolls) {
    is_played_from(start, rolls)
      and rolls.size == route.size
      and scene_after(start, route) == last_scene(start, rolls)
  }

  var rolls = List<Roll>()
  for at, direction in route {
    invariant scene_after(start, route[..at]) == last_scene(start, rolls)

    rolls.push(try roll(last_scene(start, rolls), direction))
  }

  rolls
}

pub fn last_scene(start: Scene, rolls: [Roll]) -> Scene {
  if rolls.last() is some(done) { done.after } else { start }
}

pub spec fn is_played_from(start: Scene, rolls: [Roll]) -> Bool {
  every i, done in rolls {
    roll(if i == 0 { start } else { rolls[i - 1].after }, done.direction) == done
  }
}

// The squares where the cheese could come to rest if the market had no shoppers.
fn find_plain_stops(start: Scene) -> List<Square> {
  claim holds_plain_stops(start, result)

  var stops: List<Square> = [start.cheese], done = 0
  while done < stops.size {
    // Every roll from a square that's done ends on a square in the list.
    invariant 0 <= done <= stops.size and every i in 0..done {
      every direction: Direction { stops.has(far_end(start.market, stops[i], direction)) }
    }

    stops = with_far_ends(stops, start.market, stops[done])
    done += 1
  }

  stops
}

// Adds the squares where a roll from `from` can end, unless they're listed already.
fn with_far_ends(stops: [Square], market: Market, from: Square) -> List<Square> {
  require market.is_open(from)
  claim result.size >= stops.size and every i, square in stops { result[i] == square }
  claim every direction: Direction { result.has(far_end(market, from, direction)) }
  claim every square in result { stops.has(square) or market.is_open(square) }

  var longer = stops.list()
  for direction in Direction.all {
    end = far_end(market, from, direction)
    if not longer.has(end) { longer.push(end) }
  }

  longer
}

// Whether the cheese starts on one of these squares, and can't get off them without a shopper.
spec fn holds_plain_stops(start: Scene, stops: [Square]) -> Bool {
  stops.has(start.cheese) and every square in stops {
    start.market.is_open(square)
      and every direction: Direction { stops.has(far_end(start.market, square, direction)) }
  }
}

fn far_end(market: Market, from: Square, direction: Direction) -> Square {
  require market.is_open(from)

  from.step(direction, market.open_run(from, direction))
}

// However a player wins, it takes at least as many rolls as par, and par can be made.
pub proof fn par_is_the_fewest(puzzle: Puzzle, rolls: [Roll]) {
  require is_played_from(puzzle.start, rolls)
  require last_scene(puzzle.start, rolls).cheese == puzzle.scale
  claim rolls.size >= puzzle.par()
  claim not needs_at_least(puzzle.start, puzzle.scale, puzzle.par() + 1)

  // The player's rolls and the solution's are both routes to the scale.
  rolls_make_a_route(puzzle.start, rolls)
  rolls_make_a_route(puzzle.start, puzzle.solution)
  prove leads_to(puzzle.start, route_of(rolls), puzzle.scale)
  prove leads_to(puzzle.start, route_of(puzzle.solution), puzzle.scale)
}

spec fn route_of(rolls: [Roll]) -> [Direction] { rolls.map(done => done.direction) }

proof fn rolls_make_a_route(start: Scene, rolls: [Roll]) {
  require is_played_from(start, rolls)
  claim scene_after(start, route_of(rolls)) == last_scene(start, rolls)
}

// However a player wins, and not just in the solution that's kept, a shopper has stopped a roll.
pub proof fn every_win_needs_a_shopper(puzzle: Puzzle, rolls: [Roll]) {
  require is_played_from(puzzle.start, rolls)
  require last_scene(puzzle.start, rolls).cheese == puzzle.scale
  claim rolls.any(done => done.stop != :stall_or_wall)

  if rolls.all(done => done.stop == :stall_or_wall) {
    stays_on_plain_stops(puzzle, rolls, rolls.size)
  }
}

proof fn stays_on_plain_stops(puzzle: Puzzle, rolls: [Roll], count: Int) {
  require 0 <= count <= rolls.size
  require is_played_from(puzzle.start, rolls) and rolls.all(done => done.stop == :stall_or_wall)

  spec scene = if count == 0 { puzzle.start } else { rolls[count - 1].after }
  claim scene.market == puzzle.start.market and puzzle.plain_stops.has(scene.cheese)

  if count > 0 {
    stays_on_plain_stops(puzzle, rolls, count - 1)
    before = if count == 1 { puzzle.start } else { rolls[count - 2].after }

    // So this roll goes from one plain stop to another.
    ends_at_far_end(before, rolls[count - 1])
  }
}

// Shoppers who dive out of the way make no difference to where the cheese ends up.
proof fn ends_at_far_end(before: Scene, done: Roll) {
  require roll(before, done.direction) == done and done.stop == :stall_or_wall
  claim done.after.cheese == far_end(before.market, before.cheese, done.direction)

  // The cheese can't have gone past the first stall or wall, since that square blocks it.
  run = before.market.open_run(before.cheese, done.direction)
  barrier = before.cheese.step(done.direction, run + 1)
  prove laws.blocks(before, barrier, done.direction)
}
