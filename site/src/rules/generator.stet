// Makes puzzles from seeds. It only proposes them: `Puzzle.of` decides whether one keeps the rules.
import random { Rng }
import ./grid { Square, max_span }
import ./market { Market, Tile, Weather }
import ./puzzle { Puzzle }
import ./scene { Lean, Scene, Shopper }
import ./solver { Search }

pub type Span = Int where 4 <= it <= max_span

// `par` is the length of the shortest solution, in which seated shoppers stop at least `stops`
// rolls.
pub data Recipe {
  span: Span,
  stalls: Size,
  shoppers: Size,
  par: Size,
  stops: Size,
  weather: Weather,
} where stalls + shoppers < span * span

// The same recipe and seed always give the same puzzle. This tries layouts until one will do, so a
// recipe has to ask for something that turns up.
pub fn generate(recipe: Recipe, seed: Int) -> Puzzle {
  claim result.par() == recipe.par
  claim result.solution.count(done => done.stop == :seated_shopper) >= recipe.stops
  claim every done in result.solution { done.stop != :wedged_shopper }
  claim every shopper in result.start.shoppers { shopper.square != result.scale }

  var rng = random.new(seed)
  loop {
    if best_puzzle(scatter(recipe, edit rng), recipe) is some(puzzle) { return puzzle }
  }
}

fn scatter(recipe: Recipe, edit rng: Rng) -> Scene {
  rows = List.filled(recipe.span, List.filled(recipe.span, Tile.cobbles))
  var market = Market { width: recipe.span, rows, weather: recipe.weather }
  squares = rng.sample(market.squares(), 1 + recipe.stalls + recipe.shoppers)
  for square in squares[1..1 + recipe.stalls] { market.rows[square.y][square.x] = :stall }
  shoppers = squares[1 + recipe.stalls..].map(square => Shopper {
    square,
    lean: Lean.all[rng.below(Lean.all.size)],
  })

  Scene.of(market, squares[0], shoppers) else panic("a sample has no square twice")
}

// The scale makes no difference to how anything moves, so one search tries every place for it.
fn best_puzzle(start: Scene, recipe: Recipe) -> Puzzle? {
  claim if result is some(puzzle) { puzzle.par() == recipe.par and suits(puzzle, recipe) }

  var search = Search(start)
  for _ in 0..recipe.par {
    invariant search.start == start

    search.deepen()
  }

  routes = search.routes.values().filter(route => route.size == recipe.par)
  puzzles = routes.filter_map(route => Puzzle.of(start, route))
  prove every route in routes { route.size == recipe.par }
  prove every puzzle in puzzles { puzzle.par() == recipe.par }
  puzzles.filter(puzzle => suits(puzzle, recipe)).max_by(seated_stops)
}

// Nobody may hide the scale at the start, and nobody should need to know about wedging to make par.
fn suits(puzzle: Puzzle, recipe: Recipe) -> Bool {
  seated_stops(puzzle) >= recipe.stops
    and not puzzle.start.is_taken(puzzle.scale)
    and puzzle.solution.all(done => done.stop != :wedged_shopper)
}

fn seated_stops(puzzle: Puzzle) -> Int {
  puzzle.solution.count(done => done.stop == :seated_shopper)
}
