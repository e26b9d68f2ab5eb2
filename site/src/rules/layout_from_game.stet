// Making a layout from a game, at its start or from where it has got to.
part of layout

pub fn Layout.copy_of(puzzle: Puzzle) -> Layout {
  Layout.of_scene(puzzle.start, puzzle.scale) else panic("nothing starts on the scale")
}

// A layout that has been made from a game, or why there's none.
pub type Making = made(Layout) | no_rolls | won | shopper_on_scale

// The market that starts where this game has got to.
pub fn Layout.made_from(game: Game) -> Making {
  spec is_covered = game.scene().shoppers.any(it => it.square == game.puzzle.scale)
  claim (result is not :made(_)) == (game.rolls.is_empty() or game.is_won() or is_covered)
  claim (result == :shopper_on_scale) == (is_covered and not game.rolls.is_empty())
  claim if result is :made(layout) { layout.shows(game.scene(), game.puzzle.scale) }

  if game.rolls.is_empty() { return :no_rolls }
  if game.is_won() { return :won }
  :made(Layout.of_scene(game.scene(), game.puzzle.scale) else return :shopper_on_scale)
}

// It's none if the cheese or a shopper is on the scale, since one of the two would be lost.
fn Layout.of_scene(scene: Scene, scale: Square) -> Layout? {
  require scene.market.is_open(scale)
  claim (result is none) == (scene.cheese == scale or scene.is_taken(scale))
  claim if result is some(layout) { layout.shows(scene, scale) }

  if scene.cheese == scale or scene.is_taken(scale) { return none }
  rows = List.filled_by(scene.market.height(), y => {
    List.filled_by(scene.market.width, x => thing_on(Square { x, y }, scene, scale))
  })

  // Every market that the page offers is within a layout's limits.
  Layout.of(scene.market.weather, rows) else panic("the market doesn't fit the builder")
}

fn thing_on(square: Square, scene: Scene, scale: Square) -> Thing {
  if square == scene.cheese { return :cheese }
  if square == scale { return :scale }
  if scene.shoppers.first_where(it => it.square == square) is some(shopper) {
    return :shopper(shopper.lean)
  }

  if scene.market.is_open(square) { :nothing } else { :stall }
}

// Whether it has the scene's size and weather, and each square has just what it has there.
spec fn Layout.shows(self, scene: Scene, scale: Square) -> Bool {
  @weather == scene.market.weather
    and @span() == scene.market.width
    and @span() == scene.market.height()
    and every square: Square {
      if @contains(square) {
        (@at(square) == :cheese) == (square == scene.cheese)
          and (@at(square) == :scale) == (square == scale)
          and (@at(square) == :stall) == not scene.market.is_open(square)
          and every lean: Lean {
            (@at(square) == :shopper(lean)) == has_shopper(scene, square, lean)
          }
      }
    }
}

spec fn has_shopper(scene: Scene, square: Square, lean: Lean) -> Bool {
  scene.shoppers.any(it => it.square == square and it.lean == lean)
}

// When a market that was made from a game is played, no piece has been lost, added or moved.
pub proof fn every_piece_stays_put(game: Game, layout: Layout) {
  require Layout.made_from(game) == :made(layout)

  spec was = game.scene()
  claim if layout.scale() returns scale { scale == game.puzzle.scale }
  claim if layout.start() returns start {
    start.cheese == was.cheese
      and (every square: Square { start.market.is_open(square) == was.market.is_open(square) })
      and (every it in was.shoppers { start.shoppers.has(Shopper { ..it, rest: 0 }) })
      and (every it in start.shoppers { has_shopper(was, it.square, it.lean) })
  }
}
