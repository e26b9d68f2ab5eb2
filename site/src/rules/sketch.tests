// Tests draw a scene as text. `.` is an empty square, `#` a stall and `O` the cheese. An arrow is a
// standing shopper with that badge, and a digit is one who'll sit through that many more rolls.
import ./grid { Square }
import ./market { Market, Tile, Weather }
import ./puzzle { Puzzle }
import ./scene { Lean, Scene, Shopper }

table arrow(lean: Lean) -> Str {
  :up_left    => "↖"
  :up_right   => "↗"
  :down_left  => "↙"
  :down_right => "↘"
}

pub fn sketched(picture: Str, weather: Weather = :dry) -> Scene {
  var rows = List<List<Tile>>(), shoppers = List<Shopper>(), cheese = Square { x: -1, y: -1 }
  for y, line in picture.lines() {
    symbols = line.words().list()
    rows.push(symbols.map(symbol => if symbol == "#" { Tile.stall } else { Tile.cobbles }))
    for x, symbol in symbols {
      square = Square { x, y }
      if symbol == "O" { cheese = square }
      if symbol.to_int() is some(rest) { shoppers.push(Shopper { square, lean: :up_left, rest }) }
      if Lean.all.first_where(lean => arrow(lean) == symbol) is some(lean) {
        shoppers.push(Shopper { square, lean })
      }
    }
  }

  market = Market { width: rows[0].size, rows, weather }
  Scene.of(market, cheese, shoppers) else panic("the sketch has no cheese")
}

pub fn sketch(scene: Scene) -> Text { draw(scene.market, square => symbol_at(scene, square)) }

// A puzzle's start, with an `S` for its scale.
pub fn sketch_puzzle(puzzle: Puzzle) -> Text {
  start = puzzle.start
  draw(start.market, square => if square == puzzle.scale { "S" } else { symbol_at(start, square) })
}

fn draw(market: Market, symbol: fn(Square) -> Text) -> Text {
  market.squares().map(symbol).chunks(market.width).list().map(row => row.join(" ")).join("\n")
}

fn symbol_at(scene: Scene, square: Square) -> Text {
  if square == scene.cheese { return "O" }
  if not scene.market.is_open(square) { return "#" }
  shopper = scene.shoppers.first_where(it => it.square == square) else return "."
  if shopper.is_seated() { "{shopper.rest}" } else { arrow(shopper.lean) }
}
