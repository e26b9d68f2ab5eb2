// A home-made market as it starts.
import ./game { Game }
import ./grid { Square }
import ./market { Market, Tile, Weather }
import ./puzzle { Puzzle }
import ./scene { Lean, Scene, Shopper }

part layout_code, layout_from_game

pub const least_span = 4
pub const most_span = 8
pub const most_shoppers = 12

pub type Thing = nothing | stall | cheese | scale | shopper(Lean)

pub type Rows = List<List<Thing>>

// Each square holds one Thing, so nothing can share it.
pub type Layout { pub readonly weather: Weather, pub readonly rows: Rows }
  claim is_well_formed(@rows)

fn is_well_formed(rows: Rows) -> Bool {
  least_span <= rows.size <= most_span
    and rows.all(row => row.size == rows.size)
    and rows.sum(row => row.count(thing => thing == :cheese)) == 1
    and rows.sum(row => row.count(thing => thing == :scale)) == 1
    and count_shoppers(rows) <= most_shoppers
}

pub fn count_shoppers(rows: Rows) -> Int {
  rows.sum(row => row.count(thing => thing is :shopper(_)))
}

pub fn Layout.of(weather: Weather, take rows: Rows) -> Layout? {
  if is_well_formed(rows) { Layout { weather, rows } } else { none }
}

pub fn Layout.span(self) -> Int { @rows.size }

pub fn Layout.contains(self, square: Square) -> Bool {
  0 <= square.x < @span() and 0 <= square.y < @span()
}

pub fn Layout.at(self, square: Square) -> Thing {
  require @contains(square)

  @rows[square.y][square.x]
}

// These are in reading order.
fn Layout.squares(self) -> List<Square> {
  claim every square: Square { result.has(square) == @contains(square) }

  var squares = List<Square>()
  for y in 0..@span() {
    for x in 0..@span() {
      invariant every square: Square {
        squares.has(square)
          == (@contains(square) and (square.y < y or (square.y == y and square.x < x)))
      }

      squares.push(Square { x, y })
    }
  }

  squares
}

// Where the scale is, or could go without replacing anything.
pub fn Layout.free_squares(self) -> List<Square> {
  claim every square: Square {
    result.has(square) == (@contains(square) and @at(square) is :nothing | :scale)
  }

  @squares().filter(square => @at(square) is :nothing | :scale)
}

fn Layout.square_of(self, thing: Thing) -> Square {
  claim @contains(result) and @at(result) == thing

  for y, row in @rows {
    if row.find(thing) is some(x) { return Square { x, y } }
  }

  panic("a layout has a cheese and a scale")
}

pub fn Layout.cheese(self) -> Square { @square_of(:cheese) }

pub fn Layout.scale(self) -> Square { @square_of(:scale) }

pub fn Layout.market(self) -> Market {
  rows = @rows.map(row => row.map(thing => if thing == :stall { Tile.stall } else { Tile.cobbles }))
  Market { width: @span(), rows, weather: @weather }
}

pub fn Layout.start(self) -> Scene {
  // It has just what the layout has, and everyone is standing.
  claim result.market.weather == @weather and @at(result.cheese) == :cheese
  claim every square: Square {
    result.market.is_open(square) == (@contains(square) and @at(square) != :stall)
  }

  claim every shopper: Shopper { result.shoppers.has(shopper) == @has_standing(shopper) }

  var shoppers = List<Shopper>()
  squares = @squares()
  for at, square in squares {
    invariant every shopper: Shopper {
      shoppers.has(shopper) == (squares[..at].has(shopper.square) and @has_standing(shopper))
    }

    if @at(square) is :shopper(lean) { shoppers.push(Shopper { square, lean }) }
  }

  Scene.of(@market(), @cheese(), shoppers) else panic("each thing has a square of its own")
}

spec fn Layout.has_standing(self, shopper: Shopper) -> Bool {
  @contains(shopper.square) and @at(shopper.square) == :shopper(shopper.lean) and shopper.rest == 0
}
