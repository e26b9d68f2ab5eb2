// The picture's units. Each piece is drawn round its own origin, and then moved to its square.
import ../rules/grid { Coordinate, Square }
import ../rules/market { Market }

pub const square_size = 100.0
pub const wall_width = 36.0

// Where the middle of a column or a row is. A piece in motion is between two of them.
pub fn middle(position: F64) -> F64 { (position + 0.5) * square_size }

pub fn move_to(x: F64, y: F64) -> Text { "translate({middle(x).round()} {middle(y).round()})" }

pub fn move_to_square(square: Square) -> Text { move_to(F64(square.x), F64(square.y)) }

// The length of a side of the picture, with its two walls.
pub fn extent(squares: Int) -> F64 { F64(squares) * square_size + 2.0 * wall_width }

// The square that's these fractions of the way across and down the picture.
pub fn square_at(market: Market, across: F64, down: F64) -> Square? {
  Square { x: try coordinate_at(across, market.width), y: try coordinate_at(down, market.height()) }
}

fn coordinate_at(fraction: F64, squares: Int) -> Coordinate? {
  Coordinate.of(try ((fraction * extent(squares) - wall_width) / square_size).floor().to_int())
}
