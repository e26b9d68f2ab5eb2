// The picture's units. Each piece is drawn round its own origin, and then moved to its square.
import ../rules/grid { Square }

pub const square_size = 100.0
pub const wall_width = 36.0

// Where the middle of a column or a row is. A piece in motion is between two of them.
pub fn middle(position: F64) -> F64 { (position + 0.5) * square_size }

pub fn move_to(x: F64, y: F64) -> Text { "translate({middle(x).round()} {middle(y).round()})" }

pub fn move_to_square(square: Square) -> Text { move_to(F64(square.x), F64(square.y)) }
