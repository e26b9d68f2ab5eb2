// The roll that the player has asked to preview, by a key or by pointing.
import ./play
import ./rules/grid { Direction, Square }

type Aim = nowhere | toward(Direction) | over(Square)

var aim = Aim.nowhere

pub live direction: Direction? = match @aim {
  :nowhere => none
  :toward(way) => way
  :over(square) => way_to(square)
}

// It's none unless the square is in the cheese's row or column.
pub fn way_to(square: Square) -> Direction? { (try play.game).scene().cheese.direction_to(square) }

pub fn look(way: Direction) { @aim = :toward(way) }

pub fn look_over(square: Square) { @aim = :over(square) }

pub fn look_away() { @aim = :nowhere }

// A preview that a key asked for outlasts the pointer.
pub fn move_out() {
  if @aim is :over(_) { look_away() }
}
