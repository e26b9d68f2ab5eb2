// Squares and directions. x grows to the right and y grows downward, as they do on the screen.
import json { Json }

pub table Direction | dx: Int | dy: Int {
  up                | 0       | -1
  right             | 1       | 0
  down              | 0       | 1
  left              | -1      | 0
}

Direction is Json

pub fn Direction.is_vertical(self) -> Bool { self is :up | :down }

pub table opposite(direction: Direction) -> Direction {
  :up    => :down
  :right => :left
  :down  => :up
  :left  => :right
}

pub const max_span = 12

// The wall round a market has squares too, at -1 and just past the last row and column.
pub type Coordinate = Int where -1 <= it <= max_span

pub data Square { x: Coordinate, y: Coordinate }

pub fn Square.step(self, direction: Direction, count: Int = 1) -> Square {
  match direction {
    :up => Square { x: @x, y: @y - count }
    :right => Square { x: @x + count, y: @y }
    :down => Square { x: @x, y: @y + count }
    :left => Square { x: @x - count, y: @y }
  }
}

// How much further in this direction `other` is, whichever line it's on. It's negative if `other`
// is behind.
pub fn Square.lead(self, other: Square, direction: Direction) -> Int {
  match direction {
    :up => @y - other.y
    :right => other.x - @x
    :down => other.y - @y
    :left => @x - other.x
  }
}

// Whether `other` is in the same row, or in the same column if the direction is vertical.
pub fn Square.is_in_line(self, other: Square, direction: Direction) -> Bool {
  if direction.is_vertical() { other.x == @x } else { other.y == @y }
}

// Whether `other` is straight ahead, and from `nearest` to `furthest` steps away.
pub fn Square.sees(self, other: Square, direction: Direction, nearest: Int, furthest: Int) -> Bool {
  @is_in_line(other, direction) and nearest <= @lead(other, direction) <= furthest
}

// The direction that leads straight to `other`, if there is one.
pub fn Square.direction_to(self, other: Square) -> Direction? {
  Direction.all.first_where(direction => @sees(other, direction, 1, max_span + 1))
}

// The other claims use these helpers, so a slip in one would be in the code and its claim alike.
// This ties each to the table of directions, which the drawings use.
pub proof fn helpers_follow_the_table(
  from: Square,
  other: Square,
  direction: Direction,
  steps: Int,
) {
  spec dx = other.x - from.x
  spec dy = other.y - from.y
  spec is_there = dx == direction.dx * steps and dy == direction.dy * steps
  claim from.sees(other, direction, steps, steps) == is_there
  claim if is_there { from.step(direction, steps) == other }
  claim from.lead(other, direction) == dx * direction.dx + dy * direction.dy
  claim direction.is_vertical() == (direction.dx == 0)
  claim opposite(direction).dx == -direction.dx and opposite(direction).dy == -direction.dy
}
