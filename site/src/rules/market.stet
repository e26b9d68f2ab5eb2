// The parts of a market that never move: its wall, its stalls and its weather.
import ./grid { Direction, Square, max_span }

pub type Tile = cobbles | stall

// In the rain a diver skids as far as there's room, and otherwise lands on the next square.
pub type Weather = dry | rainy

pub data Market { width: Size, rows: List<List<Tile>>, weather: Weather }
  where width <= max_span and rows.size <= max_span

pub fn Market.height(self) -> Int { @rows.size }

pub fn Market.contains(self, square: Square) -> Bool {
  0 <= square.x < @width and 0 <= square.y < @rows.size
}

// Whether the square is inside the wall, and has no stall on it.
pub fn Market.is_open(self, square: Square) -> Bool {
  // "Nobody leaves the market" rests on this.
  claim if result {
    0 <= square.x < @width and 0 <= square.y < @rows.size and @rows[square.y][square.x] != :stall
  }

  @contains(square) and @rows[square.y].get(square.x) == :cobbles
}

// How many squares lie between `from` and the first stall or wall in this direction.
pub fn Market.open_run(self, from: Square, direction: Direction) -> Int {
  require @contains(from)
  claim result >= 0 and not @is_open(from.step(direction, result + 1))
  claim every square: Square {
    if from.sees(square, direction, 1, result) { @is_open(square) }
  }

  var length = 0
  while @is_open(from.step(direction, length + 1)) { length += 1 }
  length
}

// Every square inside the wall, in reading order.
pub fn Market.squares(self) -> List<Square> {
  List.filled_by(@width * @rows.size, i => Square { x: i % @width, y: i / @width })
}
