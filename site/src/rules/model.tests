// Compares rolls with a slow and plain model, which shares no code with them. It works on a grid of
// symbols, and only knows how to roll to the right, so the grid is turned to suit.
import random
import ./grid { Direction }
import ./market { Weather }
import ./roll { roll }
import ./scene { Scene }
import ./sketch { sketched }

// `prefers` has the two sides of a shopper's badge, in the grid as it was before any turning.
type Cell = empty | stall | cheese | person(prefers: (Direction, Direction), rest: Int)
type Grid = List<List<Cell>>

const span = 6

fn grid_of(scene: Scene) -> Grid {
  var grid = scene.market.rows.map(row => row.map(tile => if tile == :stall {
    Cell.stall
  } else {
    Cell.empty
  }))

  grid[scene.cheese.y][scene.cheese.x] = :cheese
  for it in scene.shoppers {
    grid[it.square.y][it.square.x] = :person((it.lean.vertical, it.lean.horizontal), it.rest)
  }

  grid
}

fn turned_clockwise(grid: Grid, times: Int) -> Grid {
  if times == 0 { return grid }
  turned_clockwise(
    List.filled_by(span, y => List.filled_by(span, x => grid[span - 1 - x][y])),
    times - 1,
  )
}

// The rows of column x that lie between row y and a stall or the wall, nearest first.
fn rows_beside(grid: Grid, x: Int, y: Int, step: Int) -> List<Int> {
  if not (0 <= y + step < span) or grid[y + step][x] == :stall { return [] }
  [y + step] + rows_beside(grid, x, y + step, step)
}

fn room(grid: Grid, x: Int, y: Int, step: Int) -> Int {
  rows_beside(grid, x, y, step).count(row => grid[row][x] == :empty)
}

fn shove(edit grid: Grid, x: Int, y: Int, step: Int) {
  if grid[y + step][x] != :empty { shove(edit grid, x, y + step, step) }
  grid[y + step][x] = grid[y][x]
  grid[y][x] = :empty
}

// `top` is the direction that has been turned to point up.
fn roll_right(edit grid: Grid, top: Direction, weather: Weather) -> Bool {
  y = grid.find_where(row => row.has(:cheese)) else panic("there's no cheese")
  start = grid[y].find(:cheese) else panic("there's no cheese")
  for x in start + 1..span {
    if grid[y][x] is :person(prefers, 0) {
      grid[y][x] = :person(prefers, 3)
      (above, below) = (room(grid, x, y, -1), room(grid, x, y, 1))
      step = if above > below or (above == below and (prefers.0 == top or prefers.1 == top)) {
        -1
      } else {
        1
      }

      leaps = min(max(above, below), if weather == :dry { 1 } else { span })
      for leap in 0..leaps { shove(edit grid, x, y + leap * step, step) }
    }

    if grid[y][x] != :empty { break }
    grid[y].swap(x - 1, x)
  }

  grid[y][start] != :cheese
}

fn model_roll(before: Grid, direction: Direction, weather: Weather) -> Grid? {
  (turns, top) = match direction {
    :right => (0, Direction.up)
    :up => (1, Direction.left)
    :left => (2, Direction.down)
    :down => (3, Direction.right)
  }

  var grid = turned_clockwise(before, turns)
  if not roll_right(edit grid, top, weather) { return none }
  turned_clockwise(grid, 4 - turns).map(row => row.map(counted_down))
}

fn counted_down(cell: Cell) -> Cell {
  if cell is :person(prefers, rest) { :person(prefers, max(rest - 1, 0)) } else { cell }
}

test "rolls through a crowd match the model" (seed: u32, weather: Weather) {
  var rng = random.new(seed)
  choices: List<Text> = [".", ".", ".", ".", ".", ".", "#", "↖", "↗", "↙", "↘"]
  var symbols = List.filled_by(span * span, _ => choices[rng.below(choices.size)])
  symbols[rng.below(symbols.size)] = "O"
  var scene =
    sketched(symbols.chunks(span).list().map(row => row.join(" ")).join("\n"), weather: weather)

  for _ in 0..20 {
    direction = Direction.all[rng.below(4)]
    done = roll(scene, direction)
    expect done.map(it => grid_of(it.after)) == model_roll(grid_of(scene), direction, weather)
    if done is some(it) { scene = it.after }
  }
}
