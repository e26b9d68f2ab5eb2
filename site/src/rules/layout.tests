import random
import ./grid { Direction }
import ./sketch { sketch, sketch_puzzle }
import ./tour { Town }
import ./venue { Level, Venue }

pub fn layout_of(code: Str) -> Layout { Layout.parse(code) else panic("{code} wasn't read") }

// The code of a random layout, which is written without the code that reads it.
pub fn random_code(seed: u32, widest: Int = most_span) -> Text {
  var rng = random.new(seed)
  span = 4 + rng.below(widest - 3)
  var symbols: List<Text> = ["c", "s"]
  for _ in 0..rng.below(min(2 * span, 13)) { symbols.push("{1 + rng.below(4)}") }
  for _ in 0..rng.below(2 * span) { symbols.push("x") }
  symbols.grow_by(span * span - symbols.size, "o")
  rng.shuffle(edit symbols)
  rows = symbols.chunks(span).list().map(row => row.join(""))
  "own-{if rng.below(2) == 0 { "dry" } else { "rainy" }}-{rows.join("-")}"
}

// Like the pins in links.tests, this mustn't be changed to suit the code.
test "each symbol of a code stands for its own thing, on its own square" {
  layout = layout_of("own-rainy-o1xo-2ooc-o3oo-so4o")
  expect sketch(layout.start()) == ". ↖ # .\n↗ . . O\n. ↙ . .\n. . ↘ ."
  expect layout.scale() == Square { x: 0, y: 3 } and layout.start().market.weather == :rainy
}

test "a layout's code is the one that it was read from" (seed: u32) {
  expect layout_of(random_code(seed)).code() == random_code(seed)
}

pub const ill_formed = [
  "own-dry-coo-o1o-oos",
  "own-dry-cooo-o1oo-ooso-ooo",
  "own-dry-coooo-o1ooo-oosoo-ooooo",
  "own-dry-cooc-o1oo-ooso-oooo",
  "own-dry-cooo-o1oo-oooo-oooo",
  "own-dry-cooo-o5oo-ooso-oooo",
  "own-DRY-coo3-2ooo-ooos-oox2",
  "own-dry-c111-1111-1111-11so",
]

test "an ill-formed code is no layout" { expect Layout.parse(each(ill_formed)) is none }

test "a code that's nearly right is no layout" {
  code = each(
    "",
    "own",
    "own-dry",
    "our-dry-coo3-2ooo-ooos-oox2",
    "own-dry-coo3-2ooo-ooos-oox2-",
    "own-dry--coo3-2ooo-ooos-oox2",
    "own-dry-Coo3-2ooo-ooos-oox2",
    "own-dry-ooo3-2ooo-ooos-oox2",
    "own-dry-coo3-2ooo-ooos-soxo",
    "own-dry-coo3-2ooo-ooos-ooé",
    "own-dry-csooooooo{"-ooooooooo".repeat(8)}",
  )

  expect Layout.parse(code) is none
}

test "twelve shoppers and eight rows are allowed" {
  expect layout_of("own-dry-c111-1111-1111-1oso").start().shoppers.size == 12
  expect layout_of("own-dry-csoooooo{"-xxxxxxxx".repeat(7)}").span() == 8
}

test "a copy of any kind of market has its start, its scale and its weather" {
  set_time_limit(2m)
  fresh = Level.all.map(level => Venue.fresh(level, :rainy, 7))
  puzzle = each(Town.all.map(town => Venue.town(town)) + fresh).puzzle()
  layout = Layout.copy_of(puzzle)
  expect sketch(layout.start()) == sketch_puzzle(puzzle).replace("S", ".")
  expect layout.scale() == puzzle.scale and layout.start().market == puzzle.start.market
}

fn played(puzzle: Puzzle, route: [Direction]) -> Game {
  var game = Game(puzzle)
  for direction in route { _ = game.push(direction) }
  game
}

test "no market is made at the start, after a win, or with a shopper on the scale" {
  whey = Venue.town(:whey).puzzle()
  expect Layout.made_from(Game(whey)) == :no_rolls
  expect Layout.made_from(played(whey, [:down, :right, :up, :left])) == :won
  var game = played(whey, [:down, :right, :down, :right, :up, :left])
  for (direction, rest) in [(Direction.up, 2), (Direction.right, 1), (Direction.left, 0)] {
    _ = game.push(direction)
    expect game.scene().shoppers.any(it => it.square == whey.scale and it.rest == rest)
    expect Layout.made_from(game) == :shopper_on_scale
  }
}

// The code of a position, a square at a time. Two things on one square make their row too long.
fn code_by_hand(scene: Scene, scale: Square) -> Text {
  var code = "own-{scene.market.weather.name}"
  for square in scene.market.squares() {
    var things = ""
    if not scene.market.is_open(square) { things.add("x") }
    if square == scene.cheese { things.add("c") }
    if square == scale { things.add("s") }
    for it in scene.shoppers {
      if it.square == square { things.add("{Int(it.lean) + 1}") }
    }

    code.add("{if square.x == 0 { "-" } else { "" }}{if things == "" { "o" } else { things }}")
  }

  code
}

test "all through random games in every town, the market that's made has each piece in its place" {
  set_time_limit(2m)
  town = each(Town.all)
  var game = Game(Venue.town(town).puzzle()), rng = random.new(town.number())
  for _ in 0..400 {
    if game.is_won() or game.rolls.size == 30 { game.restart() }
    if game.push(Direction.all[rng.below(4)]) is none { continue }
    made: Layout? = if Layout.made_from(game) is :made(layout) { layout } else { none }
    expect made == Layout.parse(code_by_hand(game.scene(), game.puzzle.scale))
  }
}
