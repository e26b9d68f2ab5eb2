// A home-made market as it starts, and the code that spells it out in a link.
import ./game { Game }
import ./grid { Square }
import ./market { Market, Tile, Weather }
import ./puzzle { Puzzle }
import ./scene { Lean, Scene, Shopper }

pub const least_span = 4
pub const most_span = 8
pub const most_shoppers = 12

pub type Thing = nothing | stall | cheese | scale | shopper(Lean)

pub type Rows = List<List<Thing>>

// Each square holds one Thing, so nothing can share it.
pub type Layout { pub readonly weather: Weather, pub readonly rows: Rows }
  claim is_well_formed(@rows)

fn is_well_formed(rows: Rows) -> Bool {
  least_span <= rows.size <= most_span
    and rows.all(row => row.size == rows.size)
    and rows.sum(row => row.count(thing => thing == :cheese)) == 1
    and rows.sum(row => row.count(thing => thing == :scale)) == 1
    and count_shoppers(rows) <= most_shoppers
}

pub fn count_shoppers(rows: Rows) -> Int {
  rows.sum(row => row.count(thing => thing is :shopper(_)))
}

pub fn Layout.of(weather: Weather, take rows: Rows) -> Layout? {
  if is_well_formed(rows) { Layout { weather, rows } } else { none }
}

pub fn Layout.span(self) -> Int { @rows.size }

pub fn Layout.contains(self, square: Square) -> Bool {
  0 <= square.x < @span() and 0 <= square.y < @span()
}

pub fn Layout.at(self, square: Square) -> Thing {
  require @contains(square)

  @rows[square.y][square.x]
}

// These are in reading order.
fn Layout.squares(self) -> List<Square> {
  claim every square: Square { result.has(square) == @contains(square) }

  var squares = List<Square>()
  for y in 0..@span() {
    for x in 0..@span() {
      invariant every square: Square {
        squares.has(square)
          == (@contains(square) and (square.y < y or (square.y == y and square.x < x)))
      }

      squares.push(Square { x, y })
    }
  }

  squares
}

// Where the scale is, or could go without replacing anything.
pub fn Layout.free_squares(self) -> List<Square> {
  claim every square: Square {
    result.has(square) == (@contains(square) and @at(square) is :nothing | :scale)
  }

  @squares().filter(square => @at(square) is :nothing | :scale)
}

fn Layout.square_of(self, thing: Thing) -> Square {
  claim @contains(result) and @at(result) == thing

  for y, row in @rows {
    if row.find(thing) is some(x) { return Square { x, y } }
  }

  panic("a layout has a cheese and a scale")
}

pub fn Layout.cheese(self) -> Square { @square_of(:cheese) }

pub fn Layout.scale(self) -> Square { @square_of(:scale) }

pub fn Layout.market(self) -> Market {
  rows = @rows.map(row => row.map(thing => if thing == :stall { Tile.stall } else { Tile.cobbles }))
  Market { width: @span(), rows, weather: @weather }
}

pub fn Layout.start(self) -> Scene {
  // It has just what the layout has, and everyone is standing.
  claim result.market.weather == @weather and @at(result.cheese) == :cheese
  claim every square: Square {
    result.market.is_open(square) == (@contains(square) and @at(square) != :stall)
  }

  claim every shopper: Shopper { result.shoppers.has(shopper) == @has_standing(shopper) }

  var shoppers = List<Shopper>()
  squares = @squares()
  for at, square in squares {
    invariant every shopper: Shopper {
      shoppers.has(shopper) == (squares[..at].has(shopper.square) and @has_standing(shopper))
    }

    if @at(square) is :shopper(lean) { shoppers.push(Shopper { square, lean }) }
  }

  Scene.of(@market(), @cheese(), shoppers) else panic("each thing has a square of its own")
}

spec fn Layout.has_standing(self, shopper: Shopper) -> Bool {
  @contains(shopper.square) and @at(shopper.square) == :shopper(shopper.lean) and shopper.rest == 0
}

pub fn Layout.copy_of(puzzle: Puzzle) -> Layout {
  Layout.of_scene(puzzle.start, puzzle.scale) else panic("nothing starts on the scale")
}

// The market that starts where this game has got to.
pub fn Layout.made_from(game: Game) -> Layout? {
  spec is_covered = game.scene().shoppers.any(it => it.square == game.puzzle.scale)
  claim (result is none) == (game.rolls.is_empty() or game.is_won() or is_covered)
  claim if result is some(layout) { layout.shows(game.scene(), game.puzzle.scale) }

  if game.rolls.is_empty() { none } else { Layout.of_scene(game.scene(), game.puzzle.scale) }
}

// It's none if the cheese or a shopper is on the scale, since one of the two would be lost.
fn Layout.of_scene(scene: Scene, scale: Square) -> Layout? {
  require scene.market.is_open(scale)
  claim (result is none) == (scene.cheese == scale or scene.is_taken(scale))
  claim if result is some(layout) { layout.shows(scene, scale) }

  if scene.cheese == scale or scene.is_taken(scale) { return none }
  rows = List.filled_by(scene.market.height(), y => {
    List.filled_by(scene.market.width, x => thing_on(Square { x, y }, scene, scale))
  })

  // Every market that the page offers is within a layout's limits.
  Layout.of(scene.market.weather, rows) else panic("the market doesn't fit the builder")
}

fn thing_on(square: Square, scene: Scene, scale: Square) -> Thing {
  if square == scene.cheese { return :cheese }
  if square == scale { return :scale }
  if scene.shoppers.first_where(it => it.square == square) is some(shopper) {
    return :shopper(shopper.lean)
  }

  if scene.market.is_open(square) { :nothing } else { :stall }
}

// Whether it has the scene's size and weather, and each square has just what it has there.
spec fn Layout.shows(self, scene: Scene, scale: Square) -> Bool {
  @weather == scene.market.weather
    and @span() == scene.market.width
    and @span() == scene.market.height()
    and every square: Square {
      if @contains(square) {
        (@at(square) == :cheese) == (square == scene.cheese)
          and (@at(square) == :scale) == (square == scale)
          and (@at(square) == :stall) == not scene.market.is_open(square)
          and every lean: Lean {
            (@at(square) == :shopper(lean)) == has_shopper(scene, square, lean)
          }
      }
    }
}

spec fn has_shopper(scene: Scene, square: Square, lean: Lean) -> Bool {
  scene.shoppers.any(it => it.square == square and it.lean == lean)
}

// When a market that was made from a game is played, no piece has been lost, added or moved.
pub proof fn every_piece_stays_put(game: Game, layout: Layout) {
  require Layout.made_from(game) == layout

  spec was = game.scene()
  claim if layout.scale() returns scale { scale == game.puzzle.scale }
  claim if layout.start() returns start {
    start.cheese == was.cheese
      and (every square: Square { start.market.is_open(square) == was.market.is_open(square) })
      and (every it in was.shoppers { start.shoppers.has(Shopper { ..it, rest: 0 }) })
      and (every it in start.shoppers { has_shopper(was, it.square, it.lean) })
  }
}

table symbol(thing: Thing) -> u8 {
  :nothing              => 'o'
  :stall                => 'x'
  :cheese               => 'c'
  :scale                => 's'
  :shopper(:up_left)    => '1'
  :shopper(:up_right)   => '2'
  :shopper(:down_left)  => '3'
  :shopper(:down_right) => '4'
}

table thing_for(byte: u8) -> Thing? {
  'o'  => :nothing
  'x'  => :stall
  'c'  => :cheese
  's'  => :scale
  '1'  => :shopper(:up_left)
  '2'  => :shopper(:up_right)
  '3'  => :shopper(:down_left)
  '4'  => :shopper(:down_right)
  else => none
}

// Such as "own-dry-coo3-2ooo-ooos-oox2".
pub fn Layout.code(self) -> Text {
  claim is_spelled(result, @weather, @rows)

  var code = "own-{@weather.name}"
  for at, row in @rows {
    invariant is_spelled(code, @weather, @rows[..at])

    code.add("-{spell(row)}")
  }

  code
}

// Whether the parts between the code's hyphens are "own", the weather, and then these rows.
spec fn is_spelled(code: [u8], weather: Weather, rows: [List<Thing>]) -> Bool {
  words = code.parts('-')
  words.size == rows.size + 2
    and words[0] == "own"
    and words[1] == weather.name
    and every y, row in rows { words[y + 2] == row.map(symbol) }
}

fn spell(row: [Thing]) -> Text {
  claim result.bytes == row.map(symbol) and not result.bytes.has('-')

  var word = ""
  for thing in row { word.push(symbol(thing)) }
  word
}

pub fn Layout.parse(code: Str) -> Layout? {
  // A code is read as the layout that it spells, and anything else is refused.
  claim every layout: Layout {
    (result == layout) == is_spelled(code, layout.weather, layout.rows)
  }

  words = code.split('-').list()
  ["own", weather, ..] = words else return none
  var rows = Rows()
  for at, word in words[2..] {
    invariant rows.size == at and every y, row in rows { words[y + 2].bytes == row.map(symbol) }

    rows.push(try read_row(word))
  }

  Layout.of(try Weather.from_name(weather), rows)
}

fn read_row(word: Str) -> List<Thing>? {
  claim every row: List<Thing> { (result == row) == (word.bytes == row.map(symbol)) }

  var row = List<Thing>()
  for byte in word.bytes { row.push(try thing_for(byte)) }
  row
}
