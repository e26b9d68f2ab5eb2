// A home-made market as it starts, and the code that spells it out in a link.
import ./grid { Square }
import ./market { Market, Tile, Weather }
import ./puzzle { Puzzle }
import ./scene { Lean, Scene, Shopper }

pub const least_span = 4
pub const most_span = 8
pub const most_shoppers = 12

pub type Thing = nothing | stall | cheese | scale | shopper(Lean)

pub type Rows = List<List<Thing>>

// Each square holds one Thing, so nothing can share it.
pub type Layout { pub readonly weather: Weather, pub readonly rows: Rows }
  claim is_well_formed(@rows)

fn is_well_formed(rows: Rows) -> Bool {
  least_span <= rows.size <= most_span
    and rows.all(row => row.size == rows.size)
    and rows.sum(row => row.count(thing => thing == :cheese)) == 1
    and rows.sum(row => row.count(thing => thing == :scale)) == 1
    and count_shoppers(rows) <= most_shoppers
}

pub fn count_shoppers(rows: Rows) -> Int {
  rows.sum(row => row.count(thing => thing is :shopper(_)))
}

pub fn Layout.of(weather: Weather, take rows: Rows) -> Layout? {
  if is_well_formed(rows) { Layout { weather, rows } } else { none }
}

pub fn Layout.span(self) -> Int { @rows.size }

pub fn Layout.contains(self, square: Square) -> Bool {
  0 <= square.x < @span() and 0 <= square.y < @span()
}

pub fn Layout.at(self, square: Square) -> Thing {
  require @contains(square)

  @rows[square.y][square.x]
}

fn Layout.square_of(self, thing: Thing) -> Square {
  claim @contains(result) and @at(result) == thing

  for y, row in @rows {
    if row.find(thing) is some(x) { return Square { x, y } }
  }

  panic("a layout has a cheese and a scale")
}

pub fn Layout.cheese(self) -> Square { @square_of(:cheese) }

pub fn Layout.scale(self) -> Square { @square_of(:scale) }

pub fn Layout.market(self) -> Market {
  rows = @rows.map(row => row.map(thing => if thing == :stall { Tile.stall } else { Tile.cobbles }))
  Market { width: @span(), rows, weather: @weather }
}

pub fn Layout.start(self) -> Scene {
  var shoppers = List<Shopper>()
  for y, row in @rows {
    for x, thing in row {
      if thing is :shopper(lean) { shoppers.push(Shopper { square: Square { x, y }, lean }) }
    }
  }

  Scene.of(@market(), @cheese(), shoppers) else panic("each thing has a square of its own")
}

// Every market that the page offers is within a layout's limits, with nobody on its scale.
pub fn Layout.copy_of(puzzle: Puzzle) -> Layout {
  start = puzzle.start
  var rows = start.market.rows.map(row => row.map(thing_on))
  rows[start.cheese.y][start.cheese.x] = :cheese
  rows[puzzle.scale.y][puzzle.scale.x] = :scale
  for it in start.shoppers { rows[it.square.y][it.square.x] = :shopper(it.lean) }
  Layout.of(start.market.weather, rows) else panic("the market doesn't fit the builder")
}

fn thing_on(tile: Tile) -> Thing {
  if tile == :stall { :stall } else { :nothing }
}

table symbol(thing: Thing) -> Str {
  :nothing              => "o"
  :stall                => "x"
  :cheese               => "c"
  :scale                => "s"
  :shopper(:up_left)    => "1"
  :shopper(:up_right)   => "2"
  :shopper(:down_left)  => "3"
  :shopper(:down_right) => "4"
}

table thing_for(byte: u8) -> Thing? {
  'o'  => :nothing
  'x'  => :stall
  'c'  => :cheese
  's'  => :scale
  '1'  => :shopper(:up_left)
  '2'  => :shopper(:up_right)
  '3'  => :shopper(:down_left)
  '4'  => :shopper(:down_right)
  else => none
}

// Such as "own-dry-coo3-2ooo-ooos-oox2".
pub fn Layout.code(self) -> Text {
  var code = "own-{@weather.name}"
  for row in @rows { code.add("-{spell(row)}") }
  code
}

fn spell(row: [Thing]) -> Text {
  var word = ""
  for thing in row { word.add(symbol(thing)) }
  word
}

pub fn Layout.parse(code: Str) -> Layout? {
  words = code.split('-').list()
  ["own", weather, ..] = words else return none
  var rows = Rows()
  for word in words[2..] { rows.push(try read_row(word)) }
  Layout.of(try Weather.from_name(weather), rows)
}

fn read_row(word: Str) -> List<Thing>? {
  var row = List<Thing>()
  for byte in word.bytes { row.push(try thing_for(byte)) }
  row
}
