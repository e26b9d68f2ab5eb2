// The code that spells out a layout in a link.
part of layout

table symbol(thing: Thing) -> u8 {
  :nothing              => 'o'
  :stall                => 'x'
  :cheese               => 'c'
  :scale                => 's'
  :shopper(:up_left)    => '1'
  :shopper(:up_right)   => '2'
  :shopper(:down_left)  => '3'
  :shopper(:down_right) => '4'
}

table thing_for(byte: u8) -> Thing? {
  'o'  => :nothing
  'x'  => :stall
  'c'  => :cheese
  's'  => :scale
  '1'  => :shopper(:up_left)
  '2'  => :shopper(:up_right)
  '3'  => :shopper(:down_left)
  '4'  => :shopper(:down_right)
  else => none
}

// Such as "own-dry-coo3-2ooo-ooos-oox2".
pub fn Layout.code(self) -> Text {
  claim is_spelled(result, @weather, @rows)

  var code = "own-{@weather.name}"
  for at, row in @rows {
    invariant is_spelled(code, @weather, @rows[..at])

    code.add("-{spell(row)}")
  }

  code
}

// Whether the parts between the code's hyphens are "own", the weather, and then these rows.
spec fn is_spelled(code: [u8], weather: Weather, rows: [List<Thing>]) -> Bool {
  words = code.parts('-')
  words.size == rows.size + 2
    and words[0] == "own"
    and words[1] == weather.name
    and every y, row in rows { words[y + 2] == row.map(symbol) }
}

fn spell(row: [Thing]) -> Text {
  claim result.bytes == row.map(symbol) and not result.bytes.has('-')

  var word = ""
  for thing in row { word.push(symbol(thing)) }
  word
}

pub fn Layout.parse(code: Str) -> Layout? {
  // A code is read as the layout that it spells, and anything else is refused.
  claim every layout: Layout {
    (result == layout) == is_spelled(code, layout.weather, layout.rows)
  }

  words = code.split('-').list()
  ["own", weather, ..] = words else return none
  var rows = Rows()
  for at, word in words[2..] {
    invariant rows.size == at and every y, row in rows { words[y + 2].bytes == row.map(symbol) }

    rows.push(try read_row(word))
  }

  Layout.of(try Weather.from_name(weather), rows)
}

fn read_row(word: Str) -> List<Thing>? {
  claim every row: List<Thing> { (result == row) == (word.bytes == row.map(symbol)) }

  var row = List<Thing>()
  for byte in word.bytes { row.push(try thing_for(byte)) }
  row
}
