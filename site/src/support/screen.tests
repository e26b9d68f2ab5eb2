// Reads back what the page shows and keeps.
import test_tabs { BrowserTab, css }

// The pair of numbers in a transform such as "translate(150 250)".
pub fn transform_of(tab: BrowserTab, selector: Str) -> (Int, Int) {
  transform = tab.attribute(css(selector), "transform") else panic("{selector} has no transform")
  (_, some(rest)) = transform.cut('(') else panic("{selector} has an odd transform")
  [x, y] =
    rest.cut(')').0.words().list().filter_map(word => word.to_int()) else panic("it isn't a pair")
  (x, y)
}

// The column and row of a piece, which has to be right in the middle of its square.
pub fn square_of(tab: BrowserTab, selector: Str) -> (Int, Int) {
  (x, y) = transform_of(tab, selector)
  if x % 100 != 50 or y % 100 != 50 { panic("{selector} is between squares") }
  (x / 100, y / 100)
}

fn shopper_symbol(tab: BrowserTab, selector: Str) -> Text {
  if tab.texts(css("{selector} .rest")).first() is some(rest) { return rest }
  match transform_of(tab, "{selector} .shopper-badge") {
    (-1, -1) => "↖"
    (1, -1) => "↗"
    (-1, 1) => "↙"
    else => "↘"
  }
}

// How many squares the market has on a side.
pub fn span(tab: BrowserTab) -> Int {
  F64(tab.count(css(".board .flagstone"))).sqrt().to_int() else panic("it isn't square")
}

// The market in the notation of rules/sketch.tests. The scale is an `S`, unless something is on it.
pub fn drawn(tab: BrowserTab) -> Text {
  var symbols = Map<(Int, Int), Text>()
  symbols[square_of(tab, ".board .scale")] = "S"
  symbols[square_of(tab, ".board .cheese")] = "O"
  for n in 1..=tab.count(css(".board .stall")) {
    symbols[square_of(tab, ".board .stall:nth-child({n})")] = "#"
  }

  for n in 1..=tab.count(css(".board .shopper")) {
    selector = ".board .shopper:nth-child({n})"
    symbols[square_of(tab, selector)] = shopper_symbol(tab, selector)
  }

  side = span(tab)
  List
    .filled_by(side, y => List.filled_by(side, x => symbols.get((x, y)) else ".").join(" "))
    .join("\n")
}

// The market in the words that a screen reader says.
pub fn description(tab: BrowserTab) -> Text { tab.name_of(css(".board")) }

// The rolls so far, and par.
pub fn tally(tab: BrowserTab) -> List<Text> { tab.texts(css(".tally dd")) }

pub fn rolls(tab: BrowserTab) -> Text { tally(tab)[0] }

// Whether the game has this many rolls, with the cheese on a square such as "A4".
pub fn is_at(tab: BrowserTab, count: Int, name: Str) -> Bool {
  rolls(tab) == "{count}" and description(tab).contains("Cheese: {name}")
}

pub fn speech(tab: BrowserTab) -> Text { tab.texts(css(".speech")).join("") }

pub fn all_that_is_kept(tab: BrowserTab) -> List<(Text, Text?)> {
  tab.stored_keys(:local).sorted().map(key => (key, tab.stored(:local, key)))
}

pub const on_show = [".board", ".tally, .helped, .standing > *", ".speech", ".desk button"]

// The parts that a player would have to scroll to.
pub fn out_of_sight(tab: BrowserTab, width: Int, height: Int) -> List<Text> {
  var parts = List<Text>()
  if tab.overflows_horizontally(css("html")) { parts.push("the page's side") }
  for selector in on_show {
    is_inside = tab.bounding_boxes(css(selector)).all(box => {
      0.0 <= box.x <= F64(width) - box.width and 0.0 <= box.y <= F64(height) - box.height
    })

    if not is_inside { parts.push(selector) }
  }

  parts
}
