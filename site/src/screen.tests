// Reads the drawing back from the page, in the notation of rules/sketch.tests.
import test_tabs { BrowserTab, becomes_true, css, open_tab, wait }

// The pair of numbers in a transform such as "translate(150 250)".
pub fn position_of(tab: BrowserTab, selector: Str) -> (Int, Int) {
  transform = tab.attribute(css(selector), "transform") else panic("{selector} has no transform")
  (_, some(rest)) = transform.cut('(') else panic("{selector} has an odd transform")
  [x, y] =
    rest.cut(')').0.words().list().filter_map(word => word.to_int()) else panic("it isn't a pair")
  (x, y)
}

// The column and row of a piece, which has to be right in the middle of its square.
pub fn square_of(tab: BrowserTab, selector: Str) -> (Int, Int) {
  (x, y) = position_of(tab, selector)
  if x % 100 != 50 or y % 100 != 50 { panic("{selector} is between squares") }
  (x / 100, y / 100)
}

fn shopper_symbol(tab: BrowserTab, selector: Str) -> Text {
  if tab.texts(css("{selector} .rest")).first() is some(rest) { return rest }
  match position_of(tab, "{selector} .mark") {
    (-1, -1) => "↖"
    (1, -1) => "↗"
    (-1, 1) => "↙"
    else => "↘"
  }
}

// The scale is an `S`, unless something is on it.
pub fn drawn(tab: BrowserTab) -> Text {
  var symbols = Map<(Int, Int), Text>()
  symbols[square_of(tab, ".board .scale")] = "S"
  symbols[square_of(tab, ".board .cheese")] = "O"
  for n in 1..=tab.count(css(".board .stall")) {
    symbols[square_of(tab, ".board .stall:nth-child({n})")] = "#"
  }

  for n in 1..=tab.count(css(".board .shopper")) {
    selector = ".board .shopper:nth-child({n})"
    symbols[square_of(tab, selector)] = shopper_symbol(tab, selector)
  }

  span = F64(tab.count(css(".board .flagstone"))).sqrt().to_int() else panic("it isn't square")
  List
    .filled_by(span, y => List.filled_by(span, x => symbols.get((x, y)) else ".").join(" "))
    .join("\n")
}

pub const first_market = """
  . ↙ # . .
  # . . . #
  . . S . .
  O ↘ . . .
  . . . . .
  """

// The rolls so far, and par.
pub fn tally(tab: BrowserTab) -> List<Text> { tab.texts(css(".tally dd")) }

// Presses each key, and gives the picture time to catch up.
pub fn press_all(tab: BrowserTab, keys: Str) {
  for key in keys.words() { tab.press(key) }
  wait(3s)
}

pub fn wait_for_market(tab: BrowserTab) {
  expect becomes_true(10s, () => tab.count(css(".board")) == 1)
}

pub fn open_market(address: Str = "/") -> BrowserTab {
  tab = open_tab(address)
  wait_for_market(tab)
  tab
}

pub fn speech(tab: BrowserTab) -> Text { tab.texts(css(".speech")).join("") }

// Asks for a hint before each roll, and takes it.
pub fn follow_hints(tab: BrowserTab, rolls: Int) {
  for _ in 0..rolls {
    tab.press("h")
    wait(50ms)
    tab.click(css(".hinted"))
  }

  wait(3s)
}
