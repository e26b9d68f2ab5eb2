// Keys and buttons that are used while a press on the market is under way.
import test_tabs { BrowserTab, css, wait }
import ./support/opening { open_market }
import ./support/screen { description, rolls, speech, square_of }
import ./support/steps { press_all }

with test_tabs

// The place on the stage that's some pixels from the middle of the market.
fn place(tab: BrowserTab, dx: F64, dy: F64) -> (F64, F64) {
  stage = tab.bounding_box(css(".stage"))
  (stage.width / 2.0 + dx, stage.height / 2.0 + dy)
}

fn point(tab: BrowserTab, dx: F64, dy: F64) {
  (x, y) = place(tab, dx, dy)
  tab.point_at(css(".stage"), x, y)
}

fn drag_down(tab: BrowserTab) {
  point(tab, 0.0, 0.0)
  tab.pointer_down()
  point(tab, 0.0, 100.0)
}

fn is_at(tab: BrowserTab, count: Int, square: Str) -> Bool {
  rolls(tab) == "{count}" and description(tab).contains("Cheese: {square}")
}

test "a swipe that's brought back after a key makes no roll of its own" {
  set_time_limit(2m)
  tab = open_market("/?market=whey")
  key = each("h", "z", "r", "shift+right", "right")
  drag_down(tab)
  press_all(tab, key)
  point(tab, 0.0, 0.0)
  tab.pointer_up()
  expect if key == "right" { is_at(tab, 1, "E2") } else { is_at(tab, 0, "A2") }
  expect speech(tab).starts_with("Between ourselves: roll down.") == (key == "h")
}

test "nor does one that goes on after a key, but the next swipe does" {
  tab = open_market("/?market=whey")
  drag_down(tab)
  press_all(tab, "h")
  point(tab, 0.0, 200.0)
  tab.pointer_up()
  expect is_at(tab, 0, "A2")
  drag_down(tab)
  tab.pointer_up()
  expect is_at(tab, 1, "A3")
}

type Pointer = mouse | finger

fn hold(tab: BrowserTab, pointer: Pointer) {
  if pointer == :mouse {
    point(tab, 0.0, 0.0)
    tab.pointer_down()
  } else {
    (x, y) = place(tab, 0.0, 0.0)
    tab.finger_down(css(".stage"), x, y)
  }
}

fn slide(tab: BrowserTab, pointer: Pointer, dx: F64, dy: F64) {
  if pointer == :mouse { return point(tab, dx, dy) }
  (x, y) = place(tab, dx, dy)
  tab.finger_move(css(".stage"), x, y)
}

fn let_go(tab: BrowserTab, pointer: Pointer) {
  if pointer == :mouse { tab.pointer_up() } else { tab.finger_up() }
}

fn seen(tab: BrowserTab) -> (Text, (Int, Int)?) {
  landing = ".ghost.landing"
  (tab.screen(), if tab.count(css(landing)) == 1 { square_of(tab, landing) } else { none })
}

// How far down the press has gone when the key comes, and where it then goes. The last ends off
// the market.
const presses = [
  (0.0, none),
  (0.0, some((100.0, 0.0))),
  (100.0, none),
  (100.0, some((0.0, 0.0))),
  (100.0, some((-400.0, 100.0))),
]

test "a key in the middle of any press does just what it does for a player with no pointer" {
  set_time_limit(2m)
  pointing = open_market("/?market=whey", effects: :still)
  typing = open_market("/?market=whey", effects: :still, browser: "another")
  pointer = each(Pointer.all)
  keys = each(
    "z shift+z ctrl+z",
    "r shift+r",
    "h shift+h",
    "up shift+up",
    "down shift+down",
    "left shift+left",
    "right shift+right d",
  )
  for chord in keys.words() {
    for (reach, ending) in presses {
      // From A3, a click in the middle of the market would roll the cheese.
      for tab in [pointing, typing] {
        for step in ["r", "down"] { tab.press(step) }
      }

      hold(pointing, pointer)
      if reach > 0.0 { slide(pointing, pointer, 0.0, reach) }
      for tab in [pointing, typing] { tab.press(chord) }
      if ending is some((dx, dy)) { slide(pointing, pointer, dx, dy) }
      let_go(pointing, pointer)
      wait(600ms)
      expect seen(pointing) == seen(typing)
    }
  }
}

type Meddling = hover_on_market | hover_on_arrow | enter_on_arrow | enter_on_hint | other_key

test "a swipe that's brought back makes no roll, whatever else happens meanwhile" {
  set_time_limit(2m)
  tab = open_market("/?market=whey", effects: :still)
  hold(tab, :finger)
  slide(tab, :finger, 0.0, 100.0)
  match each(Meddling.all) {
    :hover_on_market => point(tab, 50.0, 50.0)
    :hover_on_arrow => tab.hover("Roll right")
    :enter_on_arrow => tab.press_in("Roll left", "enter")
    :enter_on_hint => tab.press_in("Hint", "enter")
    :other_key => tab.press("q")
  }

  slide(tab, :finger, 0.0, 0.0)
  let_go(tab, :finger)
  expect is_at(tab, 0, "A2")
}
