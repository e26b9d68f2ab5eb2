// Swipes on the market, and the keys and buttons that are used while one is under way.
import test_tabs { BrowserTab, css, wait }
import ./support/opening { open_market }
import ./support/pointing { Pointer, Spot, hold, let_go, middle_of, point, spot_at, trace_out }
import ./support/samples { first_market }
import ./support/screen { drawn, is_at, rolls, speech, square_of, tally }
import ./support/steps { press_all }

with test_tabs

test "a swipe previews until it's let go, and one that's brought back does nothing" {
  tab = open_market(phone: (1280, 800))
  start = spot_at(tab, 2.0, 2.0)
  hold(tab, start, pointer: :finger)
  point(tab, spot_at(tab, 2.8, 2.1), pointer: :finger)
  expect square_of(tab, ".ghost.landing") == (4, 3)
  point(tab, spot_at(tab, 2.05, 2.0), pointer: :finger)
  let_go(tab, pointer: :finger)
  expect tab.count(css(".preview")) == 0 and rolls(tab) == "0"

  trace_out(tab, [start, spot_at(tab, 1.9, 1.2)], pointer: :finger)
  wait(2s)
  expect square_of(tab, ".board .cheese") == (0, 2) and rolls(tab) == "1"
}

// Begins a swipe down from the middle of the market, and returns that spot.
fn drag_down(tab: BrowserTab, pointer: Pointer = :mouse) -> Spot {
  start = middle_of(tab, "C3")
  hold(tab, start, pointer: pointer)
  point(tab, start.plus(0.0, 100.0), pointer: pointer)
  start
}

test "a swipe that's brought back after a key makes no roll of its own" {
  set_time_limit(2m)
  tab = open_market("/?market=whey")
  key = each("h", "z", "r", "shift+right", "right")
  start = drag_down(tab)
  press_all(tab, key)
  point(tab, start)
  let_go(tab)
  expect if key == "right" { is_at(tab, 1, "E2") } else { is_at(tab, 0, "A2") }
  expect speech(tab).starts_with("Between ourselves: roll down.") == (key == "h")
}

test "a swipe that goes on after a key makes no roll, but the next swipe does" {
  tab = open_market("/?market=whey")
  start = drag_down(tab)
  press_all(tab, "h")
  point(tab, start.plus(0.0, 200.0))
  let_go(tab)
  expect is_at(tab, 0, "A2")
  _ = drag_down(tab)
  let_go(tab)
  expect is_at(tab, 1, "A3")
}

fn seen(tab: BrowserTab) -> (Text, (Int, Int)?) {
  landing = ".ghost.landing"
  (tab.screen(), if tab.count(css(landing)) == 1 { square_of(tab, landing) } else { none })
}

// How far down the press has gone when the key comes, and where it then goes. The last ends off
// the market.
const presses = [
  (0.0, none),
  (0.0, some((100.0, 0.0))),
  (100.0, none),
  (100.0, some((0.0, 0.0))),
  (100.0, some((-400.0, 100.0))),
]

test "a key in the middle of any press does just what it does for a player with no pointer" {
  set_time_limit(2m)
  pointing = open_market("/?market=whey", effects: :still)
  typing = open_market("/?market=whey", effects: :still, browser: "another")
  pointer = each(Pointer.all)
  start = middle_of(pointing, "C3")
  keys = each(
    "z shift+z ctrl+z",
    "r shift+r",
    "h shift+h",
    "up shift+up",
    "down shift+down",
    "left shift+left",
    "right shift+right d",
  )
  for chord in keys.words() {
    for (reach, ending) in presses {
      // From A3, a click in the middle of the market would roll the cheese.
      for tab in [pointing, typing] {
        for step in ["r", "down"] { tab.press(step) }
      }

      hold(pointing, start, pointer: pointer)
      if reach > 0.0 { point(pointing, start.plus(0.0, reach), pointer: pointer) }
      for tab in [pointing, typing] { tab.press(chord) }
      if ending is some((dx, dy)) { point(pointing, start.plus(dx, dy), pointer: pointer) }
      let_go(pointing, pointer: pointer)
      wait(600ms)
      expect seen(pointing) == seen(typing)
    }
  }
}

type Meddling = hover_on_market | hover_on_arrow | enter_on_arrow | enter_on_hint | other_key

test "a swipe that's brought back makes no roll, whatever else happens meanwhile" {
  set_time_limit(2m)
  tab = open_market("/?market=whey", effects: :still)
  start = drag_down(tab, pointer: :finger)
  match each(Meddling.all) {
    :hover_on_market => point(tab, start.plus(50.0, 50.0))
    :hover_on_arrow => tab.hover("Roll right")
    :enter_on_arrow => tab.press_in("Roll left", "enter")
    :enter_on_hint => tab.press_in("Hint", "enter")
    :other_key => tab.press("q")
  }

  point(tab, start, pointer: :finger)
  let_go(tab, pointer: :finger)
  expect is_at(tab, 0, "A2")
}

test "a swipe that began in one market doesn't roll the cheese in the next" {
  tab = open_market()
  tab.click("5. Puddleby")
  wait(1s)
  hold(tab, middle_of(tab, "B2"))
  point(tab, middle_of(tab, "D2"))
  tab.back()
  wait(1s)
  tab.pointer_up()
  expect tally(tab) == ["0", "3"] and drawn(tab) == first_market
}

test "the arrow buttons and Hint call off a swipe, but the buttons for Undo and Restart don't" {
  (button, count, cheese) =
    each(("Roll left", 0, "A2"), ("Hint", 0, "A2"), ("Undo", 1, "A3"), ("Restart", 1, "A3"))
  tab = open_market("/?market=whey", effects: :still)
  if button is "Undo" | "Restart" { tab.press("right") }
  _ = drag_down(tab, pointer: :finger)
  tab.press_in(button, "enter")
  let_go(tab, pointer: :finger)
  expect is_at(tab, count, cheese)
}
