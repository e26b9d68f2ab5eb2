// Keys and buttons that are used while a press on the market is under way.
import test_tabs { BrowserTab, css, wait }
import ./screen { open_market, press_all, speech, tally }

with test_tabs

// Points some pixels from the middle of the market.
fn point(tab: BrowserTab, dx: F64, dy: F64) {
  stage = tab.bounding_box(css(".stage"))
  tab.point_at(css(".stage"), stage.width / 2.0 + dx, stage.height / 2.0 + dy)
}

fn drag_down(tab: BrowserTab) {
  point(tab, 0.0, 0.0)
  tab.pointer_down()
  point(tab, 0.0, 100.0)
}

fn is_at(tab: BrowserTab, rolls: Int, square: Str) -> Bool {
  tally(tab)[0] == "{rolls}" and tab.name_of(css(".board")).contains("Cheese: {square}")
}

test "a swipe that's brought back after a key makes no roll of its own" {
  set_time_limit(2m)
  tab = open_market("/?market=whey")
  key = each("h", "z", "r", "shift+right", "right")
  drag_down(tab)
  press_all(tab, key)
  point(tab, 0.0, 0.0)
  tab.pointer_up()
  expect if key == "right" { is_at(tab, 1, "E2") } else { is_at(tab, 0, "A2") }
  expect speech(tab).starts_with("Between ourselves: roll down.") == (key == "h")
}

test "nor does one that goes on after a key, but the next swipe does" {
  tab = open_market("/?market=whey")
  drag_down(tab)
  press_all(tab, "h")
  point(tab, 0.0, 200.0)
  tab.pointer_up()
  expect is_at(tab, 0, "A2")
  drag_down(tab)
  tab.pointer_up()
  expect is_at(tab, 1, "A3")
}
