import test_tabs { BrowserTab, css, open_blank_tab }
import ./screen { press_all, wait_for_market }

with test_tabs

// Buttons are taller on a touch screen, so a small window alone doesn't show what a phone does.
fn open_on_phone(market: Str, width: Int, height: Int) -> BrowserTab {
  tab = open_blank_tab()
  tab.add_touch_screen()
  tab.resize(width, height)
  tab.visit("/?market={market}")
  wait_for_market(tab)
  tab
}

const on_show = [".board", ".tally", ".speech", ".desk button"]

// The parts that a player would have to scroll to.
fn out_of_sight(tab: BrowserTab, width: Int, height: Int) -> List<Text> {
  var parts = List<Text>()
  if tab.overflows_horizontally(css("html")) { parts.push("the page's side") }
  for selector in on_show {
    is_inside = tab.bounding_boxes(css(selector)).all(box => {
      0.0 <= box.x <= F64(width) - box.width and 0.0 <= box.y <= F64(height) - box.height
    })

    if not is_inside { parts.push(selector) }
  }

  parts
}

test "on a short touch screen, nothing for playing has to be scrolled to, after a win too" {
  set_time_limit(2m)
  (width, height) = each((360, 640), (375, 667), (360, 740), (568, 320))
  tab = open_on_phone("fair", width, height)
  expect out_of_sight(tab, width, height) == []
  tab.visit("/?market=curd")
  wait_for_market(tab)
  expect out_of_sight(tab, width, height) == [] and tab.count(css(".desk button")) == 7
  press_all(tab, "right up left")
  expect tab.texts(css(".desk button")) == ["Next town", "Play again"]
  expect out_of_sight(tab, width, height) == []
}
