import test_tabs { BrowserTab, css, wait }
import ./phone { open_on_phone }
import ./screen { tally }

with test_tabs

// Its points are the window's.
fn page() -> Text { css("body") }

fn expect_a_swipe_down_to_roll_once(tab: BrowserTab) {
  tab.finger_down(page(), 180.0, 250.0)
  tab.finger_move(page(), 180.0, 330.0)
  tab.finger_up()
  expect tally(tab)[0] == "1" and tab.name_of(css(".board")).contains("Cheese: A3")
}

test "a pinch with one finger on the market and one on the judge's panel doesn't roll the cheese" {
  set_time_limit(2m)
  tab = open_on_phone("whey", 360, 640)
  for (finger, y) in each([(1, 380.0), (2, 470.0)], [(2, 470.0), (1, 380.0)]) {
    tab.finger_down(page(), 180.0, y, finger: finger)
  }

  tab.finger_move(page(), 180.0, 320.0, finger: 1)
  tab.finger_move(page(), 180.0, 530.0, finger: 2)
  for finger in each([1, 2], [2, 1]) { tab.finger_up(finger: finger) }
  wait(1s)
  expect tally(tab)[0] == "0"
  expect_a_swipe_down_to_roll_once(tab)
}
