// Gestures with two fingers, which never roll the cheese.
import test_tabs { BrowserTab, css, wait }
import ./support/opening { open_market }
import ./support/pointing { Pointer, click, hold, let_go, middle_of }
import ./support/screen { is_at, rolls }

with test_tabs

test "a pinch doesn't roll the cheese when one finger leaves before the other" {
  tab = open_market()
  board = css(".board")
  tab.finger_down(board, 250.0, 250.0)
  tab.finger_down(board, 200.0, 250.0, finger: 2)
  tab.finger_move(board, 150.0, 250.0, finger: 2)
  tab.finger_move(board, 300.0, 250.0)
  tab.finger_up(finger: 2)
  tab.finger_move(board, 350.0, 250.0)
  tab.finger_up()
  expect rolls(tab) == "0"
}

test "no gesture that has had two fingers rolls the cheese, and the next swipe does" {
  set_time_limit(2m)
  tab = open_market()
  board = css(".board")
  (leaver, stayer) = each((1, 2), (2, 1))

  // Each bit says whether there's a slide: before the second finger, with it, and after one lifts.
  for slides in 0..8 {
    tab.finger_down(board, 150.0, 350.0)
    if slides & 1 != 0 { tab.finger_move(board, 220.0, 350.0) }
    tab.finger_down(board, 50.0, 350.0, finger: 2)
    if slides & 2 != 0 { tab.finger_move(board, 300.0, 350.0, finger: stayer) }
    tab.finger_up(finger: leaver)
    if slides & 4 != 0 { tab.finger_move(board, 400.0, 350.0, finger: stayer) }
    expect tab.count(css(".preview")) == 0
    tab.finger_up(finger: stayer)
    expect tab.count(css(".preview")) == 0 and rolls(tab) == "0"
  }

  tab.finger_down(board, 150.0, 350.0)
  tab.finger_move(board, 220.0, 350.0)
  tab.finger_up()
  expect rolls(tab) == "1"
}

// Its points are the window's.
fn page() -> Text { css("body") }

fn expect_a_swipe_down_to_roll_once(tab: BrowserTab) {
  tab.finger_down(page(), 180.0, 250.0)
  tab.finger_move(page(), 180.0, 330.0)
  tab.finger_up()
  expect is_at(tab, 1, "A3")
}

test "a pinch with one finger on the market and one on the judge's panel doesn't roll the cheese" {
  set_time_limit(2m)
  tab = open_market("/?market=whey", phone: (360, 640))
  for (finger, y) in each([(1, 380.0), (2, 470.0)], [(2, 470.0), (1, 380.0)]) {
    tab.finger_down(page(), 180.0, y, finger: finger)
  }

  tab.finger_move(page(), 180.0, 320.0, finger: 1)
  tab.finger_move(page(), 180.0, 530.0, finger: 2)
  for finger in each([1, 2], [2, 1]) { tab.finger_up(finger: finger) }
  wait(1s)
  expect rolls(tab) == "0"
  expect_a_swipe_down_to_roll_once(tab)
}

test "a finger that has begun to scroll the page still counts as a second one" {
  set_time_limit(2m)
  tab = open_market("/?market=whey", phone: (360, 640))
  top = tab.bounding_box(css(".stage")).y
  tab.finger_down(page(), 180.0, 500.0, finger: 2)
  tab.finger_move(page(), 180.0, 450.0, finger: 2)
  expect tab.bounding_box(css(".stage")).y < top
  tab.finger_down(page(), 180.0, 250.0)
  tab.finger_move(page(), 180.0, 330.0)
  for finger in each([1, 2], [2, 1]) { tab.finger_up(finger: finger) }
  expect rolls(tab) == "0"
}

// Where the other finger is.
const parts = [
  ".stage",
  ".speech",
  ".heading",
  "h1",
  ".to-down",
  ".tools button:last-child",
  "[href$=rind]",
]

// When a finger slides. One that never does would be a tap, if it were alone.
type Slide = not_at_all | before_the_second | with_both | after_a_lift

test "two fingers never roll the cheese, wherever the other is and whichever comes or goes first" {
  set_time_limit(2m)
  tab = open_market("/?market=whey", phone: (360, 960))
  tab.set_frame_rate(20)

  // The first point is on B2, in the cheese's row.
  box = tab.bounding_box(css(each(parts)))
  points = [(120.0, 260.0), (box.x + box.width / 2.0, box.y + box.height / 2.0)]
  as_new = tab.screen()
  first = each(0, 1)
  for leaver in [0, 1] {
    for slide in Slide.all {
      (second, stayer) = (1 - first, 1 - leaver)
      put_down(tab, points, first)
      if slide == :before_the_second { slide_down(tab, points, first) }
      put_down(tab, points, second)
      if slide == :with_both or (slide == :before_the_second and second == 0) {
        slide_down(tab, points, 0)
      }

      tab.finger_up(finger: leaver + 1)
      if slide == :after_a_lift { slide_down(tab, points, stayer) }
      expect tab.count(css(".preview")) == 0
      tab.finger_up(finger: stayer + 1)
      wait(600ms)
      expect tab.screen() == as_new
    }
  }

  put_down(tab, points, 0)
  tab.finger_up()
  expect rolls(tab) == "1"
}

fn put_down(tab: BrowserTab, points: [(F64, F64)], which: Int) {
  tab.finger_down(page(), points[which].0, points[which].1, finger: which + 1)
}

fn slide_down(tab: BrowserTab, points: [(F64, F64)], which: Int) {
  tab.finger_move(page(), points[which].0, points[which].1 + 40.0, finger: which + 1)
}

test "a finger and the mouse on the market together make no roll, whichever came first" {
  tab = open_market(effects: :still)
  spot = middle_of(tab, "C4")
  order = each([Pointer.mouse, Pointer.finger], [Pointer.finger, Pointer.mouse])
  for pointer in order { hold(tab, spot, pointer: pointer) }
  for pointer in order { let_go(tab, pointer: pointer) }
  expect rolls(tab) == "0"
  click(tab)
  expect rolls(tab) == "1"
}
