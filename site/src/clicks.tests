import test_tabs { BrowserTab, css, wait }
import ./support/opening { open_market }
import ./support/screen { description, rolls, square_of }

with test_tabs

// The place on the stage that's some pixels from a point of Little Curd, where a square is 1 by 1.
fn place(tab: BrowserTab, column: F64, row: F64, dx: F64 = 0.0, dy: F64 = 0.0) -> (F64, F64) {
  stage = tab.bounding_box(css(".stage"))
  floor = tab.bounding_box(css(".board .mortar"))
  x = floor.x + floor.width * column / 5.0
  y = floor.y + floor.height * row / 5.0
  (x.round() + dx - stage.x, y.round() + dy - stage.y)
}

fn point(tab: BrowserTab, at: (F64, F64)) { tab.point_at(css(".stage"), at.0, at.1) }

fn click(tab: BrowserTab) {
  tab.pointer_down()
  tab.pointer_up()
}

// The count of rolls, and the cheese's column and row once it has come to rest.
fn outcome(tab: BrowserTab) -> (Text, (Int, Int)) {
  wait(3s)
  (rolls(tab), square_of(tab, ".board .cheese"))
}

const a4 = (0, 3)
const e4 = (4, 3)

test "a click that drifts 15 pixels still rolls the cheese" {
  tab = open_market()
  point(tab, place(tab, 3.5, 3.5))
  tab.pointer_down()
  point(tab, place(tab, 3.5, 3.5, dx: -15.0))
  tab.pointer_up()
  expect outcome(tab) == ("1", e4)
}

test "a triple click or a slow double click rolls once, and two separate clicks roll twice" {
  tab = open_market()
  (clicks, pause, count, square) =
    each((3, 100ms, "1", e4), (2, 400ms, "1", e4), (2, 800ms, "2", a4))
  point(tab, place(tab, 2.5, 3.5))
  for _ in 0..clicks {
    click(tab)
    wait(pause)
  }

  expect outcome(tab) == (Text(count), square)
}

// Presses at the first place, slides through the others, and lets go.
fn trace_out(tab: BrowserTab, is_finger: Bool, places: [(F64, F64)]) {
  for i, (x, y) in places {
    if not is_finger {
      point(tab, (x, y))
      if i == 0 { tab.pointer_down() }
    } else if i == 0 {
      tab.finger_down(css(".stage"), x, y)
    } else {
      tab.finger_move(css(".stage"), x, y)
    }
  }

  if is_finger { tab.finger_up() } else { tab.pointer_up() }
}

fn start_again(tab: BrowserTab) {
  tab.press("r")
  wait(600ms)
}

test "a press is a click where it began until it strays 24 pixels, and from then on a swipe" {
  set_time_limit(2m)
  tab = open_market(effects: :still)
  is_finger = each(false, true)

  // Each start is just beside an edge of the cheese's row, which the press then crosses.
  (row, dx, dy, clicked, swiped) =
    each((3.02, 0.0, -1.0, "E4", "A3"), (2.98, 0.0, 1.0, "A4", "A5"), (3.98, -1.0, 1.0, "E4", "A5"))
  start = place(tab, 2.5, row)
  for reach in [3.0, 12.0, 23.0, 24.0, 60.0] {
    for is_brought_back in [false, true] {
      furthest = (start.0 + dx * reach, start.1 + dy * reach)
      trace_out(tab, is_finger, [start, furthest, if is_brought_back { start } else { furthest }])
      square = if reach < 24.0 { clicked } else if is_brought_back { "A4" } else { swiped }
      expect description(tab).contains("Cheese: {square}")
      expect rolls(tab) == if square == "A4" { "0" } else { "1" }
      start_again(tab)
    }
  }
}

// How a click follows the one before it.
table Sequel     | pause: Duration | dx: F64 | dy: F64 | is_roll: Bool {
  quick          | 50ms            | 0.0     | 0.0     | false
  just_in_time   | 480ms           | 0.0     | 0.0     | false
  just_too_late  | 520ms           | 0.0     | 0.0     | true
  just_in_reach  | 300ms           | 24.0    | 0.0     | false
  just_too_far   | 300ms           | -25.0   | 0.0     | true
  too_far_aslant | 100ms           | 18.0    | 18.0    | true
}

test "a click rolls unless it's within half a second and 24 pixels of the one before" {
  set_time_limit(2m)
  tab = open_market(effects: :still)
  is_finger = each(false, true)
  second = each(Sequel.all)
  for third in Sequel.all {
    // Wherever the cheese is in its row, a click here sends it to the other end.
    var at = place(tab, 2.5, 3.5), count = 1
    trace_out(tab, is_finger, [at])
    for sequel in [second, third] {
      wait(sequel.pause)
      at = (at.0 + sequel.dx, at.1 + sequel.dy)
      trace_out(tab, is_finger, [at])
      if sequel.is_roll { count += 1 }
      expect rolls(tab) == "{count}"
    }

    start_again(tab)
  }
}

test "a touch that's interrupted, or joined by a second finger, is no click" {
  tab = open_market()
  (x, y) = place(tab, 2.5, 3.5)
  tab.finger_down(css(".stage"), x, y)
  if each(true, false) {
    tab.cancel_touch()

    // This press begins off the market, so all that the market hears is its end.
    tab.point_at(css(".heading"), 10.0, 10.0)
    tab.pointer_down()
    point(tab, (x, y))
    tab.pointer_up()
  } else {
    tab.finger_down(css(".stage"), x + 60.0, y, finger: 2)
    tab.finger_up(finger: 2)
    tab.finger_up()
  }

  expect outcome(tab) == ("0", a4)
}
