// What counts as a click on the market, and when one rolls the cheese.
import test_tabs { BrowserTab, css, wait }
import ./support/opening { open_market }
import ./support/pointing { Pointer, click, hold, let_go, middle_of, point, spot_at, trace_out }
import ./support/screen { is_at, rolls, square_of }

with test_tabs

// The count of rolls, and the cheese's column and row once it has come to rest.
fn outcome(tab: BrowserTab) -> (Text, (Int, Int)) {
  wait(3s)
  (rolls(tab), square_of(tab, ".board .cheese"))
}

const a4 = (0, 3)
const e4 = (4, 3)

test "a click that drifts 15 pixels still rolls the cheese" {
  tab = open_market()
  start = middle_of(tab, "D4")
  trace_out(tab, [start, start.plus(-15.0, 0.0)])
  expect outcome(tab) == ("1", e4)
}

test "a double click, quick or slow, or a triple click rolls once, and two separate clicks roll twice" {
  tab = open_market()
  (clicks, pause, count, square) =
    each((2, 0ms, "1", e4), (3, 100ms, "1", e4), (2, 400ms, "1", e4), (2, 800ms, "2", a4))
  point(tab, middle_of(tab, "C4"))
  for _ in 0..clicks {
    click(tab)
    wait(pause)
  }

  expect outcome(tab) == (Text(count), square)
}

fn start_again(tab: BrowserTab) {
  tab.press("r")
  wait(600ms)
}

test "a press is a click where it began until it strays 24 pixels, and from then on a swipe" {
  set_time_limit(2m)
  tab = open_market(effects: :still)
  pointer = each(Pointer.all)

  // Each start is just beside an edge of the cheese's row, which the press then crosses.
  (row, dx, dy, clicked, swiped) =
    each((3.02, 0.0, -1.0, "E4", "A3"), (2.98, 0.0, 1.0, "A4", "A5"), (3.98, -1.0, 1.0, "E4", "A5"))
  start = spot_at(tab, 2.5, row)
  for reach in [3.0, 12.0, 23.0, 24.0, 60.0] {
    for is_brought_back in [false, true] {
      furthest = start.plus(dx * reach, dy * reach)
      end = if is_brought_back { start } else { furthest }
      trace_out(tab, [start, furthest, end], pointer: pointer)
      square = if reach < 24.0 { clicked } else if is_brought_back { "A4" } else { swiped }
      expect is_at(tab, if square == "A4" { 0 } else { 1 }, square)
      start_again(tab)
    }
  }
}

// How a click follows the one before it.
table Sequel     | pause: Duration | dx: F64 | dy: F64 | is_roll: Bool {
  quick          | 50ms            | 0.0     | 0.0     | false
  just_in_time   | 480ms           | 0.0     | 0.0     | false
  just_too_late  | 520ms           | 0.0     | 0.0     | true
  just_in_reach  | 300ms           | 24.0    | 0.0     | false
  just_too_far   | 300ms           | -25.0   | 0.0     | true
  too_far_aslant | 100ms           | 18.0    | 18.0    | true
}

test "a click rolls unless it's within half a second and 24 pixels of the one before" {
  set_time_limit(2m)
  tab = open_market(effects: :still)
  pointer = each(Pointer.all)
  second = each(Sequel.all)
  for third in Sequel.all {
    // Wherever the cheese is in its row, a click here sends it to the other end.
    var at = middle_of(tab, "C4"), count = 1
    trace_out(tab, [at], pointer: pointer)
    for sequel in [second, third] {
      wait(sequel.pause)
      at = at.plus(sequel.dx, sequel.dy)
      trace_out(tab, [at], pointer: pointer)
      if sequel.is_roll { count += 1 }
      expect rolls(tab) == "{count}"
    }

    start_again(tab)
  }
}

test "a touch that's interrupted is no click" {
  tab = open_market()
  spot = middle_of(tab, "C4")
  hold(tab, spot, pointer: :finger)
  tab.cancel_touch()

  // This press begins off the market, so all that the market hears is its end.
  tab.point_at(css(".heading"), 10.0, 10.0)
  tab.pointer_down()
  point(tab, spot)
  let_go(tab)
  expect outcome(tab) == ("0", a4)
}
