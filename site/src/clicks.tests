import test_tabs { BrowserTab, css, wait }
import ./screen { open_market, square_of, tally }

with test_tabs

// The place on the stage that's some pixels from a point of Little Curd, where a square is 1 by 1.
fn place(tab: BrowserTab, column: F64, row: F64, dx: F64 = 0.0, dy: F64 = 0.0) -> (F64, F64) {
  stage = tab.bounding_box(css(".stage"))
  floor = tab.bounding_box(css(".board .mortar"))
  x = floor.x + floor.width * column / 5.0
  y = floor.y + floor.height * row / 5.0
  (x.round() + dx - stage.x, y.round() + dy - stage.y)
}

fn point(tab: BrowserTab, at: (F64, F64)) { tab.point_at(css(".stage"), at.0, at.1) }

fn click(tab: BrowserTab) {
  tab.pointer_down()
  tab.pointer_up()
}

// The count of rolls, and the cheese's column and row once it has come to rest.
fn outcome(tab: BrowserTab) -> (Text, (Int, Int)) {
  wait(3s)
  (tally(tab)[0], square_of(tab, ".board .cheese"))
}

const a4 = (0, 3)
const e4 = (4, 3)

test "a click that drifts 15 pixels still rolls the cheese" {
  tab = open_market()
  point(tab, place(tab, 3.5, 3.5))
  tab.pointer_down()
  point(tab, place(tab, 3.5, 3.5, dx: -15.0))
  tab.pointer_up()
  expect outcome(tab) == ("1", e4)
}

test "a triple click or a slow double click rolls once, and two separate clicks roll twice" {
  tab = open_market()
  (clicks, pause, rolls, square) =
    each((3, 100ms, "1", e4), (2, 400ms, "1", e4), (2, 800ms, "2", a4))
  point(tab, place(tab, 2.5, 3.5))
  for _ in 0..clicks {
    click(tab)
    wait(pause)
  }

  expect outcome(tab) == (Text(rolls), square)
}
