import test_tabs { BrowserTab, css, wait }
import ./support/opening { open_market }
import ./support/pointing { click, hold, let_go, middle_of, point, spot_at, trace_out }
import ./support/samples { first_market }
import ./support/screen { drawn, rolls, square_of, tally }
import ./support/steps { press_all }

with test_tabs

test "a preview shows where the cheese and the diver will land, and the room on each side" {
  tab = open_market()
  expect tab.count(css(".way")) == 3
  if each(true, false) { tab.press("shift+right") } else { tab.hover("Roll right") }
  expect square_of(tab, ".ghost.landing") == (4, 3) and square_of(tab, ".ghost.mover") == (1, 2)
  expect tab.texts(css(".room.side-up.chosen")) == ["2"]
  expect tab.texts(css(".room.side-down:not(.chosen)")) == ["1"]
  expect drawn(tab) == first_market
  press_all(tab, "right")
  expect tab.count(css(".preview")) == 0
}

test "pointing along the cheese's row previews the roll, and a click makes it" {
  tab = open_market()
  point(tab, middle_of(tab, "C4"))
  expect square_of(tab, ".ghost.landing") == (4, 3)
  point(tab, middle_of(tab, "C3"))
  click(tab)
  expect tab.count(css(".preview")) == 0 and rolls(tab) == "0"
  point(tab, middle_of(tab, "C4"))
  click(tab)
  wait(2s)
  expect square_of(tab, ".board .cheese") == (4, 3)
}

test "a double click rolls once" {
  tab = open_market()
  point(tab, middle_of(tab, "C4"))
  click(tab)
  click(tab)
  expect rolls(tab) == "1"
}

test "a swipe previews until it's let go, and one that's brought back does nothing" {
  tab = open_market(phone: (1280, 800))
  start = spot_at(tab, 2.0, 2.0)
  hold(tab, start, pointer: :finger)
  point(tab, spot_at(tab, 2.8, 2.1), pointer: :finger)
  expect square_of(tab, ".ghost.landing") == (4, 3)
  point(tab, spot_at(tab, 2.05, 2.0), pointer: :finger)
  let_go(tab, pointer: :finger)
  expect tab.count(css(".preview")) == 0 and rolls(tab) == "0"

  trace_out(tab, [start, spot_at(tab, 1.9, 1.2)], pointer: :finger)
  wait(2s)
  expect square_of(tab, ".board .cheese") == (0, 2) and rolls(tab) == "1"
}

test "a second finger calls a swipe off" {
  tab = open_market()
  board = css(".board")
  tab.finger_down(board, 200.0, 200.0)
  tab.finger_move(board, 280.0, 200.0)
  tab.finger_down(board, 100.0, 400.0, finger: 2)
  tab.finger_up()
  tab.finger_up(finger: 2)
  expect tab.count(css(".preview")) == 0 and rolls(tab) == "0"
}

test "a pinch doesn't roll the cheese when one finger leaves before the other" {
  tab = open_market()
  board = css(".board")
  tab.finger_down(board, 250.0, 250.0)
  tab.finger_down(board, 200.0, 250.0, finger: 2)
  tab.finger_move(board, 150.0, 250.0, finger: 2)
  tab.finger_move(board, 300.0, 250.0)
  tab.finger_up(finger: 2)
  tab.finger_move(board, 350.0, 250.0)
  tab.finger_up()
  expect rolls(tab) == "0"
}

test "no gesture that has had two fingers rolls the cheese, and the next swipe does" {
  set_time_limit(2m)
  tab = open_market()
  board = css(".board")
  (leaver, stayer) = each((1, 2), (2, 1))

  // Each bit says whether there's a slide: before the second finger, with it, and after one lifts.
  for slides in 0..8 {
    tab.finger_down(board, 150.0, 350.0)
    if slides & 1 != 0 { tab.finger_move(board, 220.0, 350.0) }
    tab.finger_down(board, 50.0, 350.0, finger: 2)
    if slides & 2 != 0 { tab.finger_move(board, 300.0, 350.0, finger: stayer) }
    tab.finger_up(finger: leaver)
    if slides & 4 != 0 { tab.finger_move(board, 400.0, 350.0, finger: stayer) }
    expect tab.count(css(".preview")) == 0
    tab.finger_up(finger: stayer)
    expect rolls(tab) == "0"
  }

  tab.finger_down(board, 150.0, 350.0)
  tab.finger_move(board, 220.0, 350.0)
  tab.finger_up()
  expect rolls(tab) == "1"
}

fn centre(tab: BrowserTab, selector: Str) -> (F64, F64) {
  box = tab.bounding_box(css(selector))
  (box.x + box.width / 2.0, box.y + box.height / 2.0)
}

// The column and row in which something appears on the screen, after all of its transforms.
fn seen_in(tab: BrowserTab, selector: Str) -> (F64, F64) {
  floor = tab.bounding_box(css(".board .mortar"))
  (x, y) = centre(tab, selector)
  (((x - floor.x) / floor.width * 5.0).floor(), ((y - floor.y) / floor.height * 5.0).floor())
}

test "a preview's arrows end where things land, and each count is on its own side" {
  tab = open_market()
  tab.press("shift+right")
  expect seen_in(tab, ".arrow.lane .tip") == (4.0, 3.0)
  expect seen_in(tab, ".arrow:not(.lane) .tip") == (1.0, 2.0)
  expect centre(tab, ".room.side-up").1 < centre(tab, ".room.side-down").1
}

test "only the ways that are open are marked, on the market and on the buttons" {
  tab = open_market()
  ways = [1, 2, 3].map(n => seen_in(tab, ".way:nth-child({n})"))
  expect ways == [(0.0, 2.0), (1.0, 3.0), (0.0, 4.0)]
  expect tab.attribute(css(".shut"), "aria-label") == "Roll left"
}

test "the cheese's row is picked out right up to its edges" {
  tab = open_market()
  (down, previews) = each((2.95, 0), (3.05, 1), (3.95, 1), (4.05, 0))
  point(tab, spot_at(tab, 2.5, down))
  expect tab.count(css(".preview")) == previews
}

// The pause is a person's, and is long enough for a market to be set up.
fn double_click(tab: BrowserTab) {
  click(tab)
  wait(200ms)
  click(tab)
  wait(1s)
}

test "a double click on a level doesn't roll the cheese in the market that it opens" {
  tab = open_market()
  tab.click("More markets")
  tab.point_at(css("dialog .levels button:nth-child(1)"), 110.0, 64.0)
  double_click(tab)
  expect tally(tab) == ["0", "5"]

  // The pointer is in the cheese's row, so a click that's meant for the market does roll it.
  click(tab)
  expect tally(tab) == ["1", "5"]
}

test "a double click that begins on a dialog, or beside it, never rolls the cheese" {
  set_time_limit(2m)
  tab = open_market()
  spot = middle_of(tab, each("A3", "A5", "B4", "C4", "D4", "E4"))
  stage = tab.bounding_box(css(".stage"))
  tab.click(each("How to play", "More markets"))
  wait(1s)
  dialog = tab.bounding_box(css("dialog"))
  tab.point_at(css("dialog"), stage.x + spot.x - dialog.x, stage.y + spot.y - dialog.y)
  double_click(tab)
  expect rolls(tab) == "0"
}

test "a swipe that began in one market doesn't roll the cheese in the next" {
  tab = open_market()
  tab.click("5. Puddleby")
  wait(1s)
  hold(tab, middle_of(tab, "B2"))
  point(tab, middle_of(tab, "D2"))
  tab.back()
  wait(1s)
  tab.pointer_up()
  expect tally(tab) == ["0", "3"] and drawn(tab) == first_market
}

test "a preview isn't carried into the next market" {
  tab = open_market()
  tab.press("shift+right")
  tab.click("2. Whey Cross")
  wait(1s)
  expect tally(tab) == ["0", "4"] and tab.count(css(".preview")) == 0
}

type Unfinished = preview | press | swipe | roll | blocked_push | hint

test "a market opens as it does from a link, whatever was left unfinished in the last" {
  set_time_limit(2m)
  tab = open_market()
  as_new = tab.screen()
  tab.click("5. Puddleby")
  wait(1s)

  // The link would show its tooltip if it kept the focus.
  tab.focus("Hint")

  // This is in the cheese's row in both markets.
  point(tab, middle_of(tab, "B4"))
  unfinished = each(Unfinished.all)
  is_held = unfinished is :press | :swipe
  if is_held { tab.pointer_down() }
  match unfinished {
    :preview => tab.press("shift+up")
    :press => {}
    :swipe => point(tab, middle_of(tab, "D4"))
    :roll => tab.press("up")
    :blocked_push => tab.press("right")
    :hint => tab.press("h")
  }

  tab.back()
  wait(1s)
  expect tab.count(css(".preview")) == 0
  if is_held { tab.pointer_up() }
  expect tab.screen() == as_new
}
