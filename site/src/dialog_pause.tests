// The second half of a double click on a dialog, which lands on the market.
import test_tabs { BrowserTab, css, wait }
import ./support/opening { open_market }
import ./support/pointing { click, middle_of }
import ./support/samples { curd, curd_c2 }
import ./support/screen { rolls, tally }
import ./support/steps { square }

with test_tabs

// The pause is a person's, and is long enough for a market to be set up.
fn double_click(tab: BrowserTab) {
  click(tab)
  wait(200ms)
  click(tab)
  wait(1s)
}

test "a double click on a level doesn't roll the cheese in the market that it opens" {
  tab = open_market()
  tab.click("More markets")
  tab.point_at(css("dialog .levels button:nth-child(1)"), 110.0, 64.0)
  double_click(tab)
  expect tally(tab) == ["0", "5"]

  // A test's random seed is fixed, and puts the cheese in the pointer's row. So a click that's
  // meant for the market does roll it.
  click(tab)
  expect tally(tab) == ["1", "5"]
}

test "a double click that begins on a dialog, or beside it, never rolls the cheese" {
  set_time_limit(2m)
  tab = open_market()
  spot = middle_of(tab, each("A3", "A5", "B4", "C4", "D4", "E4"))
  stage = tab.bounding_box(css(".stage"))
  tab.click(each("How to play", "More markets"))
  wait(1s)
  dialog = tab.bounding_box(css("dialog"))
  tab.point_at(css("dialog"), stage.x + spot.x - dialog.x, stage.y + spot.y - dialog.y)
  double_click(tab)
  expect rolls(tab) == "0"
}

test "a double click that closes a dialog puts nothing down, but a pick and a click do at once" {
  tab = open_market("/?market=curd", effects: :quiet)
  tab.click("More markets")
  tab.click("Build a market")
  tab.click(square("E5"))
  expect tab.address() == "/?build={curd}"
  tab.click("Scale")
  tab.click(square("C2"))
  expect tab.address() == "/?build={curd_c2}"
}
