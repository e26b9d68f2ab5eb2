import test_tabs { css, wait }
import ./support/opening { open_market }
import ./support/pointing { click, middle_of, point, spot_at }
import ./support/screen { rolls, square_of, tally }
import ./support/steps { press_all }

with test_tabs

test "pointing along the cheese's row previews the roll, and a click makes it" {
  tab = open_market()
  point(tab, middle_of(tab, "C4"))
  expect square_of(tab, ".ghost.landing") == (4, 3)
  point(tab, middle_of(tab, "C3"))
  click(tab)
  expect tab.count(css(".preview")) == 0 and rolls(tab) == "0"
  point(tab, middle_of(tab, "C4"))
  click(tab)
  wait(2s)
  expect square_of(tab, ".board .cheese") == (4, 3)
}

test "the cheese's row is picked out right up to its edges" {
  tab = open_market()
  (down, previews) = each((2.95, 0), (3.05, 1), (3.95, 1), (4.05, 0))
  point(tab, spot_at(tab, 2.5, down))
  expect tab.count(css(".preview")) == previews
}

test "a preview isn't carried into the next market" {
  tab = open_market()
  tab.press("shift+right")
  tab.click("2. Whey Cross")
  wait(1s)
  expect tally(tab) == ["0", "4"] and tab.count(css(".preview")) == 0
}

test "a preview that a key asked for outlasts the buttons for Undo and Restart" {
  tab = open_market(effects: :quiet)
  press_all(tab, "down shift+right")
  expect square_of(tab, ".ghost.landing") == (4, 4)
  tab.click(each("Undo", "Restart"))
  expect square_of(tab, ".ghost.landing") == (4, 3)
}
