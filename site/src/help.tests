import test_tabs { css }
import ./screen { open_market, square_of }

with test_tabs

test "each picture in the help shows what its caption says" {
  tab = open_market()
  tab.click("How to play")

  // The first shopper's badge points down, but there's more room above.
  expect tab.texts(css("figure:nth-child(1) .room")) == ["1", "2"]
  expect square_of(tab, "figure:nth-child(1) .mover") == (2, 1)
  expect tab.texts(css("figure:nth-child(2) .room")) == ["1", "1"]
  expect square_of(tab, "figure:nth-child(2) .mover") == (2, 0)
  expect square_of(tab, "figure:nth-child(3) .landing") == (2, 2)

  tab.click("Let's roll")
  expect tab.count(css("dialog")) == 0
}
