import test_tabs { open_tab }
import ./screen { drawn, first_market }

with test_tabs

test "the market is drawn with everything on its square" {
  expect drawn(open_tab("/")) == first_market
}
