import test_tabs { css }
import ./support/opening { open_market }
import ./support/samples { curd }

with test_tabs

test "the tab's title and the heading name the market" {
  (address, title, caption) = each(
    ("/?market=curd", "Little Curd", "Town 1 of 12"),
    ("/?build={curd}", "Build a market", "5 by 5, dry"),
    ("/?market=mild-rainy-4711", "Mild and rainy", "Market no. 4711"),
  )

  tab = open_market(address)
  expect tab.title() == "{title} · The Runaway Cheese"
  expect tab.texts(css("hgroup > *")) == [caption, title]
}
