import test_tabs { css }
import ./support/opening { open_market }
import ./support/screen { square_of }

with test_tabs

test "each picture in the help shows what its caption says" {
  tab = open_market()
  tab.click("How to play")

  // The first shopper's badge points down, but there's more room above.
  expect tab.texts(css("figure:nth-child(1) .room")) == ["1", "2"]
  expect square_of(tab, "figure:nth-child(1) .mover") == (2, 1)
  expect tab.texts(css("figure:nth-child(2) .room")) == ["1", "1"]
  expect square_of(tab, "figure:nth-child(2) .mover") == (2, 0)
  expect square_of(tab, "figure:nth-child(3) .landing") == (2, 2)

  tab.click("Let's roll")
  expect tab.count(css("dialog")) == 0
}

test "the help explains both kinds of number, each beside its own picture" {
  tab = open_market()
  tab.click("How to play")
  expect tab.texts(css(".legend svg:has(.room) + p b")) == ["A green tag counts free squares"]
  expect tab.texts(css(".legend svg:has(.rest) + p b")) == ["A red clock counts down the rolls"]
}

test "in the builder, the help lists the builder's keys" {
  tab = open_market("/?build=own-dry-coo3-2ooo-ooos-oox2")
  tab.click("How to play")
  expect tab.has_text(css(".shortcuts"), "Eraser")
    and not tab.has_text(css(".shortcuts"), "Roll up")
}
