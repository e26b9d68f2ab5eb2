import test_tabs { css, open_blank_tab, wait }
import ./rules/layout { ill_formed }
import ./support/opening { open_market }
import ./support/samples { curd, curd_c2, first_market }
import ./support/screen { drawn, speech, tally }
import ./support/steps { build_a_market, choose, press_all, put, square }

with test_tabs

test "the builder opens on a copy of the start, keeps its draft in the address, and is one Back" {
  tab = open_market("/?market=curd", effects: :quiet)
  press_all(tab, "right")
  build_a_market(tab)
  expect tab.address() == "/?build={curd}" and drawn(tab) == first_market
  put(tab, "Scale", "D2")
  put(tab, "Scale", "C2")
  tab.reload()
  wait(1s)
  expect tab.address() == "/?build={curd_c2}" and tab.name_of(square("C2")).starts_with("C2, scale")
  tab.back()
  wait(1s)
  expect tab.is_visible("Little Curd") and tally(tab) == ["1", "3"]
}

test "each thing that's picked goes on the square that's chosen, and is drawn there" {
  tab = open_market("/?build={curd}", effects: :quiet)
  put(tab, "Shopper who prefers up or left", "A5")
  put(tab, "Shopper who prefers up or right", "B5")
  put(tab, "Shopper who prefers down or left", "A2")
  put(tab, "Shopper who prefers down or right", "B1")
  put(tab, "Stall", "B4")
  put(tab, "Eraser", "C1")
  put(tab, "Cheese", "E2")
  expect tab.texts(css(".picks [aria-pressed=true]")).size == 1
  expect tab.attribute("Cheese", "aria-pressed") == "true"
  expect tab.address() == "/?build=own-dry-o4ooo-3oooc-oosoo-oxooo-12ooo"
  expect drawn(tab) == ". ↘ . . .\n↙ . . . O\n. . S . .\n. # . . .\n↖ ↗ . . ."
  expect tab.name_of(square("B5")) == "B5, shopper, prefers up or right"
}

test "a refused edit changes nothing, and the judge says why until the next" {
  (thing, name, why) = each(
    ("Stall", "A4", "The cheese can't be erased or covered."),
    ("Eraser", "C2", "My scale can't be erased or covered."),
    ("Cheese", "C2", "My scale can't be erased or covered."),
  )

  tab = open_market("/?build={curd_c2}", effects: :quiet)
  put(tab, thing, name)
  expect speech(tab).starts_with(why)
  expect tab.address() == "/?build={curd_c2}" and tab.is_disabled("Undo")
  tab.click(square("B1"))
  expect not speech(tab).contains(why)
}

test "Shrink is refused if it would cut off the cheese, and leaves nothing to undo" {
  address = "/?build=own-dry-1ooxo-oosoc-o2oox-xoooo-oo3oo"
  tab = open_market(address, effects: :quiet)
  choose(tab, "Shrink")
  expect speech(tab) == "Shrinking would cut off the cheese. It passes, with a par of 5."
  expect tab.address() == address and tab.is_disabled("Undo")
}

test "Undo skips edits that changed nothing, and only lasts until the player leaves" {
  tab = open_market("/?build={curd}", effects: :quiet)
  put(tab, "Scale", "C2")
  put(tab, "Scale", "C2")
  put(tab, "Stall", "C1")
  build_a_market(tab)
  choose(tab, "Undo")
  expect tab.address() == "/?build={curd}" and tab.is_disabled("Undo")
  put(tab, "Scale", "C2")
  choose(tab, "2. Whey Cross")
  tab.back()
  wait(1s)
  expect tab.address() == "/?build={curd_c2}" and tab.is_disabled("Undo")
}

test "an ill-formed link of either kind says so, and opens the tour" {
  set_time_limit(2m)
  tab = open_market(effects: :quiet)
  kind = each("market", "build")
  for code in ill_formed {
    tab.visit("/?{kind}={code}")
    wait(1s)
    expect tab.is_visible("That link doesn't name a market, so here's the tour.")
    expect tab.address() == "/?market=curd"
  }
}

test "the builder takes no town's name, and doesn't take over a link to a market" {
  tab = open_market("/?build=whey", effects: :quiet)
  expect tab.is_visible("That link doesn't name a market, so here's the tour.")
  expect open_market("/?market=whey&build={curd}", effects: :quiet).is_visible("Whey Cross")
}

test "nothing that's clicked or typed at random in the builder makes the page panic" {
  set_time_limit(2m)
  open_market("/?build={curd}", effects: :quiet).run_random_steps(80)
}

test "there's nothing to copy until the market has been set up" {
  tab = open_blank_tab()
  tab.visit("/?market=curd")
  tab.click("More markets")
  expect tab.is_disabled("Build a market")
  wait(1s)
  choose(tab, "Build a market")
  expect tab.address() == "/?build={curd}"
}
