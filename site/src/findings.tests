import test_tabs { BrowserTab, css, wait }
import ./rules/ruling { busiest }
import ./support/opening { open_market }
import ./support/samples { curd, curd_c2, reason_1, reason_2 }
import ./support/screen { speech, tally }
import ./support/steps { choose, put, square }

with test_tabs

// Such as "D1 6", by the square's name for a screen reader and the number that's drawn on it.
fn marks(tab: BrowserTab) -> List<Text> {
  var found = List<Text>()
  for y in 1..=tab.count(css(".squares [role=row]")) {
    row = ".squares [role=row]:nth-child({y})"
    for x, par in tab.texts(css("{row} [role=gridcell]")) {
      if par.is_empty() { continue }
      label = tab.name_of(css("{row} [role=gridcell]:nth-child({x + 1})"))
      expect label.ends_with(", passes with a par of {par}")
      found.push("{label.cut(',').0} {par}")
    }
  }

  found
}

test "while the scale is picked, each square where it would pass is marked with its par" {
  tab = open_market("/?build={curd}", effects: :quiet)
  expect speech(tab) == "It passes, with a par of 3." and tally(tab) == ["3"] and marks(tab) == []
  choose(tab, "Scale")
  expect marks(tab) == ["D1 6", "E1 7", "B2 5", "C2 4", "D2 5", "C3 3", "B5 6", "C5 4", "D5 6"]
  expect speech(tab) == "It passes, with a par of 3. I've marked 9 squares that would pass."
  choose(tab, "Clear")
  expect marks(tab) == [] and speech(tab) == "{reason_2} No free square would pass."
  choose(tab, "Undo")
  choose(tab, "Cheese")
  expect marks(tab) == []
}

test "the ruling follows the scale, the weather and Undo" {
  tab = open_market("/?build={curd}", effects: :quiet)
  put(tab, "Scale", "E4")
  expect speech(tab).starts_with(reason_1) and tally(tab) == []
  put(tab, "Scale", "D3")
  expect speech(tab).starts_with(reason_2)
  put(tab, "Scale", "C2")
  expect tally(tab) == ["4"]
  choose(tab, "Rain")
  expect speech(tab).starts_with(reason_2) and tab.attribute("Rain", "aria-pressed") == "true"
  expect tab.address().starts_with("/?build=own-rainy-") and tab.count(css(".board .rain")) == 1
  choose(tab, "Undo")
  expect tab.address() == "/?build={curd_c2}" and tally(tab) == ["4"]
}

test "the ruling follows Shrink, Grow and Clear, and stands after a refusal" {
  tab = open_market("/?build={curd_c2}", effects: :quiet)
  choose(tab, "Shrink")
  expect tab.address() == "/?build=own-dry-o3xo-xoso-oooo-c4oo" and tally(tab) == ["7"]
  choose(tab, "Shrink")
  expect speech(tab) == "Four a side is the least I allow. It passes, with a par of 7."
  choose(tab, "Grow")
  expect tab.address() == "/?build=own-dry-o3xoo-xosoo-ooooo-c4ooo-ooooo"
  expect speech(tab) == reason_2
  choose(tab, "Undo")
  choose(tab, "Undo")
  expect tab.name_of(square("E2")) == "E2, stall" and tally(tab) == ["4"]
  put(tab, "Scale", "D5")
  choose(tab, "Shrink")
  expect speech(tab).starts_with("Shrinking would cut off my scale.")
  choose(tab, "Clear")
  expect tab.address() == "/?build=own-dry-ooooo-ooooo-ooooo-coooo-oooso"
  expect speech(tab).starts_with(reason_2)
}

test "a market with twelve shoppers and 31,000 positions is judged and marked, and takes no more" {
  set_time_limit(2m)
  tab = open_market("/?build={busiest}", effects: :quiet)
  choose(tab, "Scale")
  found = marks(tab)
  expect tally(tab) == ["9"] and found.size == 18 and found.has("G4 2") and found.has("A6 8")
  choose(tab, "Grow")
  expect speech(tab).starts_with("Eight a side is the most I allow.")
  put(tab, "Shopper who prefers up or left", "A1")
  expect speech(tab).starts_with("Twelve shoppers is the most I allow.")
  expect tab.address() == "/?build={busiest}"
  put(tab, "Shopper who prefers up or left", "B1")
  expect tab.address().starts_with("/?build=own-rainy-o1ooooxx-")
}

test "editing doesn't wait for the judge, and nothing that he found earlier is shown" {
  tab = open_market("/?build={curd}", effects: :quiet)
  choose(tab, "Scale")
  for name in ["C2", "D1", "E4"] {
    tab.click(square(name))
    expect tab.name_of(square(name)) == "{name}, scale"
    expect speech(tab) == "Let me see…" and tally(tab) == [] and tab.count(css(".par")) == 0
  }

  wait(1s)
  expect speech(tab).starts_with(reason_1) and tab.count(css(".par")) == 9
}
