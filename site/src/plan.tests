import test_tabs { BrowserTab, css, wait }
import ./support/opening { open_market }
import ./support/pointing { Pointer, spot_at, trace_out }
import ./support/samples { curd, curd_c2 }
import ./support/steps { choose, press_all, square }

with test_tabs

fn focused(tab: BrowserTab) -> Text { tab.name_of(css(":focus")) }

test "a market can be built and played by keys alone" {
  tab = open_market("/?market=curd", effects: :quiet)
  tab.press_in("More markets", "enter")
  tab.press_in("Build a market", "enter")
  wait(1s)
  expect focused(tab) == "A1, empty"
  press_all(tab, "s right right down")
  expect focused(tab) == "C2, empty, passes with a par of 4"
  press_all(tab, "enter")
  expect tab.address() == "/?build={curd_c2}" and focused(tab).starts_with("C2, scale")

  // The whole market is one stop for Tab.
  press_all(tab, "tab")
  expect focused(tab) == "Play"
  press_all(tab, "tab enter shift+tab shift+tab down space")
  expect focused(tab) == "C3, cheese"
  press_all(tab, "z")
  press_all(tab, "tab enter")
  press_all(tab, "right up left up")
  expect tab.is_visible("Gold rosette")
  press_all(tab, "enter")
  expect tab.address() == "/?build={curd_c2}" and focused(tab) == "A1, empty"
}

test "each thing has a key, and the arrows stop at the wall" {
  tab = open_market("/?build={curd}", effects: :quiet)
  press_all(tab, "up left c enter right e enter end right x enter pagedown down s enter")
  press_all(tab, "home 1 enter right 2 enter right 3 enter right 4 enter")
  expect tab.address() == "/?build=own-dry-coxox-xooox-ooooo-o4ooo-1234s"
}

test "Ctrl+Z takes back an edit" {
  tab = open_market("/?build={curd}", effects: :quiet)
  press_all(tab, "x enter")
  expect focused(tab) == "A1, stall"
  expect tab.address() == "/?build=own-dry-x3xoo-xooox-oosoo-c4ooo-ooooo"
  press_all(tab, "ctrl+z")
  expect tab.address() == "/?build={curd}"
}

test "the focus stays in the market when its square is cut off, and on Shrink if that did it" {
  tab = open_market("/?build={curd}", effects: :quiet)
  choose(tab, "Grow")
  tab.focus(square("F6"))
  press_all(tab, "z")
  expect focused(tab) == "E5, empty"
  tab.press_in("Shrink", "enter")
  wait(1s)
  expect focused(tab) == "Shrink"
  expect tab.name_of(css("[role=gridcell][tabindex='0']")) == "D4, empty"
}

test "a finger or a mouse chooses the square that's drawn under it, right up to its edges" {
  set_time_limit(2m)
  tab = open_market("/?build=own-dry-oooooooo-ocsooooo{"-oooooooo".repeat(6)}", phone: (360, 640))
  pointer = each(Pointer.all)

  // These are in squares, and the last is on the wall.
  for (across, down) in [(0.05, 0.05), (7.95, 7.95), (3.95, 4.05), (-0.3, 1.5)] {
    trace_out(tab, [spot_at(tab, across, down)], pointer: pointer)
    wait(1s)
  }

  for name in ["A1", "H8", "D5"] { expect tab.name_of(square(name)) == "{name}, stall" }
  expect tab.name_of(square("A2")) == "A2, empty"
}
