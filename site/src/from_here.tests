// Making a market from the position in a game.
import test_tabs { BrowserTab, css, wait }
import ./support/opening { open_market }
import ./support/pointing { click }
import ./support/samples { hint_counts, make_button, reason_1, reason_2, reason_3 }
import ./support/screen {
  all_that_is_kept, description, drawn, out_of_sight, rolls, speech, square_of, tally,
}
import ./support/steps { build_a_market, choose, press_all }

with test_tabs

const whey_right = "/?market=own-dry-1ooxo-oosoc-o2oox-xoooo-oo3oo"

fn make(tab: BrowserTab) {
  tab.click("More markets")
  choose(tab, make_button)
  expect tab.count(css("dialog")) == 0
}

fn can_make(tab: BrowserTab) -> Bool {
  tab.click("More markets")
  is_enabled = tab.is_enabled(make_button)
  tab.click("Close")
  is_enabled
}

fn go_back(tab: BrowserTab) {
  tab.back()
  wait(1s)
}

test "the new market has its own par and rosette, and the game that it came from is one Back" {
  tab = open_market("/?market=whey", effects: :quiet)
  press_all(tab, "right")
  make(tab)
  expect tab.address() == whey_right and tab.is_visible("A home-made market")
  expect tally(tab) == ["0", "5"] and tab.is_disabled("Undo")
  press_all(tab, "left down right up left")
  expect tab.is_visible("Gold rosette")
  go_back(tab)
  expect tab.is_visible("Whey Cross") and tally(tab) == ["1", "4"]
  expect tab.is_visible("2. Whey Cross") and tab.count(css(".ribbon")) == 0
}

test "Make takes the last roll, ahead of the picture or after Undo, and stands everyone up" {
  tab = open_market("/?market=whey", effects: :quiet)
  tab.press("down")
  tab.press("right")
  expect description(tab).contains("B2, seated")
  tab.click("More markets")
  expect square_of(tab, ".board .cheese") == (0, 1)
  choose(tab, make_button)
  expect tab.address() == "/?market=own-dry-1ooxo-o2soo-ooocx-xoooo-oo3oo"
  expect drawn(tab) == "↖ . . # .\n. ↗ S . .\n. . . O #\n# . . . .\n. . ↙ . ."
  expect tally(tab) == ["0", "8"]
  go_back(tab)
  tab.click("Undo")
  make(tab)
  expect tab.address() == "/?market=own-dry-1ooxo-oosoo-c2oox-xoooo-oo3oo"
  expect tally(tab) == ["0", "3"]
}

test "a hint stays with the game that it was given in" {
  tab = open_market("/?market=puddleby", effects: :quiet)
  press_all(tab, "left h")
  make(tab)
  expect tab.address() == "/?market=own-rainy-oo4oo-oooso-o1oxo-cooxo-xoooo"
  expect tally(tab) == ["0", "4"] and not tab.is_visible(hint_counts)
  go_back(tab)
  expect tab.is_visible("Puddleby") and tally(tab) == ["1", "3"] and tab.is_visible(hint_counts)
}

test "a layout's kept game comes back, and making the market that's open only closes the dialog" {
  tab = open_market("/?market=whey", effects: :quiet)
  press_all(tab, "right")
  make(tab)
  press_all(tab, "left")
  go_back(tab)
  make(tab)
  expect tally(tab) == ["1", "5"] and square_of(tab, ".board .cheese") == (0, 1)
  press_all(tab, "right")
  make(tab)
  expect tab.address() == whey_right and tally(tab) == ["2", "5"]
  go_back(tab)
  expect tab.is_visible("Whey Cross")
}

test "Make works in home-made, daily and fresh markets" {
  (from, key, code, par) = each(
    (whey_right, "up", "own-dry-1ooxc-oosoo-o2oox-xoooo-oo3oo", "6"),
    (
      "/?market=2027-01-08",
      "left",
      "own-dry-oooo4ox-oooooox-oox1o2o-1xoo2oo-ooxoxso-x4ooo2o-coooooo",
      "9",
    ),
    (
      "/?market=mild-rainy-4711",
      "down",
      "own-rainy-oxoooo-4oxoo2-sooooo-oxxooo-oooo1o-3cxooo",
      "2",
    ),
  )

  tab = open_market(from, effects: :quiet)
  press_all(tab, key)
  position = description(tab)
  make(tab)
  expect tab.address() == "/?market={code}" and tally(tab) == ["0", par]
  expect description(tab) == position.replace("seated for 2 rolls", "standing")
}

test "Make is disabled at 0 rolls, after a win and in the builder, which still copies the start" {
  tab = open_market("/?market=whey", effects: :quiet)
  expect not can_make(tab)
  press_all(tab, "down")
  expect can_make(tab)
  for key in ["right", "up", "left"] { tab.press(key) }
  expect not can_make(tab) and not tab.is_visible("Gold rosette")
  wait(3s)
  expect not can_make(tab) and tab.is_visible("Gold rosette")
  build_a_market(tab)
  expect tab.address() == "/?build=own-dry-1ooxo-cosoo-o2oox-xoooo-oo3oo" and not can_make(tab)
}

test "Make is disabled while a market is being set up, and then follows the game that comes back" {
  tab = open_market("/?market=whey", effects: :quiet)
  press_all(tab, "right")
  choose(tab, "1. Little Curd")
  press_all(tab, "right")
  tab.click("More markets")
  tab.back()
  expect tab.is_visible("Setting up the stalls…") and tab.is_disabled(make_button)
  wait(1s)
  choose(tab, make_button)
  expect tab.address() == whey_right
}

test "Make is disabled with a shopper on the scale, seated or standing, and the dialog says why" {
  why = "A market can't start from here, since a shopper is on the scale."
  tab = open_market("/?market=whey", effects: :quiet)
  press_all(tab, "down right down right up")
  for key in ["left", "up", "right", "left"] {
    press_all(tab, key)
    is_covered = rolls(tab) != "6"
    tab.click("More markets")
    expect tab.is_disabled(make_button) == is_covered and tab.is_visible(why) == is_covered
    tab.click("Close")
  }

  expect description(tab).contains("C2, standing")
}

test "a position that doesn't pass opens in the builder with its reason, and is still one Back" {
  (from, keys, code, reason) = each(
    ("puddleby", "up right", "own-rainy-oooc4-oooso-o1oxo-oooxo-xoooo", reason_1),
    ("curd", "right", "own-dry-o3xoo-xooox-o4soo-ooooc-ooooo", reason_2),
    ("own-dry-coo3-2ooo-ooos-oox2", "right", "own-dry-oooc-2oo3-ooos-oox2", reason_3),
  )

  tab = open_market("/?market={from}", effects: :quiet)
  press_all(tab, keys)
  left = (drawn(tab), tally(tab), all_that_is_kept(tab))
  make(tab)
  expect tab.address() == "/?build={code}" and speech(tab) == reason
  go_back(tab)
  expect tab.address() == "/?market={from}"
  expect (drawn(tab), tally(tab), all_that_is_kept(tab)) == left
}

test "making changes nothing that's kept, even with another tab playing both markets" {
  maker = open_market("/?market=whey", effects: :quiet)
  other = open_market(whey_right, effects: :quiet)
  press_all(maker, "right")
  press_all(other, "left down right up left r left h")
  choose(other, "2. Whey Cross")
  press_all(other, "up")
  kept = all_that_is_kept(maker)
  expect kept.size == 5
  make(maker)
  expect maker.address() == whey_right and all_that_is_kept(maker) == kept
  expect tally(maker) == ["1", "5"] and maker.is_visible(hint_counts)
  build_a_market(maker)
  expect maker.name_of(css(".heading [role=img]")) == "Gold rosette"
}

test "the market that's open is known by its layout, whatever else is in its address" {
  tab = open_market("{whey_right}&from=a-friend", effects: :quiet)
  tab.set_storage_full(true)
  press_all(tab, "left right")
  make(tab)
  expect tab.address() == "{whey_right}&from=a-friend" and tally(tab) == ["2", "5"]
}

test "a market can be made and played by keys alone" {
  tab = open_market("/?market=whey", effects: :quiet)
  press_all(tab, "right")
  tab.focus("More markets")
  press_all(tab, "enter tab tab tab tab tab tab tab")
  expect tab.is_focused(make_button)
  press_all(tab, each("enter", "space"))
  press_all(tab, "left")
  expect tab.address() == whey_right and tally(tab) == ["1", "5"]
}

test "a market can be made from The Grand Fair by touch, on the smallest screens too" {
  set_time_limit(2m)
  (width, height) = each((1280, 800), (360, 640), (568, 320))
  tab = open_market("/?market=fair", phone: (width, height))
  for button in ["Roll down", "Roll right", "More markets"] { tab.tap(button) }
  wait(1s)
  expect not tab.overflows_horizontally(css("dialog, dialog .build"))
  expect tab.bounding_boxes(css("dialog .build")).count(box => box.height >= 40.0) == 2
  tab.tap(make_button)
  wait(1s)
  expect tab.address()
    == "/?market=own-rainy-4xo424oo-oo33os1o-oxo4oooo-xooooxoo-oxooooo1-xoxooooo-oo2ooxxo-oooocxoo"

  expect tally(tab) == ["0", "8"] and out_of_sight(tab, width, height) == []
  for way in "up right left right down left up right".words() { tab.tap("Roll {way}") }
  wait(5s)
  expect tab.is_visible("Gold rosette")
}

test "a double click on Make a market from here doesn't press the game's button that's under it" {
  set_time_limit(2m)
  tab = open_market("/?market=own-dry-1ooxo-oosoc-o2oox-xoooo-oo3oo", phone: (568, 320))
  press_all(tab, "left right")
  kept = all_that_is_kept(tab)
  button = each("Undo", "Hint", "Roll up")
  under = tab.bounding_box(button)
  tab.tap("More markets")
  wait(1s)
  tab.scroll_by(css("dialog"), 0.0, tab.bounding_box(make_button).y - under.y)
  wait(1s)
  tab.point_at(make_button, under.x + 20.0 - tab.bounding_box(make_button).x, 20.0)
  tab.double_click(make_button)
  wait(1s)
  expect tab.count(css("dialog")) == 0 and all_that_is_kept(tab) == kept

  // The pointer is on that button, so a click that's meant for it does change the game.
  click(tab)
  wait(1s)
  expect all_that_is_kept(tab) != kept
}
