// Playing a market that has been built.
import test_tabs { BrowserTab, css, wait }
import ./support/opening { open_market }
import ./support/samples {
  curd, curd_at_par, curd_c2, hint_counts, puddleby_at_par, reason_1, reason_2, reason_3,
}
import ./support/screen { all_that_is_kept, speech, tally }
import ./support/steps { build_a_market, choose, follow_hints, press_all, put }

with test_tabs

fn rosettes_in_heading(tab: BrowserTab) -> Int { tab.count(css(".heading .ribbon")) }

test "Play opens the market that was built, whose rosette shows in the builder" {
  tab = open_market("/?build={curd}", effects: :quiet)
  put(tab, "Scale", "C2")
  expect rosettes_in_heading(tab) == 0
  choose(tab, "Play")
  expect tab.address() == "/?market={curd_c2}" and tab.is_visible("A home-made market")
  press_all(tab, "right up left up")
  expect tab.is_visible("Gold rosette") and tab.is_visible("1. Little Curd")
  expect tab.texts(css(".desk button")) == ["Edit this market", "Play again"]
  choose(tab, "Edit this market")
  expect tab.address() == "/?build={curd_c2}" and tab.is_disabled("Undo")
  expect tab.name_of(css(".heading [role=img]")) == "Gold rosette"

  // It belongs to that very layout and weather.
  choose(tab, "Rain")
  expect rosettes_in_heading(tab) == 0
  choose(tab, "Rain")
  expect rosettes_in_heading(tab) == 1
  put(tab, "Stall", "A5")
  expect rosettes_in_heading(tab) == 0
}

test "Play does nothing while the judge thinks, or once he has found a flaw" {
  tab = open_market("/?build={curd}", effects: :quiet)
  expect tab.is_enabled("Play")
  tab.click("Clear")
  for words in ["Let me see…", reason_2] {
    expect speech(tab) == words and tab.is_disabled("Play")
    tab.fire_event("Play", "click")
    wait(1s)
    expect tab.address().starts_with("/?build=") and tab.is_enabled("Undo")
  }
}

test "a link that doesn't pass opens in the builder with its reason, and Back goes on past it" {
  (code, reason) = each(
    ("own-dry-o3xoo-xooox-ooooo-c4oos-ooooo", reason_1),
    ("own-rainy-o4ooo-oo2oo-xoxoo-oooso-c4xoo", reason_2),
    ("own-dry-xxoo-o2sc-oxoo-oooo", reason_3),
  )

  tab = open_market("/?build={curd}", effects: :quiet)
  tab.visit("/?market={code}")
  wait(1s)
  expect tab.address() == "/?build={code}" and speech(tab) == reason and tab.is_disabled("Play")
  tab.back()
  wait(1s)
  expect tab.address() == "/?build={curd}"
}

test "a link that passes opens for play, and each of its shortest ways wins gold" {
  (code, keys, par) = each(
    ("own-dry-coo3-2ooo-ooos-oox2", "down right up right", "4"),
    ("own-dry-coo3-2ooo-ooos-oox2", "right left right down", "4"),
    (
      "own-rainy-o4soo-oo2oo-xoxoo-ooooo-c4xoo",
      "right up down up left right down up left down right up",
      "12",
    ),
  )

  tab = open_market("/?market={code}", effects: :quiet)
  expect tally(tab) == ["0", par]
  press_all(tab, keys)
  expect tab.is_visible("Gold rosette") and tally(tab) == [par, par]
}

test "a kept game and its hint belong to the layout, however it's arrived at" {
  tab = open_market("/?market={curd_c2}", effects: :quiet)
  press_all(tab, "right h")
  expect speech(tab).starts_with("Between ourselves: roll up.")
  build_a_market(tab)
  put(tab, "Shopper who prefers up or left", "B1")
  choose(tab, "Play")
  expect tally(tab) == ["0", "4"] and not tab.is_visible(hint_counts)
  build_a_market(tab)
  put(tab, "Shopper who prefers down or left", "B1")
  choose(tab, "Play")
  expect tally(tab) == ["1", "4"] and tab.is_visible(hint_counts)
  press_all(tab, "up left up")
  expect tab.is_visible("Bronze rosette")
}

test "a copy of a town shares no game, hint or rosette with the town" {
  tab = open_market("/?market=curd", effects: :quiet)
  press_all(tab, "right h")
  build_a_market(tab)
  choose(tab, "Play")
  expect tab.address() == "/?market={curd}"
  expect tally(tab) == ["0", "3"] and not tab.is_visible(hint_counts)
  press_all(tab, curd_at_par)
  expect tab.is_visible("Gold rosette")
  choose(tab, "1. Little Curd")
  expect tally(tab) == ["1", "3"] and tab.is_visible(hint_counts)
}

test "building changes nothing that's kept, whatever is pressed" {
  tab = open_market("/?market={curd_c2}", effects: :quiet)
  follow_hints(tab, 4)
  tab.click("Play again")
  press_all(tab, "right")
  kept = all_that_is_kept(tab)
  expect kept.size == 4
  build_a_market(tab)
  press_all(tab, "up left r h z")
  put(tab, "Eraser", "B1")
  for button in ["Grow", "Rain", "Shrink", "Clear", "Undo", "Undo"] { choose(tab, button) }
  expect all_that_is_kept(tab) == kept
}

test "a copy of a rainy town is rainy, and can be played at the town's par" {
  tab = open_market("/?market=puddleby", effects: :quiet)
  build_a_market(tab)
  expect tab.address().starts_with("/?build=own-rainy-") and tally(tab) == ["3"]
  choose(tab, "Play")
  press_all(tab, puddleby_at_par)
  expect tab.is_visible("Gold rosette") and tab.is_visible("5. Puddleby")
}

test "two tabs can build and play one layout, and neither disturbs the other" {
  builder = open_market("/?build={curd_c2}", effects: :quiet)
  player = open_market("/?market={curd_c2}", effects: :quiet)
  press_all(player, "right up")
  put(builder, "Stall", "A5")
  press_all(player, "left up")
  expect player.is_visible("Gold rosette") and rosettes_in_heading(builder) == 0
  choose(builder, "Undo")
  expect rosettes_in_heading(builder) == 1
}
