import test_tabs { css, wait }
import ./support/opening { open_market }
import ./support/screen { is_at, speech }
import ./support/steps { press_all }

with test_tabs

test "the judge says who is down, and for how long" {
  tab = open_market("/?market=drizzle")
  expect speech(tab).starts_with("Roll away and come straight back")
  press_all(tab, "left")
  expect speech(tab) == "Look out! 1 shopper is down for two rolls."
  press_all(tab, "up")
  expect speech(tab)
    == "Look out! 1 shopper is down for two rolls. 1 shopper gets up after the next roll."
  press_all(tab, "left")
  expect speech(tab) == "Thud. 1 shopper gets up after the next roll."
  press_all(tab, "down")
  expect speech(tab) == "Thud. Everyone is on their feet."
}

test "the judge explains a push that came to nothing, until the next one" {
  tab = open_market()
  press_all(tab, "left")
  expect speech(tab) == "The cheese can't roll left from here."
  press_all(tab, "down")
  expect speech(tab) == "Thud. Everyone is on their feet."
}

test "rolling over the scale doesn't count" {
  tab = open_market()
  press_all(tab, "up right")
  expect speech(tab) == "Straight over my scale! It has to stop there. Everyone is on their feet."
}

test "the judge notices a shopper who's used as a brake" {
  tab = open_market("/?market=puddleby")
  press_all(tab, "up right")
  expect speech(tab)
    == "Oof! A seated shopper makes a fine brake. 1 shopper gets up after the next roll."
}

test "the judge tells of a shopper with no room to dive, and gives no rosette ahead of the picture" {
  tab = open_market("/?market=own-dry-cooo-2sxo-3xox-oooo", effects: :quiet)
  expect speech(tab)
    == "It's dry, so divers land on the next square. I make it 4 rolls to my scale."
  press_all(tab, "down")
  expect is_at(tab, 1, "A2")
  expect speech(tab)
    == "With no room to dive, that one sat down on the spot. 2 shoppers are down for two rolls."
  press_all(tab, "up down")
  tab.press("right")
  expect speech(tab) == "Here it comes…" and tab.count(css(".ribbon")) == 0
  wait(3s)
  expect tab.is_visible("Gold rosette") and tab.count(css(".ribbon")) == 1
}

test "holding a key down is one push" {
  tab = open_market()
  tab.key_down("right")
  tab.key_repeat("right")
  tab.key_up("right")
  expect speech(tab) == "Look out! 1 shopper is down for two rolls."
}
