import test_tabs { css, wait }
import ./support/opening { open_market, wait_for_market }
import ./support/samples { curd_at_par, hint_counts, puddleby_at_par }
import ./support/screen { speech, square_of }
import ./support/steps { follow_hints, press_all }

with test_tabs

const dead_end = "I'm afraid there's no way to my scale from here. Undo a roll or two, or restart."

test "a hint names and previews the next roll, and the win is then bronze" {
  tab = open_market()
  press_all(tab, "h")
  expect speech(tab) == "Between ourselves: roll right. It's 3 rolls from here."
  expect square_of(tab, ".ghost.landing") == (4, 3)
  expect tab.attribute(css(".hinted"), "aria-label") == "Roll right"
  press_all(tab, "right up h")
  expect speech(tab) == "Between ourselves: roll left, and you're there."
  press_all(tab, "left h")
  expect tab.is_visible("Bronze rosette") and tab.is_visible("1. Little Curd, bronze rosette")
}

test "a hint outlasts Restart, but doesn't count in another market" {
  tab = open_market()
  press_all(tab, "h")
  press_all(tab, "right r right up left")
  expect tab.is_visible("Bronze rosette")
  tab.click("5. Puddleby")
  wait(3s)
  press_all(tab, puddleby_at_par)
  expect tab.is_visible("Gold rosette")
}

test "a hint outlasts Undo, Play again and the link to the market that's already open" {
  tab = open_market()
  press_all(tab, "h")
  press_all(tab, "right z")
  tab.click("1. Little Curd")
  press_all(tab, curd_at_par)
  expect tab.is_visible("Bronze rosette")
  tab.click("Play again")
  press_all(tab, curd_at_par)
  expect tab.is_visible("Bronze rosette") and tab.is_visible("1. Little Curd, bronze rosette")
}

test "a market that was left won opens with no hint, so a player who comes back can win gold" {
  set_time_limit(2m)
  tab = open_market()
  follow_hints(tab, 3)
  expect tab.is_visible("1. Little Curd, bronze rosette")
  if each(true, false) {
    tab.reload()
  } else {
    tab.click("Next town")
    wait(1s)
    tab.click("1. Little Curd, bronze rosette")
    wait(1s)
  }

  wait_for_market(tab)
  press_all(tab, curd_at_par)
  expect tab.is_visible("Gold rosette") and tab.is_visible("1. Little Curd, gold rosette")
}

test "a hint that's still on its way isn't given in the next market, or held against it" {
  tab = open_market()
  tab.click("Hint")
  expect speech(tab) == "Let me see…"
  tab.click("5. Puddleby")
  wait(3s)
  expect speech(tab).starts_with("Rain!")
  press_all(tab, puddleby_at_par)
  expect tab.is_visible("Gold rosette")
}

test "a hint that's overtaken by a roll is never given, and costs nothing" {
  tab = open_market()
  tab.click("Hint")
  expect speech(tab) == "Let me see…"
  press_all(tab, "right")
  expect tab.count(css(".hinted")) == 0 and speech(tab).starts_with("Look out!")
  press_all(tab, "up left")
  expect tab.is_visible("Gold rosette")
}

test "a push at the wall doesn't silence a hint that's on its way" {
  tab = open_market()
  tab.click("Hint")
  expect speech(tab) == "Let me see…"
  press_all(tab, "left")
  expect speech(tab) == "Between ourselves: roll right. It's 3 rolls from here."
}

test "whatever is pressed while the judge thinks, a hint counts only if it's spoken" {
  set_time_limit(2m)
  tab = open_market()
  tab.click("Sound")
  tab.click("Hint")
  expect speech(tab) == "Let me see…"
  keys = ["left", "right", "shift+up", "z", "r", "h"]
  press_all(tab, "{each(keys)} {each(keys)}")
  was_spoken = speech(tab).starts_with("Between ourselves")
  expect tab.is_visible(hint_counts) == was_spoken
  press_all(tab, "r right up left")
  expect tab.texts(css(".win-panel h3"))
    == [if was_spoken { "Bronze rosette" } else { "Gold rosette" }]
}

test "being told of a dead end costs nothing" {
  tab = open_market()
  press_all(tab, "down h")
  expect speech(tab) == dead_end
  press_all(tab, "z right up left")
  expect tab.is_visible("Gold rosette")
}

test "a dead end is pointed out unasked, but only once par is used up" {
  tab = open_market()
  press_all(tab, "down right")
  expect speech(tab) == "Thud. Everyone is on their feet."
  press_all(tab, "left")
  expect speech(tab) == dead_end
}

test "a blocked push doesn't silence word of a dead end that's on its way" {
  tab = open_market()
  press_all(tab, "down right left left")
  expect speech(tab) == dead_end
}

test "a search that gives up isn't called a dead end, and costs nothing" {
  set_time_limit(2m)
  tab = open_market("/?market=fair", effects: :still)
  press_all(tab, "down right up right left down up right up down up left")
  expect speech(tab) == "Look out! 3 shoppers are down for two rolls."
  press_all(tab, "h")
  expect speech(tab) == "If there's a way from here, it's a long one. I'd undo a roll or two."

  // There is one, of 27 rolls.
  press_all(tab, "down right down right up left down right down left up left down up down")
  press_all(tab, "right up down up left down up right down left up right")
  expect speech(tab) == "A fine cheese, if a little dented after 39 rolls. Do it in 12 for gold."
}

test "word of a dead end goes with the scene that it was about, even if it's still on its way" {
  set_time_limit(2m)
  tab = open_market()
  for key in ["down", "right", "left"] { tab.press(key) }
  if each(true, false) { tab.press("h") }
  if each(true, false) { wait(3s) }
  if each(true, false) { tab.click("Restart") } else { tab.click("5. Puddleby") }
  wait(3s)
  expect speech(tab)
    .starts_with(if tab.address() == "/?market=curd" { "Bring the" } else { "Rain!" })
}

test "following the hints wins the last town in par" {
  set_time_limit(2m)
  tab = open_market("/?market=fair")
  follow_hints(tab, 12)
  expect speech(tab) == "Weighed at last, in 12 rolls and with a little help from me."
}

test "a hint's preview takes the place of one that the player had asked for" {
  tab = open_market()
  tab.press("shift+down")
  tab.click("Hint")
  wait(1s)
  expect square_of(tab, ".ghost.landing") == (4, 3)
}
