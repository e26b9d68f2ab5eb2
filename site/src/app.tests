import test_tabs { css, wait }
import ./support/opening { open_market }
import ./support/samples { first_market }
import ./support/screen { drawn, is_at, speech, tally, transform_of }
import ./support/steps { press_all }

with test_tabs

const after_right = """
  . ↙ # . .
  # . . . #
  . 2 S . .
  . . . . O
  . . . . .
  """

test "the market is drawn with everything on its square" {
  tab = open_market()
  expect drawn(tab) == first_market and tally(tab) == ["0", "3"]
}

test "the first market is won just as README.md shows" {
  tab = open_market("/?market=curd")
  press_all(tab, "right")
  expect drawn(tab) == after_right
  press_all(tab, "up")
  expect drawn(tab) == ". ↙ # . .\n# . . . #\n. 1 S . O\n. . . . .\n. . . . ."
  press_all(tab, "left")
  expect drawn(tab) == ". ↙ # . .\n# . . . #\n. ↘ O . .\n. . . . .\n. . . . ."
  expect speech(tab) == "Magnificent! 3 rolls, and it can't be done in fewer."
  expect tab.is_visible("Gold rosette") and tab.is_visible("Next town")
}

test "a key or a button rolls the cheese, and the shopper in its lane dives" {
  tab = open_market()
  key = each("right", "d", "")
  if key.is_empty() { tab.click("Roll right") } else { tab.press(key) }
  wait(3s)
  expect drawn(tab) == after_right and tally(tab) == ["1", "3"]
}

test "a seated shopper counts down, and then gets up" {
  tab = open_market()
  press_all(tab, "right down")
  expect drawn(tab).lines()[2] == ". 1 S . ."
  press_all(tab, "left")
  expect drawn(tab).lines()[2] == ". ↘ S . ."
}

test "a push at the wall costs no roll, and leaves nothing to undo" {
  tab = open_market()
  press_all(tab, "left")
  expect tally(tab) == ["0", "3"] and tab.is_disabled("Undo")
  press_all(tab, "right right right")
  expect drawn(tab) == after_right and tally(tab) == ["1", "3"]
}

test "Undo takes back a roll, or a restart" {
  tab = open_market()
  press_all(tab, "right down z")
  expect drawn(tab) == after_right
  tab.click("Restart")
  expect drawn(tab) == first_market and tally(tab) == ["0", "3"]
  press_all(tab, "r")
  tab.click("Undo")
  expect drawn(tab) == after_right and tally(tab) == ["1", "3"]
  press_all(tab, "z z z")
  expect drawn(tab) == first_market and tab.is_disabled("Undo")
}

test "W, A, S and D roll the cheese, and Ctrl+Z undoes" {
  tab = open_market("/?market=whey", effects: :quiet)
  press_all(tab, "s d w")
  expect is_at(tab, 3, "D2")
  press_all(tab, "ctrl+z")
  expect is_at(tab, 2, "D3")
  press_all(tab, "w a")
  expect tab.is_visible("Gold rosette")
}

test "once the cheese is on the scale, it stays there" {
  tab = open_market()
  press_all(tab, "right up left down")
  expect drawn(tab).lines()[2] == ". ↘ O . ." and tally(tab) == ["3", "3"]
}

test "the cheese is seen rolling, and Undo can cut that short" {
  tab = open_market()
  tab.press("right")
  wait(350ms)
  expect 100 < transform_of(tab, ".board .cheese").0 < 400
  tab.press("z")
  expect drawn(tab) == first_market
  press_all(tab, "right")
  expect drawn(tab) == after_right
}

test "the picture is described in words, which follow the game" {
  tab = open_market()
  press_all(tab, "right")
  expect tab.attribute(css(".board"), "aria-label")
    == "A dry market from A1 at the top left to E5. Cheese: E4. Scale: C3. Stalls: C1, A2, E2. "
      + "Shoppers: B1, standing, prefers down or left; B3, seated for 2 rolls, prefers down or right."
}

test "the sound stays off once it has been turned off" {
  tab = open_market()
  expect tab.attribute("Sound", "aria-pressed") == "true"
  tab.click("Sound")
  expect open_market().attribute("Sound", "aria-pressed") == "false"
}

test "someone who has asked for less motion sees each roll's end at once" {
  tab = open_market()
  tab.set_reduced_motion(true)
  tab.press("right")
  expect drawn(tab) == after_right
}

test "nothing that's clicked or typed at random makes the page panic" {
  set_time_limit(2m)
  open_market().run_random_steps(80)
}

test "the keys still work after a button has run out of things to do" {
  tab = open_market()
  press_all(tab, "right")
  tab.click(each("Undo", "Restart"))
  press_all(tab, "right")
  expect drawn(tab) == after_right
}
