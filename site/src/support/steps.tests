// What a player does with the keys and the buttons.
import test_tabs { BrowserTab, css, wait }

// Presses each key, and gives the picture time to catch up.
pub fn press_all(tab: BrowserTab, keys: Str) {
  for key in keys.words() { tab.press(key) }
  wait(3s)
}

// Asks for a hint before each roll, and takes it.
pub fn follow_hints(tab: BrowserTab, count: Int) {
  for _ in 0..count {
    tab.press("h")
    wait(50ms)
    tab.click(css(".hinted"))
  }

  wait(3s)
}

// Clicks a button, and gives the page time to set up a market or to judge one.
pub fn choose(tab: BrowserTab, button: Str) {
  tab.click(button)
  wait(1s)
}

pub fn build_a_market(tab: BrowserTab) {
  tab.click("More markets")
  choose(tab, "Build a market")
}

// A square is named as for a screen reader, such as "A4".
pub fn square(name: Str) -> Text { css("[role=gridcell][aria-label^='{name},']") }

pub fn put(tab: BrowserTab, thing: Str, name: Str) {
  tab.click(thing)
  tab.click(square(name))
  wait(1s)
}
