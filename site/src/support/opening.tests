// Opens the page for a test.
import test_tabs { BrowserTab, becomes_true, css, open_blank_tab }
import ./screen { speech }

// Only `full` is what most players get. The others are for tests that would be slow with it.
// A sound needs Chromium, and so does asking for less motion, which ends each roll at once.
pub table Effects | has_sound: Bool | has_motion: Bool | frame_rate: Int? {
  full            | true            | true             | none
  quiet           | false           | true             | 20
  still           | true            | false            | 10
}

// `phone` is the width and height of a touch screen. Buttons are taller on one, so a small window
// alone doesn't show what a phone does. Tabs share their storage if they have the same `browser`.
pub fn open_market(
  address: Str = "/",
  effects: Effects = :full,
  phone: (Int, Int)? = none,
  browser: Str = "tab",
) -> BrowserTab {
  tab = open_blank_tab(browser: browser)
  if not effects.has_sound { tab.store(:local, "runaway-cheese.sound", "false") }
  if not effects.has_motion { tab.set_reduced_motion(true) }
  if effects.frame_rate is some(rate) { tab.set_frame_rate(rate) }
  if phone is some((width, height)) {
    tab.add_touch_screen()
    tab.resize(width, height)
  }

  visit(tab, address)
  tab
}

pub fn visit(tab: BrowserTab, address: Str) {
  tab.visit(address)
  wait_for_market(tab)
}

pub fn reload(tab: BrowserTab) {
  tab.reload()
  wait_for_market(tab)
}

// In the builder, this also waits for the judge's ruling.
pub fn wait_for_market(tab: BrowserTab) {
  expect becomes_true(10s, () => tab.count(css(".board")) == 1 and speech(tab) != "Let me see…")
}
