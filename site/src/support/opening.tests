// Opens the page for a test.
import test_tabs { BrowserTab, becomes_true, css, open_blank_tab, open_tab, wait }

pub fn wait_for_market(tab: BrowserTab) {
  expect becomes_true(10s, () => tab.count(css(".board")) == 1)
}

pub fn open_market(address: Str = "/") -> BrowserTab {
  tab = open_tab(address)
  wait_for_market(tab)
  tab
}

// With no sound a test needs no Chromium.
pub fn open_at(address: Str) -> BrowserTab {
  tab = open_blank_tab()
  tab.store(:local, "runaway-cheese.sound", "false")
  tab.set_frame_rate(20)
  tab.visit(address)
  wait_for_market(tab)
  wait(1s)
  tab
}

// Buttons are taller on a touch screen, so a small window alone doesn't show what a phone does.
pub fn open_on_phone(market: Str, width: Int, height: Int) -> BrowserTab {
  tab = open_blank_tab()
  tab.add_touch_screen()
  tab.resize(width, height)
  tab.visit("/?market={market}")
  wait_for_market(tab)
  tab
}
