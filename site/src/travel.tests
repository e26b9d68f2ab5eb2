import test_tabs { css, open_tab, wait }
import ./rules/links { pinned }
import ./support/opening { open_market }
import ./support/pointing { middle_of, point }
import ./support/samples { first_market, puddleby_at_par }
import ./support/screen { drawn, tally }
import ./support/steps { press_all }

with test_tabs

test "a link opens its own market" {
  tab = open_market("/?market=puddleby")
  expect tab.texts(css("hgroup > *")) == ["Town 5 of 12", "Puddleby"]
  expect tab.count(css(".board .rain")) == 1
  press_all(tab, puddleby_at_par)
  expect drawn(tab) == ". . . . ↘\n. . . O .\n. ↖ . # .\n. . . # .\n# . . . ."
}

// The other pins are tried on native code, and this tries the JavaScript that the page ships.
test "the page draws the very market that's pinned for a link" {
  set_time_limit(2m)
  link = each("fair", "2027-01-08", "2027-01-09", "vintage-dry-31", "vintage-rainy-4294967295")
  tab = open_market("/?market={link}")
  weather = if tab.count(css(".board .rain")) == 0 { "dry" } else { "rainy" }
  expect "{link}: {weather}, par {tally(tab)[1]}\n{drawn(tab)}" == pinned(link)
}

test "a damaged link says so, and opens the tour" {
  tab = open_market("/?market=nowhere")
  expect tab.is_visible("That link doesn't name a market, so here's the tour.")
  expect drawn(tab) == first_market and tab.address() == "/?market=curd"
}

test "keys that are pressed while the market is being set up do nothing" {
  tab = open_tab("/?market=curd")
  expect tab.is_visible("Setting up the stalls…")
  press_all(tab, "right z r")
  expect drawn(tab) == first_market and tally(tab) == ["0", "3"]
}

type Unfinished = preview | press | swipe | roll | blocked_push | hint

test "a market opens as it does from a link, whatever was left unfinished in the last" {
  set_time_limit(2m)
  tab = open_market()
  as_new = tab.screen()
  tab.click("5. Puddleby")
  wait(1s)

  // The link would show its tooltip if it kept the focus.
  tab.focus("Hint")

  // This is in the cheese's row in both markets.
  point(tab, middle_of(tab, "B4"))
  unfinished = each(Unfinished.all)
  is_held = unfinished is :press | :swipe
  if is_held { tab.pointer_down() }
  match unfinished {
    :preview => tab.press("shift+up")
    :press => {}
    :swipe => point(tab, middle_of(tab, "D4"))
    :roll => tab.press("up")
    :blocked_push => tab.press("right")
    :hint => tab.press("h")
  }

  tab.back()
  wait(1s)
  expect tab.count(css(".preview")) == 0
  if is_held { tab.pointer_up() }
  expect tab.screen() == as_new
}
