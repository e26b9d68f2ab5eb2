import test_tabs { css, wait }
import time
import ./support/opening { open_market, reload }
import ./support/samples { curd_at_par }
import ./support/screen { drawn, rolls, speech, tally }
import ./support/steps { choose, follow_hints, press_all }

with test_tabs

test "a fresh market has the level and weather that were chosen, and its link opens the same one" {
  tab = open_market()
  tab.click("More markets")
  tab.click("Rainy")
  tab.click(css("dialog .levels button:nth-child(2)"))
  wait(1s)
  expect tab.is_visible("Mature and rainy") and tally(tab) == ["0", "8"]
  expect speech(tab)
    == "It's raining, so divers skid as far as there's room. I make it 8 rolls to my scale."

  tab.click("Copy a link to this market")
  link = tab.copied() else panic("nothing was copied")
  expect link.starts_with("http") and link.ends_with(tab.address())
  expect drawn(open_market(tab.address())) == drawn(tab)
}

test "the choice of weather outlasts the dialog and a change of town, but not a reload" {
  tab = open_market()
  for button in ["More markets", "Rainy", "Close", "2. Whey Cross", "More markets"] {
    choose(tab, button)
  }

  expect tab.texts(css("dialog [aria-pressed=true]")) == ["Rainy"]
  choose(tab, css("dialog .levels button:nth-child(1)"))
  expect tab.is_visible("Mild and rainy")
  reload(tab)
  tab.click("More markets")
  expect tab.texts(css("dialog [aria-pressed=true]")) == ["Dry"]
}

test "the market of the day is today's, and tomorrow has another" {
  tab = open_market()
  var seen = List<Text>()
  for _ in 0..2 {
    tab.click("More markets")
    tab.click(css("dialog > .choice"))
    wait(1s)
    expect tab.address() == "/?market={time.date(Clock.now())}"
    expect not seen.has(drawn(tab))
    seen.push(drawn(tab))
    wait(24h)
  }
}

test "the keys don't roll the cheese behind a dialog" {
  tab = open_market()
  tab.click("More markets")
  press_all(tab, "right escape")
  expect tab.count(css("dialog")) == 0 and rolls(tab) == "0"
  press_all(tab, "right")
  expect rolls(tab) == "1"
}

test "winning a fresh market leads to another of its kind" {
  tab = open_market("/?market=mild-rainy-4711")
  follow_hints(tab, 5)
  tab.click("A fresh market")
  wait(1s)
  expect tab.is_visible("Mild and rainy") and tally(tab) == ["0", "5"]
  expect tab.address() != "/?market=mild-rainy-4711"
}

test "the last town leads to a vintage market, and a day's to a mature one, in the same weather" {
  set_time_limit(2m)
  (market, keys, title, par) = each(
    (
      "fair",
      "down right up down up right left right down left up right",
      "Vintage and rainy",
      "11",
    ),
    ("2027-01-08", "up left up right down right up left", "Mature and dry", "8"),
    ("2027-01-09", "up left down right up left down right", "Mature and rainy", "8"),
  )

  tab = open_market("/?market={market}", effects: :still)
  press_all(tab, keys)
  choose(tab, "A fresh market")
  expect tab.is_visible(title) and tally(tab) == ["0", par]
}

test "the market of the day shows its own rosette" {
  tab = open_market()
  press_all(tab, curd_at_par)
  tab.click("More markets")
  expect tab.count(css("dialog .ribbon")) == 0
  tab.click(css("dialog > .choice"))
  wait(1s)
  follow_hints(tab, 8)
  tab.click("More markets")
  expect tab.count(css("dialog .ribbon.bronze")) == 1
}
