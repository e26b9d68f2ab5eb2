import test_tabs { BrowserTab, css, open_blank_tab, wait }
import ./rules/tour { Town }
import ./support/opening { open_market, reload, visit, wait_for_market }
import ./support/samples { curd_at_par, first_market, puddleby_at_par, puddleby_over_par }
import ./support/screen { description, drawn, speech, tally }
import ./support/steps { press_all }

with test_tabs

test "par wins gold, and Enter goes on to the next town" {
  tab = open_market()
  press_all(tab, curd_at_par)
  expect tab.is_visible("Gold rosette")
  expect speech(tab) == "Magnificent! 3 rolls, and it can't be done in fewer."
  press_all(tab, "enter")
  expect tab.is_visible("Whey Cross") and tally(tab) == ["0", "4"] and tab.is_disabled("Undo")
  press_all(tab, "down")
  expect tally(tab) == ["1", "4"]
}

test "one roll over par wins silver, which gold replaces but not the other way round" {
  tab = open_market("/?market=puddleby")
  press_all(tab, puddleby_over_par)
  expect speech(tab) == "A fine cheese, if a little dented after 4 rolls. Do it in 3 for gold."
  expect tab.is_visible("Silver rosette") and tab.is_visible("5. Puddleby, silver rosette")
  expect tab.count(css(".win-panel .ribbon.silver")) == 1
    and tab.count(css(".tour .ribbon.silver")) == 1

  tab.click("Play again")
  expect tally(tab) == ["0", "3"]
  press_all(tab, "{puddleby_at_par} r {puddleby_over_par}")
  expect tab.is_visible("Silver rosette") and tab.is_visible("5. Puddleby, gold rosette")
  expect tab.count(css(".tour .ribbon")) == 1
}

test "a win that Undo brings back keeps its rosette, though a hint was taken since" {
  tab = open_market()
  press_all(tab, curd_at_par)
  press_all(tab, "r h")
  press_all(tab, "z")
  expect speech(tab) == "Magnificent! 3 rolls, and it can't be done in fewer."
  expect tab.is_visible("Gold rosette")

  // This win does come after the hint.
  press_all(tab, "z left")
  expect tab.is_visible("Bronze rosette") and tab.is_visible("1. Little Curd, gold rosette")
}

// These are for Puddleby.
table Step     | keys: Str {
  win_at_par   | "r {puddleby_at_par}"
  win_over_par | "r {puddleby_over_par}"
  hint         | "r h"
  roll         | "up"
}

fn game_on_show(tab: BrowserTab) -> List<Text> {
  tally(tab) + [description(tab)] + tab.texts(css(".win-panel h3"))
}

test "Undo brings back each position and rosette just as it was" {
  set_time_limit(2m)
  tab = open_market("/?market=puddleby", effects: :quiet)
  var earlier = List<List<Text>>()
  for step in [each(Step.all), each(Step.all), each(Step.all)] {
    for key in step.keys.words() {
      before = game_on_show(tab)
      press_all(tab, key)
      if game_on_show(tab) != before { earlier.push(before) }
    }
  }

  for before in reverse earlier {
    tab.press("z")
    expect game_on_show(tab) == before
  }
}

test "the page opens at the first town that hasn't been won" {
  tab = open_market()
  press_all(tab, curd_at_par)
  later = open_market()
  expect later.is_visible("Whey Cross") and later.is_visible("1. Little Curd, gold rosette")
}

test "the page opens at a late town that's the only one unwon, and at the first if all are won" {
  (unwon, opened, count) = each((some(Town.brine), "brine", 11), (none, "curd", 12))
  won = Town.all.filter(town => town != unwon)
  entries = won.map(town => "\"{town.name}\":\"bronze\"").join(",")
  tab = open_blank_tab()
  tab.store(:local, "runaway-cheese.rosettes", "\{\"best\":\{{entries}}}")
  visit(tab, "/")
  expect tab.address() == "/?market={opened}" and tab.count(css(".tour .ribbon.bronze")) == count
}

test "leaving in the middle of a winning roll keeps the rosette, and Back starts that town afresh" {
  tab = open_market()
  for key in ["right", "up", "left"] { tab.press(key) }
  tab.click("5. Puddleby")
  wait(100ms)
  wait_for_market(tab)
  expect drawn(tab) == ". . ↘ . .\n. . . S .\n. ↖ . # .\n. . O # .\n# . . . ."
  expect tab.texts(css(".tour a:has(.ribbon)")) == ["1"]
    and tab.texts(css("[aria-current]")) == ["5"]

  tab.back()
  wait(100ms)
  wait_for_market(tab)
  expect drawn(tab) == first_market
}

test "damaged saved rosettes don't stop the game" {
  tab = open_market()
  tab.store(:local, "runaway-cheese.rosettes", "\{\"best\": 7")
  visit(tab, "/")
  press_all(tab, curd_at_par)
  expect tab.is_visible("1. Little Curd, gold rosette")
}

test "one rosette that can't be read doesn't hide the others, or lose them" {
  tab = open_market()
  tab.store(:local, "runaway-cheese.rosettes", `{"best":{"whey":"silver","rind":"golden"}}`)
  reload(tab)
  expect tab.is_visible("2. Whey Cross, silver rosette") and tab.is_visible("9. Old Rind")
  press_all(tab, curd_at_par)
  reload(tab)
  expect tab.is_visible("1. Little Curd, gold rosette")
  expect tab.is_visible("2. Whey Cross, silver rosette") and tab.count(css(".tour .ribbon")) == 2
}

// What may be saved for a town, and the rosette that it stands for, where 0 is none and 3 gold.
table Entry | text: Str             | rank: Int {
  gold      | `"gold"`              | 3
  silver    | `"silver"`            | 2
  bronze    | `"bronze"`            | 1
  unknown   | `"golden"`            | 0
  broken    | `"\ud800"`            | 0
  number    | `1e999`               | 0
  nothing   | `null`                | 0
  list      | `["gold"]`            | 0
  object    | `{"gold":1,"gold":2}` | 0
}

type SavedTown = whey | rind | fair
type Entries = List<(SavedTown, Entry)> where it.size <= 6

test "each town shows the best that can be read for it, whatever else is saved" (entries: Entries) {
  set_time_limit(2m)
  tab = open_blank_tab()
  members = entries.map(((town, entry)) => "\"{town.name}\":{entry.text}").join(",")
  tab.store(:local, "runaway-cheese.rosettes", "\{\"best\":\{{members}}}")
  tab.store(:local, "runaway-cheese.sound", "false")
  tab.set_frame_rate(20)

  // The first win saves the collection, and the second visit reads that back.
  for _ in 0..2 {
    visit(tab, "/?market=curd")
    for town in SavedTown.all {
      best = entries.filter(it => it.0 == town).map(it => it.1.rank).max() else 0
      for rank, name in ["bronze", "silver", "gold"] {
        shown = tab.count(css("a[href$={town.name}] .ribbon.{name}"))
        expect shown == if best == rank + 1 { 1 } else { 0 }
      }
    }

    press_all(tab, curd_at_par)
    expect tab.is_visible("1. Little Curd, gold rosette")
  }
}

test "rosettes that were saved on an earlier visit are read, and added to in the same form" {
  tab = open_market()
  tab.store(:local, "runaway-cheese.rosettes", `{"best":{"whey":"silver","2027-01-08":"gold"}}`)
  visit(tab, "/")
  press_all(tab, curd_at_par)
  expect tab.is_visible("2. Whey Cross, silver rosette")
  expect tab.stored(:local, "runaway-cheese.rosettes")
    == `{"best":{"whey":"silver","2027-01-08":"gold","curd":"gold"}}`
}

test "tabs that are played at the same time keep each other's rosettes" {
  set_time_limit(2m)
  at_par = open_market("/?market=curd")
  elsewhere = open_market("/?market=puddleby")
  hinted = open_market("/?market=curd")
  press_all(hinted, "h")
  press_all(hinted, "right up")
  press_all(elsewhere, "down up right")
  press_all(at_par, "right up")

  // The three winning rolls come with no time between them.
  at_par.press("left")
  elsewhere.press("down")
  hinted.press("left")
  wait(3s)
  expect hinted.is_visible("Bronze rosette")
  for tab in [at_par, elsewhere, hinted, open_market()] {
    expect tab.is_visible("1. Little Curd, gold rosette")
    expect tab.is_visible("5. Puddleby, silver rosette") and tab.count(css(".tour .ribbon")) == 2
  }
}
