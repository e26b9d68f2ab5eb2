import test_tabs { BrowserTab, css, wait }
import ./support/opening { open_market, reload, visit }
import ./support/samples { curd_at_par, hint_counts, puddleby_at_par }
import ./support/screen { description, rolls, speech }
import ./support/steps { press_all }

with test_tabs

// The count of rolls that a new tab finds.
fn kept_rolls(market: Str) -> Text { rolls(open_market("/?market={market}", effects: :quiet)) }

fn has_all(text: Str, parts: [Str]) -> Bool { parts.all(part => text.contains(part)) }

test "a half-played game outlasts a reload and a visit to another town, and can still win gold" {
  tab = open_market("/?market=rennet", effects: :quiet)
  press_all(tab, "down right down")
  reload(tab)
  expect rolls(tab) == "3"
  left = description(tab)
  expect has_all(left, ["Cheese: F5", "C1, seated for 1 roll,", "E3, seated for 1 roll,"])
  tab.click("1. Little Curd")
  wait(1s)
  tab.back()
  wait(1s)
  expect rolls(tab) == "3" and description(tab) == left

  tab.click("Undo")
  expect rolls(tab) == "2"
  expect has_all(description(tab), [
    "Cheese: F2",
    "C1, seated for 2 rolls",
    "E3, seated for 2 rolls",
  ])
  press_all(tab, "down left down right")
  expect rolls(tab) == "6" and tab.is_visible("Gold rosette")
  reload(tab)
  expect rolls(tab) == "0" and description(tab).contains("Cheese: A1")
  expect tab.is_visible("4. Rennet Green, gold rosette")
}

type Way = by_reload | by_back | by_link

table Move  | key: Str {
  up        | "up"
  right     | "right"
  down      | "down"
  left      | "left"
  hint      | "h"
  take_back | "z"
}

type Step = make(Move) | come_back(Way)
type Steps = List<Step> where it.size <= 10

// The other market is played too, so that its game would show if it were kept in the wrong place.
fn come_back(tab: BrowserTab, way: Way) {
  if way == :by_reload { return reload(tab) }
  tab.click("1. Little Curd")
  wait(100ms)
  press_all(tab, "r right")
  if way == :by_back { tab.back() } else { tab.click(css("a[href$=puddleby]")) }
  wait(100ms)
}

fn standing(tab: BrowserTab) -> List<Text> {
  [description(tab)] + tab.texts(css(".heading, .win-panel h3, .tools [aria-disabled=true]"))
}

test "a player who comes and goes has the same game and rosette as one who stays" (steps: Steps) {
  set_time_limit(2m)
  goer = open_market("/?market=puddleby", effects: :quiet)
  stayer = open_market("/?market=puddleby", effects: :quiet, browser: "another")
  for step in [Step.make(:up)] + steps + [Step.come_back(:by_reload)] {
    match step {
      :make(move) => {
        goer.press(move.key)
        press_all(stayer, move.key)
      }
      :come_back(way) => {
        come_back(goer, way)

        // Here the one who left begins again with no hint, as anyone new to the market would.
        if rolls(stayer) == "0" or stayer.count(css(".win-panel")) == 1 {
          for key in stayer.stored_keys(:local).filter(it => not it.ends_with(".sound")) {
            stayer.store(:local, key, none)
          }

          reload(stayer)
        }
      }
    }

    expect standing(goer) == standing(stayer)
  }

  while rolls(stayer) != "0" {
    for tab in [goer, stayer] { tab.press("z") }
    expect standing(goer) == standing(stayer)
  }

  for tab in [goer, stayer] { press_all(tab, puddleby_at_par) }
  expect standing(goer) == standing(stayer) and goer.count(css(".win-panel")) == 1
}

test "Restart is kept, and so is the Undo that takes it back" {
  tab = open_market("/?market=rennet", effects: :quiet)
  press_all(tab, "down right")
  reload(tab)
  press_all(tab, "r")
  expect kept_rolls("rennet") == "0"
  press_all(tab, "z")
  expect kept_rolls("rennet") == "2"
  press_all(tab, "z")
  expect kept_rolls("rennet") == "1"
}

test "a hint is kept with its game, and with no game that opens at its start" {
  tab = open_market("/?market=whey", effects: :quiet)
  press_all(tab, "down")
  expect not tab.is_visible(hint_counts)
  press_all(tab, "h")
  expect speech(tab).starts_with("Between ourselves: roll right.") and tab.is_visible(hint_counts)
  reload(tab)
  expect rolls(tab) == "1" and tab.is_visible(hint_counts)
  press_all(tab, curd_at_par)
  expect tab.is_visible("Bronze rosette")
  tab.click("Play again")
  expect rolls(tab) == "0" and tab.is_visible(hint_counts)
  reload(tab)
  expect rolls(tab) == "0" and not tab.is_visible(hint_counts)
  press_all(tab, "down right up left")
  expect tab.is_visible("Gold rosette")
}

test "of two tabs in one market, the later change is kept, and neither's game jumps" {
  first = open_market("/?market=rennet", effects: :quiet)
  second = open_market("/?market=rennet", effects: :quiet)
  idle = open_market("/?market=rennet", effects: :quiet)
  press_all(first, "down right down")
  press_all(second, "down")
  expect kept_rolls("rennet") == "1"
  expect [first, second, idle].map(rolls) == ["3", "1", "0"]
  press_all(first, "z")

  // None of this changes a game.
  press_all(idle, "r z up shift+down")
  idle.click("1. Little Curd")
  second.close()
  expect kept_rolls("rennet") == "2"
}

test "tabs that roll at the same time in different markets keep each other's games" {
  markets = ["rennet", "whey", "curd"]
  for tab in markets.map(market => open_market("/?market={market}", effects: :quiet)) {
    tab.press("down")
  }

  expect markets.map(market => kept_rolls(market)) == ["1", "1", "1"]
}

test "a kept game that can't be read, or that the rules don't allow, is dropped alone" {
  set_time_limit(2m)
  tab = open_market("/?market=rennet", effects: :quiet)
  press_all(tab, "down right")
  visit(tab, "/?market=whey")
  press_all(tab, "down")
  key = "runaway-cheese.game.whey"
  expect tab.stored(:local, key) == `{"route":["down"],"has_had_hint":false}`
  damaged = each(
    `{"route":["left","down"],"has_had_hint":true}`,
    `{"route":["down","right","up","left"],"has_had_hint":true}`,
    `{"route":[],"has_had_hint":true}`,
    `{"route":["down","sideways"],"has_had_hint":true}`,
    `{"route":["down"]}`,
    `{"route":["do`,
  )

  tab.store(:local, key, damaged)
  reload(tab)
  expect rolls(tab) == "0"
  press_all(tab, "down right up left")
  expect tab.is_visible("Gold rosette")
  visit(tab, "/?market=rennet")
  expect rolls(tab) == "2"
}

// A market may have a wall on any side of its start, so this tries each way in turn.
fn roll_once_in(tab: BrowserTab, seed: Int) {
  visit(tab, "/?market=mild-dry-{seed}")
  before = rolls(tab)
  for key in ["up", "right", "down", "left"] {
    if rolls(tab) == before { tab.press(key) }
  }
}

fn rolls_in(tab: BrowserTab, seed: Int) -> Text {
  visit(tab, "/?market=mild-dry-{seed}")
  rolls(tab)
}

test "the games of the last twenty markets are kept, and no more" {
  set_time_limit(2m)
  tab = open_market("/?market=curd", effects: :quiet)
  for seed in 1..=21 { roll_once_in(tab, seed) }
  for seed in 1..=21 {
    expect rolls_in(tab, seed) == if seed == 1 { "0" } else { "1" }
  }

  expect tab.stored_keys(:local).count(key => key.contains(".game.")) == 20
}

test "only a roll makes a market recent, and not a visit, a hint, Restart or Undo" {
  set_time_limit(2m)
  tab = open_market("/?market=curd", effects: :quiet)
  for seed in 1..=20 { roll_once_in(tab, seed) }
  roll_once_in(tab, 1)
  visit(tab, "/?market=mild-dry-2")
  press_all(tab, "h")
  press_all(tab, "r z")
  visit(tab, "/?market=curd")
  press_all(tab, "left h")
  expect rolls_in(tab, 2) == "1"
  roll_once_in(tab, 21)
  expect [1, 2, 3].map(seed => rolls_in(tab, seed)) == ["2", "0", "1"]
}

test "if the list of markets is damaged, each game still opens, and its next change is kept" {
  tab = open_market("/?market=rennet", effects: :quiet)
  press_all(tab, "down right")
  tab.store(:local, "runaway-cheese.recent", each("\{", `{"markets":["curd","curd"]}`))
  reload(tab)
  expect rolls(tab) == "2"
  press_all(tab, "z")
  reload(tab)
  expect rolls(tab) == "1"
}

test "a game that's longer than Undo's history comes back whole" {
  set_time_limit(2m)
  tab = open_market("/?market=curd", effects: :quiet)
  route = `"down","up",`.repeat(600)
  tab.store(
    :local,
    "runaway-cheese.game.curd",
    "\{\"route\":[{route}\"down\"],\"has_had_hint\":false}",
  )
  reload(tab)
  expect rolls(tab) == "1201"
  for _ in 0..1201 { tab.press("z") }
  expect rolls(tab) == "0" and tab.is_disabled("Undo") and description(tab).contains("Cheese: A4")
}
