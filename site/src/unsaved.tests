// What the page says when storage is full.
import random
import test_tabs { BrowserTab, css, role, wait }
import ./support/opening { open_market, visit }
import ./support/samples { curd_at_par, puddleby_at_par, puddleby_over_par }
import ./support/screen { out_of_sight, rolls, speech }
import ./support/steps { press_all }

with test_tabs

test "with storage full the game goes on, and an out-of-date save doesn't come back" {
  tab = open_market("/?market=rennet", effects: :quiet)
  press_all(tab, "down right")
  visit(tab, "/?market=whey")
  press_all(tab, "down")
  tab.set_storage_full(true)
  press_all(tab, "h")
  expect rolls(open_market("/?market=whey")) == "0" and rolls(open_market("/?market=rennet")) == "2"
  press_all(tab, "right z right up")
  expect rolls(tab) == "3" and not tab.screen().contains("couldn't be saved")
  press_all(tab, "left")
  expect tab.is_visible("Bronze rosette") and tab.screen().contains("couldn't be saved")
}

const unsaved_words = "This rosette couldn't be saved on this device."

// These are what floats over the page. Nothing else in it overlaps, as phone.tests shows.
fn notices(tab: BrowserTab) -> List<Text> { tab.texts(css("[role=alert], .toasts > *")) }

test "a rosette that couldn't be saved is told with the win, in words that cover nothing" {
  set_time_limit(2m)
  (width, height) = each((360, 640), (568, 320))
  is_full = each(true, false)
  tab = open_market("/?market=curd", phone: (width, height))
  tab.set_storage_full(is_full)
  press_all(tab, curd_at_par)
  expect tab.is_visible("Gold rosette") and out_of_sight(tab, width, height) == []
  expect tab.screen().contains("couldn't be saved") == is_full
  expect notices(tab) == []
  expect tab.has_text(role(:status), unsaved_words) == is_full
  tab.tap("Next town")
  wait(1s)
  expect tab.is_visible("Whey Cross") and not tab.screen().contains("couldn't be saved")
  expect notices(tab) == []
}

// These are for Puddleby.
table Step      | keys: Str {
  win_at_par    | "r {puddleby_at_par}"
  win_over_par  | "r {puddleby_over_par}"
  hint          | "r h"
  restart       | "r"
  take_back     | "z"
  fill_or_empty | ""
  sound         | ""
  leave         | ""
  start_over    | ""
}

const rosettes = ["bronze", "silver", "gold"]

// Whether the screen shows a win that's better than any on the device.
fn is_win_unsaved(tab: BrowserTab) -> Bool {
  won = rosettes.find_where(name => tab.count(css(".win-panel .{name}")) == 1) else return false
  stored = tab.stored(:local, "runaway-cheese.rosettes") else ""
  not rosettes[won..].any(name => stored.contains("\"puddleby\":\"{name}\""))
}

test "whatever fails to save, no notice comes, and the judge tells of just the unsaved wins" {
  set_time_limit(2m)
  var dice = random.new(each(1, 2, 3, 4)), is_full = true
  tab = open_market("/?market=puddleby", effects: :still, phone: (360, 640))
  tab.set_storage_full(is_full)
  for _ in 0..60 {
    step = Step.all[dice.below(Step.all.size)]
    match step {
      :fill_or_empty => {
        is_full = not is_full
        tab.set_storage_full(is_full)
      }
      :sound => tab.click(role(:button, "Sound"))
      :leave => {
        tab.click("1. Little Curd")
        tab.back()
      }
      :start_over => {
        tab.store(:local, "runaway-cheese.rosettes", none)
        tab.reload()
      }
      else => for key in step.keys.words() { tab.press(key) }
    }

    wait(200ms)
    expect notices(tab) == []
    expect speech(tab).ends_with(unsaved_words) == is_win_unsaved(tab)
  }
}
