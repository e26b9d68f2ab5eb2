import test_tabs { BrowserTab, css }
import ./rules/ruling { busiest }
import ./rules/tour { Town }
import ./support/opening { open_market, visit }
import ./support/samples { curd_at_par, curd_c2, puddleby_at_par, puddleby_over_par }
import ./support/screen { on_show, out_of_sight }
import ./support/steps { build_a_market, choose, follow_hints, press_all, put }

with test_tabs

test "on a phone, the market and its controls fit without scrolling" {
  tab = open_market("/?market=gloucester")
  (width, height) = each((360, 740), (390, 800), (667, 375), (844, 390))
  tab.resize(width, height)
  expect not tab.overflows_horizontally(css("html"))
  for selector in [".board", ".controls"] {
    box = tab.bounding_box(css(selector))
    expect box.y + box.height <= F64(height)
  }
}

test "on a short touch screen, nothing for playing has to be scrolled to, after a win too" {
  set_time_limit(2m)
  (width, height) = each((360, 640), (375, 667), (360, 740), (568, 320))
  tab = open_market("/?market=fair", phone: (width, height))
  expect out_of_sight(tab, width, height) == []
  visit(tab, "/?market=curd")
  expect out_of_sight(tab, width, height) == [] and tab.count(css(".desk button")) == 7
  press_all(tab, curd_at_par)
  expect tab.texts(css(".desk button")) == ["Next town", "Play again"]
  expect out_of_sight(tab, width, height) == []
}

// What's wrong with the layout in a window of this size.
fn faults_at(tab: BrowserTab, width: Int, height: Int) -> List<Text> {
  tab.resize(width, height)
  var faults = out_of_sight(tab, width, height).map(part => "{part} is out of sight")
  if tab.bounding_box(css(".board")).width < if width > height { 250.0 } else { 300.0 } {
    faults.push("the market is too small")
  }

  if tab.bounding_boxes(css("button, .tour a")).any(box => min(box.width, box.height) < 40.0) {
    faults.push("a button is too small")
  }

  if tab.overflows_horizontally(css(".masthead, .heading, .desk, .speech, .desk button")) {
    faults.push("something spills out of its box")
  }

  boxes = tab.bounding_boxes(css("{on_show.join(", ")}, hgroup, h1, h3, .masthead button"))
  if any i in 0..boxes.size { boxes[..i].any(other => other.overlaps(boxes[i])) } {
    faults.push("two things overlap")
  }

  faults.map(fault => "{width} by {height}: {fault}")
}

// Common phones and tablets, and both sides of each size at which the style sheets change.
const upright_widths = [360, 412, 640, 768]
const upright_heights = [640, 667, 740, 799, 800, 850, 1024]
const sideways_widths = [568, 667, 751, 752, 932, 1366]
const sideways_heights = [320, 375, 430, 511, 512, 560, 575, 576, 671, 672, 740]

test "every touch screen from the smallest up shows a whole game, with room for a finger" {
  set_time_limit(2m)
  (market, keys) = each(("curd", ""), ("gloucester", "h"), ("puddleby", puddleby_over_par))
  tab = open_market("/?market={market}", phone: (360, 640))
  press_all(tab, keys)
  expect_no_faults_at_any_size(tab)
}

fn expect_no_faults_at_any_size(tab: BrowserTab) {
  for width in upright_widths {
    for height in upright_heights.filter(it => it >= width) {
      expect faults_at(tab, width, height) == []
    }
  }

  for width in sideways_widths {
    for height in sideways_heights.filter(it => it < width) {
      expect faults_at(tab, width, height) == []
    }
  }
}

// Each of these has the least room of all that share its layout.
const tightest = [(360, 640), (360, 800), (568, 320), (752, 576)]

test "the tightest screens have room for every town's words, and for the longest names" {
  set_time_limit(2m)
  market = each(Town.all.map(town => Text(town.name)) + ["2027-09-30", "vintage-rainy-4294967295"])
  tab = open_market("/?market={market}", phone: (360, 640))
  for (width, height) in tightest { expect faults_at(tab, width, height) == [] }

  // Restart brings back the greeting, under word of the hint.
  press_all(tab, "h")
  press_all(tab, "r")
  expect tab.count(css(".helped")) == 1
  for (width, height) in tightest { expect faults_at(tab, width, height) == [] }
}

test "the tightest screens have room for the win whose button has the longest label" {
  set_time_limit(2m)
  tab = open_market("/?market=mild-rainy-4711", phone: (1280, 800))
  follow_hints(tab, 5)
  expect tab.is_visible("A fresh market")
  for (width, height) in tightest { expect faults_at(tab, width, height) == [] }
}

test "every touch screen has room for the judge to say that a rosette couldn't be saved" {
  set_time_limit(2m)
  tab = open_market("/?market=puddleby", phone: (360, 640))
  tab.set_storage_full(true)
  if each(true, false) { press_all(tab, "h") }
  press_all(tab, "left right ".repeat(5) + puddleby_at_par)
  expect tab.has_text(css(".speech"), "This rosette couldn't be saved")
  expect_no_faults_at_any_size(tab)
}

test "every touch screen shows the whole builder too, with the judge's longest words" {
  set_time_limit(2m)
  tab = open_market("/?market=own-dry-xxoo-o2sc-oxoo-oooo", phone: (360, 640))
  if each(true, false) { put(tab, "Eraser", "D2") } else { choose(tab, "Scale") }
  expect tab.count(css(".desk button")) == 13 and tab.has_text(css(".speech"), "earlier roll")
  expect_no_faults_at_any_size(tab)
}

test "the tightest screens have room to play and to build the largest market" {
  set_time_limit(2m)
  tab = open_market("/?market={busiest}", phone: (360, 640))
  for (width, height) in tightest { expect faults_at(tab, width, height) == [] }
  build_a_market(tab)
  choose(tab, "Scale")
  expect tab.count(css(".par")) == 18
  for (width, height) in tightest { expect faults_at(tab, width, height) == [] }
}

test "the tightest screens have room for a home-made market's win, and its rosette in the builder" {
  set_time_limit(2m)
  tab = open_market("/?market={curd_c2}", phone: (1280, 800))
  follow_hints(tab, 4)
  for (width, height) in tightest { expect faults_at(tab, width, height) == [] }
  choose(tab, "Edit this market")
  expect tab.count(css(".heading .prize")) == 1
  for (width, height) in tightest { expect faults_at(tab, width, height) == [] }
}

test "on the smallest upright screen, The Grand Fair's badges are 14 pixels across, building too" {
  set_time_limit(2m)
  tab = open_market("/?market=fair", phone: (360, 640))
  is_building = each(false, true)
  if is_building { build_a_market(tab) }
  badges = tab.bounding_boxes(css(".shopper-badge .badge"))
  expect badges.size == if is_building { 14 } else { 10 }
  expect badges.all(badge => min(badge.width, badge.height) >= 14.0)
}
