import test_tabs { BrowserTab, css }
import ./support/opening { open_market }
import ./support/samples { first_market }
import ./support/screen { drawn, square_of }
import ./support/steps { press_all }

with test_tabs

test "a preview shows where the cheese and the diver will land, and the room on each side" {
  tab = open_market()
  expect tab.count(css(".way")) == 3
  if each(true, false) { tab.press("shift+right") } else { tab.hover("Roll right") }
  expect square_of(tab, ".ghost.landing") == (4, 3) and square_of(tab, ".ghost.mover") == (1, 2)
  expect tab.texts(css(".room.side-up.chosen")) == ["2"]
  expect tab.texts(css(".room.side-down:not(.chosen)")) == ["1"]
  expect drawn(tab) == first_market
  press_all(tab, "right")
  expect tab.count(css(".preview")) == 0
}

fn centre(tab: BrowserTab, selector: Str) -> (F64, F64) {
  box = tab.bounding_box(css(selector))
  (box.x + box.width / 2.0, box.y + box.height / 2.0)
}

// The column and row in which something appears on the screen, after all of its transforms.
fn seen_in(tab: BrowserTab, selector: Str) -> (F64, F64) {
  floor = tab.bounding_box(css(".board .mortar"))
  (x, y) = centre(tab, selector)
  (((x - floor.x) / floor.width * 5.0).floor(), ((y - floor.y) / floor.height * 5.0).floor())
}

test "a preview's arrows end where things land, and each count is on its own side" {
  tab = open_market()
  tab.press("shift+right")
  expect seen_in(tab, ".arrow.lane .tip") == (4.0, 3.0)
  expect seen_in(tab, ".arrow:not(.lane) .tip") == (1.0, 2.0)
  expect centre(tab, ".room.side-up").1 < centre(tab, ".room.side-down").1
}

test "only the ways that are open are shown, on the market and on the buttons" {
  tab = open_market()
  ways = [1, 2, 3].map(n => seen_in(tab, ".way:nth-child({n})"))
  expect ways == [(0.0, 2.0), (1.0, 3.0), (0.0, 4.0)]
  expect tab.attribute(css(".shut"), "aria-label") == "Roll left"
}

// Between them, these have seated shoppers who stop the cheese, are bumped, and are beside a diver.
test "no arrow, count or badge lies on a countdown, and no count on another" {
  set_time_limit(2m)
  route = "right up down up left right down up left down right"
  (market, keys) = each(
    ("own-rainy-o4soo-oo2oo-xoxoo-ooooo-c4xoo", route),
    (
      "own-rainy-o4ooooxx-o4ooo13o-ooooxxoo-oox2ooo2-ooxoo4oo-osxo2c4x-ooo2o3ox-oooxoo2x",
      "up left down right up",
    ),
    ("truckle", "left up right down left"),
  )

  tab = open_market("/?market={market}", effects: :still)
  var previews = 0
  for key in keys.words() {
    tab.press(key)
    for way in ["up", "right", "down", "left"] {
      tab.press("shift+{way}")
      if tab.count(css(".preview")) == 0 or tab.count(css(".countdown")) == 0 { continue }
      previews += 1
      numbers = tab.bounding_boxes(css(".countdown, .room"))
      expect every i in 0..numbers.size { not numbers[..i].any(it => it.overlaps(numbers[i])) }
      others = tab.bounding_boxes(css(".arrow, .shopper-badge"))
      for countdown in tab.bounding_boxes(css(".countdown")) {
        expect not others.any(other => other.overlaps(countdown))
      }
    }
  }

  expect previews >= 5
}

test "a count is drawn over the arrows, and a diver's ghost shows the countdown to come" {
  tab = open_market()
  press_all(tab, "shift+right")
  expect tab.count(css(".arrow ~ g > .room")) == 2
    and tab.count(css("g:has(> .room) ~ .arrow")) == 0
  expect tab.texts(css(".ghost .countdown")) == ["2"]
}
