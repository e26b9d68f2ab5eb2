import test_tabs { css }
import ./support/opening { open_market }
import ./support/steps { press_all }

with test_tabs

// Between them, these have seated shoppers who stop the cheese, are bumped, and are beside a diver.
test "no arrow, count or badge lies on a countdown, and no count on another" {
  set_time_limit(2m)
  route = "right up down up left right down up left down right"
  (market, keys) = each(
    ("own-rainy-o4soo-oo2oo-xoxoo-ooooo-c4xoo", route),
    (
      "own-rainy-o4ooooxx-o4ooo13o-ooooxxoo-oox2ooo2-ooxoo4oo-osxo2c4x-ooo2o3ox-oooxoo2x",
      "up left down right up",
    ),
    ("truckle", "left up right down left"),
  )

  tab = open_market("/?market={market}", effects: :still)
  var previews = 0
  for key in keys.words() {
    tab.press(key)
    for way in ["up", "right", "down", "left"] {
      tab.press("shift+{way}")
      if tab.count(css(".preview")) == 0 or tab.count(css(".countdown")) == 0 { continue }
      previews += 1
      numbers = tab.bounding_boxes(css(".countdown, .room"))
      expect every i in 0..numbers.size { not numbers[..i].any(it => it.overlaps(numbers[i])) }
      others = tab.bounding_boxes(css(".arrow, .mark"))
      for countdown in tab.bounding_boxes(css(".countdown")) {
        expect not others.any(other => other.overlaps(countdown))
      }
    }
  }

  expect previews >= 5
}

test "a count is drawn over the arrows, and a diver's ghost shows the countdown to come" {
  tab = open_market()
  press_all(tab, "shift+right")
  expect tab.count(css(".arrow ~ g > .room")) == 2
    and tab.count(css("g:has(> .room) ~ .arrow")) == 0
  expect tab.texts(css(".ghost .countdown")) == ["2"]
}
