// What the page says when storage is full.
import test_tabs { BrowserTab, css, role, wait }
import ./phone { open_on_phone, out_of_sight }
import ./screen { press_all }

with test_tabs

const unsaved_words = "This rosette couldn't be saved on this device."

// These are what floats over the page. Nothing else in it overlaps, as phone.tests shows.
fn notices(tab: BrowserTab) -> List<Text> { tab.texts(css("[role=alert], .toasts > *")) }

test "a rosette that couldn't be saved is told with the win, in words that cover nothing" {
  set_time_limit(2m)
  (width, height) = each((360, 640), (568, 320))
  is_full = each(true, false)
  tab = open_on_phone("curd", width, height)
  tab.set_storage_full(is_full)
  press_all(tab, "right up left")
  expect tab.is_visible("Gold rosette") and out_of_sight(tab, width, height) == []
  expect tab.screen().contains("couldn't be saved") == is_full
  expect notices(tab) == []
  expect tab.has_text(role(:status), unsaved_words) == is_full
  tab.tap("Next town")
  wait(1s)
  expect tab.is_visible("Whey Cross") and not tab.screen().contains("couldn't be saved")
  expect notices(tab) == []
}
