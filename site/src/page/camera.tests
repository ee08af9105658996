import test_tabs { BrowserTab, css }
import ../helpers/tabs { click_at, on_last_chair, open_resort }

with test_tabs

// Where the village's sign is, in pixels from the middle of the window.
fn village_from_middle(tab: BrowserTab) -> (F64, F64) {
  (map, sign) = (tab.bounding_box(css("canvas")), tab.bounding_box(css(".sign", text: "Village")))
  ((sign.x - map.width / 2.0).round(), (sign.y - map.height / 2.0).round())
}

test "resizing the window keeps the zoom, and the spot that's in the middle" {
  set_time_limit(2m)
  tab = open_resort()
  for _ in 0..20 {
    if not tab.is_disabled("Zoom in") { tab.click("Zoom in") }
  }

  before = village_from_middle(tab)
  tab.resize(1200, 590)
  expect tab.is_disabled("Zoom in")
  expect village_from_middle(tab) == before
}

test "a view that has only been clicked on still fits itself to the window" {
  set_time_limit(2m)
  tab = open_resort()
  before = village_from_middle(tab)
  click_at(tab, on_last_chair)
  tab.resize(900, 450)
  expect tab.is_disabled("Zoom out")
  tab.resize(1200, 600)
  expect village_from_middle(tab) == before
}
