// Opens the page and works it, as a viewer would.
import json
import test_tabs { BrowserTab, becomes_true, css, open_blank_tab }
import ../map/plan { Plan }
import ../map/sample { three_valleys }

// At the size that these tests use, the window shows the whole map.
pub const meters_per_pixel = 6.0

pub fn open_resort(has_gpu: Bool = false, saved: Plan? = none) -> BrowserTab {
  tab = open_blank_tab()
  if has_gpu { tab.add_gpu() }
  if saved is some(plan) { tab.store(:local, "plan", json.encode(plan)) }
  tab.resize(1200, 600)
  tab.set_frame_rate(10)
  tab.visit("/")
  tab.press("p")
  tab
}

// Places are in the map's meters.
pub fn point_at(tab: BrowserTab, place: (Int, Int)) {
  tab.point_at(css("canvas"), F64(place.0) / meters_per_pixel, F64(place.1) / meters_per_pixel)
}

pub fn start_drag(tab: BrowserTab, places: [(Int, Int)]) {
  point_at(tab, places[0])
  tab.pointer_down()
  for place in places[1..] { point_at(tab, place) }
}

pub fn drag(tab: BrowserTab, places: [(Int, Int)]) {
  start_drag(tab, places)
  tab.pointer_up()
}

pub fn skip_hours(tab: BrowserTab, hours: Int) {
  for _ in 0..hours { tab.press("n") }
}

pub fn play_to_evening(tab: BrowserTab) {
  tab.click("Play to evening")
  expect becomes_true(1s, () => tab.is_visible("Play to evening"))
}

pub fn card_titles(tab: BrowserTab) -> List<Text> { tab.texts(css(".inspector h2")) }

pub fn saved_plan(tab: BrowserTab) -> Plan {
  if tab.stored(:local, "plan") is some(text) { json.decode<Plan>(text) } else { three_valleys() }
}
