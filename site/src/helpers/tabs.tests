// Opens the page and works it, as a viewer would.
import json
import test_tabs { BrowserTab, becomes_true, css, open_blank_tab }
import ../map/plan { Plan }
import ../map/sample { three_valleys }

// At the size that these tests use, the window shows the whole map.
pub const meters_per_pixel = 6.0

// Places are in the map's meters. These are some of the sample's junctions.
pub const at_village = (3650, 3020)
pub const at_midway = (3640, 2130)
pub const at_summit = (3760, 640)
pub const at_east_saddle = (4770, 2020)
pub const at_east_col = (4480, 1000)

// These are partway along two of its lifts and a run.
pub const on_last_chair = (5300, 2085)
pub const on_midway_lift = (3645, 2560)
pub const on_home_run = (3490, 2440)

// The page opens at 10:00 on its first day. Tabs of the same browser share their saved plan.
pub fn open_resort(
  saved: Plan? = none,
  is_paused: Bool = true,
  has_gpu: Bool = false,
  is_phone: Bool = false,
  browser: Str = "tab",
) -> BrowserTab {
  tab = open_blank_tab(browser: browser)
  if saved is some(plan) { tab.store(:local, "plan", json.encode(plan)) }
  if has_gpu { tab.add_gpu() }
  if is_phone {
    tab.add_touch_screen()
    tab.resize(390, 664)
  } else {
    tab.resize(1200, 600)
  }

  tab.set_frame_rate(10)
  tab.visit("/")
  if is_paused { tab.press("p") }
  tab
}

pub fn point_at(tab: BrowserTab, place: (Int, Int)) {
  tab.point_at(css("canvas"), F64(place.0) / meters_per_pixel, F64(place.1) / meters_per_pixel)
}

pub fn start_drag(tab: BrowserTab, places: [(Int, Int)]) {
  point_at(tab, places[0])
  tab.pointer_down()
  for place in places[1..] { point_at(tab, place) }
}

pub fn drag(tab: BrowserTab, places: [(Int, Int)]) {
  start_drag(tab, places)
  tab.pointer_up()
}

pub fn click_at(tab: BrowserTab, place: (Int, Int)) { drag(tab, [place]) }

// Opens the card of a run that starts at this junction.
pub fn open_run(tab: BrowserTab, top: (Int, Int), name: Str) {
  click_at(tab, top)
  tab.click(name)
  expect card_titles(tab) == [name]
}

// Opens the card of the Midway lift by keyboard, which works even if another card is over the lift.
pub fn open_midway(tab: BrowserTab) {
  tab.press_in(css(".sign", text: "Village"), "enter")
  tab.press_in("Midway", "enter")
}

pub fn skip_hours(tab: BrowserTab, hours: Int) {
  for _ in 0..hours { tab.press("n") }
}

pub fn play_to_evening(tab: BrowserTab) {
  tab.click("Play to evening")
  expect becomes_true(1s, () => tab.is_visible("Play to evening"))
}

pub fn card_titles(tab: BrowserTab) -> List<Text> { tab.texts(css(".inspector h2")) }

// The counts of those who are to come, skiing and so on, in the order that they're shown.
pub fn tally(tab: BrowserTab) -> List<Int> {
  tab.texts(css(".tally dd")).map(text => text.replace(",", "").to_int() else panic("not a number"))
}

pub fn is_evening(tab: BrowserTab) -> Bool { tally(tab)[6..].sum() == 30_000 }

pub fn saved_plan(tab: BrowserTab) -> Plan {
  if tab.stored(:local, "plan") is some(text) { json.decode<Plan>(text) } else { three_valleys() }
}
