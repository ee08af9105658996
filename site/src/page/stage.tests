// These touch the map on a phone, where a card opens over much of it.
import test_tabs { BrowserTab, css, open_blank_tab }
import ../helpers { card_titles }

with test_tabs

fn open_on_phone() -> BrowserTab {
  tab = open_blank_tab()
  tab.add_touch_screen()
  tab.resize(390, 664)
  tab.set_frame_rate(10)
  tab.visit("/")
  tab.press("p")
  tab
}

fn tap_map(tab: BrowserTab, x: Int, y: Int) {
  tab.finger_down(css("canvas"), F64(x), F64(y))
  tab.finger_up()
}

test "a tap on a lift only opens its card, though the card's controls appear under the finger" {
  set_time_limit(2m)
  tab = open_on_phone()
  tap_map(tab, 180, 448)
  expect card_titles(tab) == ["Woodpecker"]
  expect tab.texts(css("output")) == ["Closes 16:30"]

  tab.tap("Close")
  tap_map(tab, 284, 396)
  expect card_titles(tab) == ["Sunrise"] and tab.is_checked("Running")

  tab.tap("Close")
  tab.press_in(css("canvas"), "+")
  tap_map(tab, 220, 480)
  expect card_titles(tab) == ["Midway"] and tab.is_disabled("Undo")

  tab.tap("Remove")
  expect card_titles(tab).is_empty() and tab.stored(:local, "plan")?.contains("Midway") == false
}
