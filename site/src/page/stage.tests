// These touch the map on a phone, where a card opens over much of it.
import random
import test_tabs { BrowserTab, css, wait }
import ../helpers/tabs { card_titles, open_resort }

with test_tabs

// The pause keeps the next tap from being taken for the second of a double one.
fn tap_map(tab: BrowserTab, x: Int, y: Int) {
  tab.finger_down(css("canvas"), F64(x), F64(y))
  tab.finger_up()
  wait(600ms)
}

test "a tap on a lift only opens its card, though the card's controls appear under the finger" {
  set_time_limit(2m)
  tab = open_resort(is_phone: true)
  tap_map(tab, 180, 448)
  expect card_titles(tab) == ["Woodpecker"]
  expect tab.texts(css("output")) == ["Closes 16:30"]

  tab.tap("Close")
  tap_map(tab, 284, 396)
  expect card_titles(tab) == ["Sunrise"] and tab.is_checked("Running")

  tab.tap("Close")
  tab.press_in(css("canvas"), "+")
  tap_map(tab, 220, 480)
  expect card_titles(tab) == ["Midway"] and tab.is_disabled("Undo")

  tab.tap("Remove")
  expect card_titles(tab).is_empty() and tab.stored(:local, "plan")?.contains("Midway") == false
}

test "wherever the map is tapped, that does what a click does, and the resort stays as it is" {
  set_time_limit(8m)
  (touched, clicked) =
    (open_resort(is_phone: true), open_resort(is_phone: true, browser: "another"))
  var rng = random.new(1), opened = Set<List<Text>>()
  for key in ["left", "+", "down", "right", "+"] {
    for _ in 0..12 {
      // This is the part of the map that a card opens over.
      (x, y) = (rng.below(390), 340 + rng.below(170))
      tap_map(touched, x, y)
      clicked.point_at(css("canvas"), F64(x), F64(y))
      clicked.pointer_down()
      clicked.pointer_up()

      expect touched.stored(:local, "plan") is none and touched.is_disabled("Undo")
      expect touched.texts(css(".inspector")) == clicked.texts(css(".inspector"))
      expect touched.is_focused(css("canvas")) and clicked.is_focused(css("canvas"))
      opened.add(card_titles(touched))
      for tab in [touched, clicked] { tab.press("escape") }
    }

    for tab in [touched, clicked] { tab.press_in(css("canvas"), key) }
  }

  expect opened.size > 10
}
