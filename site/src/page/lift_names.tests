import test_tabs { BrowserTab, css }
import ../helpers/tabs { at_village, drag, open_resort }

with test_tabs

fn expect_names_clear(tab: BrowserTab) {
  (names, signs) = (tab.bounding_boxes(css(".lift-name")), tab.bounding_boxes(css(".sign")))
  expect not names.is_empty()
  for k, name in names {
    expect not signs.any(sign => sign.overlaps(name))
      and not names[..k].any(it => it.overlaps(name))
  }
}

test "the lifts' names follow the plan, and are over no sign or other name at any size or zoom" {
  set_time_limit(4m)
  tab = open_resort()
  expect_names_clear(tab)
  expect tab.count(css(".lift-name")) == 18
  tab.click("Lift")
  drag(tab, [at_village, (3080, 2360)])
  expect tab.texts(css(".lift-name")).has("Falcon")
  expect_names_clear(tab)
  tab.click("Undo")
  expect not tab.texts(css(".lift-name")).has("Falcon")

  for (width, height) in [(390, 800), (700, 400), (1200, 600)] {
    tab.resize(width, height)
    for ability in [".green", ".black"] {
      tab.click(css(".ability{ability}"))
      expect_names_clear(tab)
    }
  }

  while not tab.is_disabled("Zoom in") {
    tab.click("Zoom in")
    expect_names_clear(tab)
  }
}
