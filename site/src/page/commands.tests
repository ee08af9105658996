// These clear the mountain and restore the sample, which mustn't lose the viewer's own resort.
import test_tabs { becomes_true, css }
import ../helpers/plans { own_resort }
import ../helpers/tabs { open_resort }

with test_tabs

test "a click on the sample's button doesn't lose the viewer's own resort" {
  set_time_limit(2m)
  tab = open_resort(saved: own_resort(), is_paused: false)
  tab.click("Restore the sample resort")
  tab.reload()
  expect tab.count(css(".sign")) == 3
}

test "the viewer's own resort is replaced only if they agree, and Undo brings it back" {
  set_time_limit(2m)
  tab = open_resort(saved: own_resort(), is_paused: false)
  tab.click("Clear the mountain")
  tab.click("Keep it")
  expect tab.count(css(".sign")) == 3 and tab.is_visible("Day 1")

  tab.click("Clear the mountain")
  tab.click("Replace it")
  expect tab.count(css(".sign")) == 1 and tab.is_visible("Day 2")
  tab.click("Undo")
  expect tab.count(css(".sign")) == 3
}

test "no one button or shortcut overwrites the viewer's own resort" {
  set_time_limit(8m)
  tab = open_resort(saved: own_resort(), is_paused: false)
  saved = tab.stored(:local, "plan")
  for panel in [".toolbar", ".clock"] {
    expect tab.count(css("{panel} button")) >= 5
    for k in 1..=tab.count(css("{panel} button")) {
      button = css("{panel} button:nth-of-type({k})")
      if not tab.is_disabled(button) { tab.click(button) }
      expect becomes_true(1s, () => not tab.is_visible("Playing…"))
      tab.press("escape")
      expect tab.stored(:local, "plan") == saved
    }
  }

  for command in all {
    tab.press(command.keys.replace("mod", "ctrl"))
    tab.press("escape")
    expect tab.stored(:local, "plan") == saved
  }
}
