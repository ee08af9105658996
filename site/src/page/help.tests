import test_tabs { css }
import ../helpers/tabs { open_resort }

with test_tabs

test "the guide opens and closes" {
  tab = open_resort()
  tab.click("Help")
  expect tab.is_visible("How it works") and tab.has_text(css("dialog"), "its Grade list")
  tab.click("Back to the mountain")
  expect not tab.is_visible("How it works")
}
