// These read the signs and the abilities' cards.
import test_tabs { BrowserTab, css, open_tab }
import ../helpers/tabs { is_evening, open_resort, skip_hours }

with test_tabs

test "the summits are flagged for those who can't ski down from them" {
  tab = open_tab("/")
  expect tab.texts(css(".ability.green small")) == ["16 runs, 7 traps", "0 of 7,500 home"]
  expect tab.count(css(".sign", text: "Trap")) == 7

  // The ride from the bottom of the east valley has to connect with a lift that closes at 16:00.
  expect tab.texts(css(".sign")).has("15:42")

  tab.click(css(".ability.blue"))
  expect tab.count(css(".sign", text: "Trap")) == 3
  tab.click(css(".ability.black"))
  expect tab.count(css(".sign", text: "Trap")) == 0
  expect tab.texts(css(".ability.black small")) == ["38 runs, 0 traps", "0 of 3,600 home"]
}

test "a sign is yellow in its last half hour, and is struck out once its time has passed" {
  set_time_limit(2m)
  tab = open_resort()
  skip_hours(tab, 5)
  expect tab.count(css(".sign:is(.soon, .passed)")) == 0

  skip_hours(tab, 1)
  expect Set.of(tab.texts(css(".sign.soon"))) == Set<Text>.of(["16:00", "16:01", "16:07", "16:15"])
  expect Set.of(tab.texts(css(".sign.passed"))) == Set<Text>.of(["15:42", "15:53"])
}

// A test can't read a sign's pixels, so this goes by the class that keeps it from fading.
fn are_signs_lit(tab: BrowserTab) -> Bool { tab.is_visible(css(".floodlit .sign", text: "16:01")) }

test "the signs are lit while the clock is paused between dusk and opening" {
  set_time_limit(4m)
  tab = open_resort()
  skip_hours(tab, 6)
  expect not are_signs_lit(tab)

  // Some guests are still out at 17:00.
  skip_hours(tab, 1)
  expect not is_evening(tab) and are_signs_lit(tab)
  skip_hours(tab, 1)
  expect is_evening(tab) and are_signs_lit(tab)
  tab.press("p")
  expect not are_signs_lit(tab)

  tab.press("p")
  skip_hours(tab, 14)
  expect tab.texts(css("time")) == ["8:00"] and are_signs_lit(tab)
  skip_hours(tab, 1)
  expect not are_signs_lit(tab)
}
