import test_tabs { BrowserTab, css, open_blank_tab, wait }

with test_tabs

// At this size the window shows the whole map, with six meters to a pixel.
fn open_resort() -> BrowserTab {
  tab = open_blank_tab()
  tab.add_gpu()
  tab.resize(1200, 600)
  tab.set_frame_rate(10)
  tab.visit("/")
  wait(200ms)
  tab
}

test "the picture has sky above the crest, and snow below it" {
  set_time_limit(2m)
  tab = open_resort()
  (sky, snow) =
    (tab.color_at(css("canvas"), 700.0, 20.0), tab.color_at(css("canvas"), 875.0, 260.0))
  expect sky.b > 180 and sky.r < 130
  expect snow.r > 200
}

fn tally(tab: BrowserTab) -> List<Int> {
  tab.texts(css(".tally dd")).map(text => text.replace(",", "").to_int() else panic("not a number"))
}

test "the clock runs, pauses and skips, and the tally always comes to thirty thousand" {
  set_time_limit(2m)
  tab = test_tabs.open_tab("/")
  expect tab.texts(css("time")) == ["10:00"]
  tab.click("Fast")
  wait(3050ms)
  expect tab.texts(css("time")) == ["10:17"]
  expect tally(tab).sum() == 30_000

  tab.click("Pause")
  tab.click("Next hour")
  wait(3s)
  expect tab.texts(css("time")) == ["11:00"]
  expect tally(tab).sum() == 30_000
}

test "the summits are flagged for those who can't ski down from them" {
  tab = test_tabs.open_tab("/")
  expect tab.texts(css(".ability.green small")) == ["16 runs, 7 traps", "0 of 7,500 home"]
  expect tab.count(css(".sign", text: "No way home")) == 7

  // The ride from the bottom of the east valley has to connect with a lift that closes at 16:00.
  expect tab.texts(css(".sign")).has("15:42")

  tab.click(css(".ability.blue"))
  expect tab.count(css(".sign", text: "No way home")) == 3
  tab.click(css(".ability.black"))
  expect tab.count(css(".sign", text: "No way home")) == 0
  expect tab.texts(css(".ability.black small")) == ["38 runs, 0 traps", "0 of 3,600 home"]
}
