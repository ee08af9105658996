// These change a lift from its card, and read its line there.
import random
import test_tabs { BrowserTab, css, wait }
import ../helpers/plans { piece_named }
import ../helpers/tabs {
  card_titles, click_at, drag, on_last_chair, on_midway_lift, open_resort, saved_plan, skip_hours,
  tally,
}
import ../map/plan { Lift, Model }
import ../rules/clock { hour }

with test_tabs

// Drags the thumb of the closing time's slider through these hours, from where it is at the first.
fn slide(tab: BrowserTab, hours: [Int]) {
  box = tab.bounding_box("Closing time")
  for k, closes in hours {
    tab.point_at(
      "Closing time",
      8.0 + (box.width - 16.0) * F64(closes - 10) / 7.0,
      box.height / 2.0,
    )
    if k == 0 { tab.pointer_down() }
  }

  tab.pointer_up()
}

test "a lift's card follows Undo after its slider has been dragged away and back" {
  set_time_limit(2m)
  tab = open_resort()
  click_at(tab, on_last_chair)
  slide(tab, [16, 15])
  slide(tab, [15, 13, 15])
  tab.click("Undo")
  expect tab.texts(css("output")) == ["Closes 16:00"]
}

fn saved_lift(tab: BrowserTab, name: Str) -> Lift {
  piece_named(saved_plan(tab), name).lift else panic("{name} is a run")
}

fn expect_saved_settings(tab: BrowserTab) {
  lift = saved_lift(tab, "Last Chair")
  expect tab.texts(css("output")) == ["Closes {clock.text(lift.closes)}"]
  expect tab.value("Closing time") == "{lift.closes}"
  expect tab.has_text(css(".inspector small"), lift.model.label)
  expect tab.is_checked("Running") == lift.is_running
}

test "whatever is done to a lift's settings, its card shows those that are saved" {
  set_time_limit(8m)
  tab = open_resort()
  click_at(tab, on_last_chair)
  var rng = random.new(1)
  for _ in 0..20 {
    closes = saved_lift(tab, "Last Chair").closes / hour
    match rng.below(6) {
      0 => tab.type("Model", Model.all[rng.below(5)].label)
      1 => tab.click("Running")
      else => slide(tab, [closes, 10 + rng.below(8), 15 + rng.below(2)])
    }

    expect_saved_settings(tab)
    for button in ["Undo", "Redo"] {
      if not tab.is_disabled(button) { tab.click(button) }
      expect_saved_settings(tab)
    }
  }
}

test "stopping the only lift out of a valley flags it, and strands the guests there" {
  set_time_limit(2m)
  tab = open_resort()
  click_at(tab, on_last_chair)
  tab.click("Running")
  expect tab.has_text(css(".ability.black"), "5 traps")
  skip_hours(tab, 1)
  [_, _, _, _, _, stranded, rescued, _] = tally(tab) else panic("the tally has eight counts")
  expect rescued > 1000 and stranded < rescued
  expect tally(tab).sum() == 30_000
  expect tab.is_visible("0 riding, 0 in line (0 min)")

  tab.click("Remove")
  expect tab.count(css(".inspector")) == 0
}

// The counts are taken four times a second, so this looks both before and after the next time.
fn expect_card(tab: BrowserTab, model: Str, traffic: Str) {
  expect tab.has_text(css(".inspector small"), model)
  expect tab.texts(css(".inspector p")) == [traffic]
  wait(300ms)
  expect tab.texts(css(".inspector p")) == [traffic]
}

test "a lift's card keeps its line through new chairs, Undo, Redo and being drawn again" {
  set_time_limit(8m)
  rush = "280 riding, 2,442 in line (26 min)"
  tab = open_resort()
  skip_hours(tab, 6)
  click_at(tab, on_last_chair)
  expect_card(tab, "Eight-seat chair", rush)
  tab.type("Model", "Twelve-seat gondola")
  expect_card(tab, "Twelve-seat gondola", rush)
  tab.type("Model", "Double chair")
  expect_card(tab, "Double chair", rush)
  tab.click("Undo")
  expect_card(tab, "Twelve-seat gondola", rush)
  tab.click("Redo")
  expect_card(tab, "Double chair", rush)

  tab.click("Remove")
  tab.click("Lift")
  drag(tab, [(5800, 2150), (4770, 2020)])
  tab.click("Look")
  click_at(tab, on_last_chair)
  expect card_titles(tab) == ["Falcon"]
  expect_card(tab, "Six-seat chair", rush)
}

test "a lift's card keeps its minutes when its chairs get smaller" {
  set_time_limit(2m)
  tab = open_resort()
  click_at(tab, on_midway_lift)
  expect card_titles(tab) == ["Midway"]
  tab.type("Model", "Quad chair")
  expect_card(tab, "Quad chair", "360 riding, 455 in line (4 min)")
}
