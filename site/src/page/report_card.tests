// These read the report on the page. stats.tests has more about its figures.
import test_tabs { BrowserTab, css, open_tab, wait }
import ../helpers { card_titles, drag, open_resort, skip_hours }

with test_tabs

fn everyone(tab: BrowserTab) -> List<Text> { tab.texts(css(".guests tbody tr:last-child > *")) }

fn lift_row(tab: BrowserTab, place: Int) -> List<Text> {
  tab.texts(css(".lifts tbody tr:nth-child({place}) > *"))
}

fn lift_names(tab: BrowserTab) -> List<Text> { tab.texts(css(".lifts tbody tr > :first-child")) }

fn open_paused() -> BrowserTab {
  tab = open_tab("/")
  tab.press("p")
  tab
}

test "the report has today's figures so far, and they keep up with the clock" {
  set_time_limit(2m)
  tab = open_paused()
  tab.click("Report")
  expect card_titles(tab) == ["Report for day 1 so far"] and tab.is_focused(css(".inspector"))
  expect tab.has_text(css(".report"), "the 24,313 who have arrived")
  expect tab.texts(css(".guests thead th")) == [
    "Ability", "Skied no run", "Vertical (m)", "Skiing", "On lifts", "In line", "Resting",
    "Stranded",
  ]
  expect everyone(tab) == ["Everyone", "1,393", "1,030", "25", "14", "7", "5", "0"]
  expect tab.texts(css(".lifts thead th"))
    == ["Lift", "Rides", "Hours in line", "Average wait", "Longest wait", "Last guest"]
  expect [0, 1, 3, 5].map(k => lift_row(tab, 1)[k]) == ["Sunrise", "11,952", "1.7", "10:00"]

  tab.click("Fast")
  wait(1s)
  expect tab.texts(css("time")) == ["10:05"] and lift_row(tab, 1)[5] == "10:05"
  tab.press("escape")
  expect card_titles(tab).is_empty()
}

test "a lift's row opens its card while it's standing, and is marked once it's removed" {
  set_time_limit(2m)
  tab = open_resort()
  tab.click("Report")

  // This is the far end of the row from the name.
  row = tab.bounding_box(css(".lifts tbody tr:first-child"))
  tab.point_at(css(".lifts tbody tr:first-child"), row.width - 10.0, row.height / 2.0)
  tab.pointer_down()
  tab.pointer_up()
  expect card_titles(tab) == ["Sunrise"]

  tab.click("Remove")
  tab.click("Report")
  expect lift_names(tab)[0] == "Sunrise removed" and tab.count(css(".lifts button")) == 17
  tab.click("Undo")
  expect lift_names(tab)[0] == "Sunrise" and tab.count(css(".lifts button")) == 18
}

test "the report has a row for every lift, however many there are" {
  set_time_limit(2m)
  tab = open_resort()
  tab.click("Lift")
  for k in 0..10 { drag(tab, [(4000 + 300 * k, 3300), (4000 + 300 * k, 2750)]) }
  tab.click("Report")
  expect lift_names(tab).size == 28
  expect lift_row(tab, 28) == ["Swift", "0", "0", "–", "–", "–"]
}

test "the report of a cleared mountain has no lifts, and no changes from the day before" {
  set_time_limit(2m)
  tab = open_paused()
  skip_hours(tab, 8)
  tab.click("Report")
  tab.click("Clear the mountain")
  expect card_titles(tab).is_empty()

  tab.click("Play to evening")
  tab.click("Report")
  expect card_titles(tab) == ["Report for day 2"] and tab.is_visible("There are no lifts.")
  expect everyone(tab) == ["Everyone", "30,000", "0", "0", "0", "0", "362", "0"]
}
