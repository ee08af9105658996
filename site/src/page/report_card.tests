// These read the report on the page. report.tests has more about its figures.
import test_tabs { BrowserTab, css, wait }
import ../helpers/plans { up_and_down }
import ../helpers/tabs { at_village, card_titles, drag, open_resort, play_to_evening, skip_hours }
import ../map/paths { Spot }

with test_tabs

fn everyone(tab: BrowserTab) -> List<Text> { tab.texts(css(".guests tbody tr:last-child > *")) }

fn lift_row(tab: BrowserTab, place: Int) -> List<Text> {
  tab.texts(css(".lifts tbody tr:nth-child({place}) > *"))
}

fn lift_names(tab: BrowserTab) -> List<Text> { tab.texts(css(".lifts tbody tr > :first-child")) }

test "the report has today's figures so far, and they keep up with the clock" {
  set_time_limit(2m)
  tab = open_resort()
  tab.click("Report")
  expect card_titles(tab) == ["Report for day 1 so far"] and tab.is_focused(css(".inspector"))
  expect tab.has_text(css(".report"), "the 24,313 who have arrived")
  expect tab.texts(css(".guests thead th")) == [
    "Ability", "Skied no run", "Vertical (m)", "Skiing", "On lifts", "In line", "Resting",
    "Stranded",
  ]
  expect everyone(tab) == ["Everyone", "1,393", "1,030", "25", "14", "7", "5", "0"]
  expect tab.texts(css(".lifts thead th"))
    == ["Lift", "Rides", "Hours in line", "Average wait", "Longest wait", "Last guest"]
  expect [0, 1, 3, 5].map(k => lift_row(tab, 1)[k]) == ["Sunrise", "11,952", "1.7", "10:00"]

  tab.click("Fast")
  wait(1s)
  expect tab.texts(css("time")) == ["10:05"] and lift_row(tab, 1)[5] == "10:05"
  tab.press("escape")
  expect card_titles(tab).is_empty()
}

test "a lift's row opens its card while it's standing, and is marked once it's removed" {
  set_time_limit(2m)
  tab = open_resort()
  tab.click("Report")

  // This is the far end of the row from the name.
  row = tab.bounding_box(css(".lifts tbody tr:first-child"))
  tab.point_at(css(".lifts tbody tr:first-child"), row.width - 10.0, row.height / 2.0)
  tab.pointer_down()
  tab.pointer_up()
  expect card_titles(tab) == ["Sunrise"]

  tab.click("Remove")
  tab.click("Report")
  expect lift_names(tab)[0] == "Sunrise removed" and tab.count(css(".lifts button")) == 17
  tab.click("Undo")
  expect lift_names(tab)[0] == "Sunrise" and tab.count(css(".lifts button")) == 18
}

test "the report has a row for every lift, however many there are" {
  set_time_limit(2m)
  tab = open_resort()
  tab.click("Lift")
  for k in 0..10 { drag(tab, [(4000 + 300 * k, 3300), (4000 + 300 * k, 2750)]) }
  tab.click("Report")
  expect lift_names(tab).size == 28
  expect lift_row(tab, 28) == ["Swift", "0", "0", "–", "–", "–"]
}

test "the report of a cleared mountain has no lifts, and no changes from the day before" {
  set_time_limit(2m)
  tab = open_resort()
  skip_hours(tab, 8)
  tab.click("Report")
  tab.click("Clear the mountain")
  expect card_titles(tab).is_empty()

  play_to_evening(tab)
  tab.click("Report")
  expect card_titles(tab) == ["Report for day 2"] and tab.is_visible("There are no lifts.")
  expect everyone(tab) == ["Everyone", "30,000", "0", "0", "0", "0", "362", "0"]
}

fn highlights(tab: BrowserTab) -> List<Text> { tab.texts(css(".highlights dd")) }

// This is README.md's example.
test "the evening's card and its report say whether a gondola at Last Chair helped" {
  set_time_limit(4m)
  tab = open_resort()
  play_to_evening(tab)
  expect card_titles(tab) == ["Day 1: Everyone got home in time"]
  expect highlights(tab) == ["6,480 m", "97 min"] and not tab.has_text(css(".inspector"), "no run")
  tab.click("Day 1's report")
  expect card_titles(tab) == ["Report for day 1"] and tab.is_focused(css(".inspector"))
  expect everyone(tab) == ["Everyone", "0", "6,480", "165", "77", "97", "61", "0"]
  expect tab.texts(css(".guests tbody tr > :nth-child(3)"))[..4]
    == ["5,000", "5,900", "7,050", "10,130"]
  expect lift_row(tab, 1) == ["Last Chair", "42,122", "6,096", "8.7", "30.0", "16:25"]
  expect lift_names(tab).size == 18
    and [1, 17].map(k => lift_names(tab)[k]) == ["Homeward", "Eagle"]
  first = tab.texts(css("tbody tr > *"))

  tab.click("Last Chair")
  expect tab.has_text(css(".inspector small"), "Eight-seat chair")
  tab.type("Model", "Twelve-seat gondola")
  tab.click("Close")
  tab.click("Day 1's report")
  expect tab.texts(css("tbody tr > *")) == first

  play_to_evening(tab)
  expect highlights(tab) == ["6,590 m (up 110)", "91 min (down 6)"]
  tab.click("Day 2's report")
  expect [2, 5].map(k => everyone(tab)[k]) == ["6,590 (up 110)", "91 (down 6)"]
  expect tab.count(css(".guests .change")) == 7 and tab.count(css(".lifts .change")) == 18
  expect [0, 3].map(k => lift_row(tab, 1)[k]) == ["Homeward", "4.8 (down 0.1)"]
  expect [0, 1, 3].map(k => lift_row(tab, 2)[k]) == ["Last Chair", "59,408", "4.9 (down 3.8)"]
}

test "the next evening's card says what came of posting Balcony Blue" {
  set_time_limit(4m)
  tab = open_resort()
  play_to_evening(tab)
  expect highlights(tab) == ["6,480 m", "97 min"]
  tab.press_in(css(".sign", text: "17:12"), "enter")
  tab.click("Balcony")
  tab.type("Grade", "Blue")

  play_to_evening(tab)
  expect card_titles(tab) == ["Day 2: Everyone got home in time"]
  expect highlights(tab) == ["6,460 m (down 20)", "98 min (up 1)"]
  tab.click("Day 2's report")
  beginners = tab.texts(css(".guests tbody tr:first-child > *"))
  expect beginners[2] == "4,730" and beginners[5] == "96"
  expect [0, 3].map(k => lift_row(tab, 2)[k]) == ["Last Chair", "7.1 (down 1.6)"]
}

test "a finished day's report stays as it was, when a lift is removed and when the next day begins" {
  set_time_limit(4m)
  tab = open_resort()
  play_to_evening(tab)
  tab.click("Report")
  first = tab.texts(css("tbody tr > *"))
  tab.click("Eagle")
  tab.click("Remove")
  for button in ["Day 1's report", "Report"] {
    tab.click(button)
    expect tab.texts(css("tbody tr > *")) == first and tab.count(css(".lifts button")) == 17
  }

  skip_hours(tab, 14)
  expect card_titles(tab) == ["Report for day 2 so far"] and lift_names(tab).size == 17
  expect everyone(tab) == ["Everyone", "0", "–", "–", "–", "–", "–", "–"]
  tab.click("Close")
  tab.click("Day 1's report")
  skip_hours(tab, 2)
  expect card_titles(tab) == ["Report for day 1"] and tab.texts(css("tbody tr > *")) == first

  // Day 1 had Eagle, though it was removed that evening, so it isn't new when it's put back.
  tab.click("Undo")
  play_to_evening(tab)
  tab.click("Day 2's report")
  expect lift_names(tab).has("Eagle") and tab.count(css(".mark")) == 0
}

test "the evening's card says how many skied no run, and the next report marks a new lift" {
  set_time_limit(4m)
  tab = open_resort(saved: up_and_down(Spot { x: 3650, y: 2300 }))
  play_to_evening(tab)
  expect card_titles(tab) == ["Day 1: Everyone got home in time"]
  expect tab.is_visible("25,841 skied no run.") and highlights(tab) == ["140 m", "13 min"]

  tab.click("Lift")
  drag(tab, [at_village, (3000, 2300)])
  play_to_evening(tab)
  tab.click("Day 2's report")
  expect lift_names(tab)[0] == "Up" and lift_row(tab, 2) == ["Falcon new", "0", "0", "–", "–", "–"]
}

test "a lift's card has a chart of today's waits, by the hour in which its riders joined" {
  set_time_limit(2m)
  tab = open_resort()
  tab.click("Report")
  tab.click("Last Chair")
  expect tab.texts(css(".waits dt")) == ["8:00", "9:00"]

  play_to_evening(tab)
  tab.click("Report")
  tab.click("Last Chair")
  expect tab.texts(css(".waits dt")) == List.filled_by(8, k => "{8 + k}:00")
  expect [2, 6, 7].map(k => tab.texts(css(".waits dd"))[k]) == ["7.1", "9.6", "19.1"]

  skip_hours(tab, 14)
  expect card_titles(tab) == ["Last Chair"] and tab.is_visible("Nobody has ridden it yet today.")
}

fn expect_inside(tab: BrowserTab, parts: Str, left: F64, right: F64) {
  boxes = tab.bounding_boxes(css(parts))
  expect not boxes.is_empty()
  expect boxes.all(box => left <= box.x and box.x + box.width <= right + 0.5)
}

test "on a phone the four cards and all of the report fit, and so they do in wider windows" {
  set_time_limit(4m)
  tab = open_resort()
  expect_inside(tab, ".ability", 0.0, 1200.0)
  for _ in 0..2 { play_to_evening(tab) }
  tab.click("Report")
  for (width, height) in [
    (390, 800), (390, 660), (600, 800), (800, 600), (1150, 700), (1200, 600),
  ] {
    tab.resize(width, height)
    expect_inside(
      tab,
      ".ability, .ability > *, .clock button, .toolbar button, .report",
      0.0,
      F64(width),
    )
    card = tab.bounding_box(css(".report"))
    expect_inside(tab, ".report tbody tr > *, .report .change", card.x, card.x + card.width - 12.0)
    expect not tab.bounding_boxes(css(".ability, .clock, .toolbar")).any(it => it.overlaps(card))

    tab.scroll_by(css(".pages"), 0.0, 5000.0)
    last = tab.bounding_box(css(".lifts tbody tr:last-child"))
    expect card.y < last.y and last.y + last.height < card.y + card.height <= F64(height)
  }

  // On a phone, all of a lift's figures are still its row.
  tab.resize(390, 800)
  tab.scroll_by(css(".pages"), 0.0, 5000.0)
  row = css(".lifts tbody tr:nth-child(17)")
  name = lift_names(tab)[16]
  tab.point_at(row, 300.0, tab.bounding_box(row).height - 10.0)
  tab.pointer_down()
  tab.pointer_up()
  expect card_titles(tab) == [name]
  expect_inside(tab, ".waits dt, .waits dd", 10.0, 380.0)
}
