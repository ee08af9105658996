// These post grades from a run's card. posted_grades.tests has more on what the guests then do.
import test_tabs { BrowserTab, css }
import ../helpers/plans { with_grade }
import ../helpers/tabs {
  at_east_col, at_east_saddle, at_midway, at_summit, card_titles, click_at, drag, on_home_run,
  on_last_chair, open_resort, open_run, play_to_evening, skip_hours,
}
import ../map/sample { three_valleys }

with test_tabs

fn post(tab: BrowserTab, top: (Int, Int), name: Str, grade: Str) {
  open_run(tab, top, name)
  tab.type("Grade", grade)
}

fn card(tab: BrowserTab) -> List<Text> { tab.texts(css(".inspector :is(small, p)")) }

// Each ability's runs and traps.
fn counts(tab: BrowserTab) -> List<Text> { tab.texts(css(".ability small:first-of-type")) }

// A sign stands over its junction, and a pixel is six meters.
fn sign_at(tab: BrowserTab, place: (Int, Int)) -> Text {
  boxes = tab.bounding_boxes(css(".sign"))
  found = boxes.find_where(box => {
    (box.x + box.width / 2.0 - F64(place.0) / 6.0).abs() < 2.0
      and 0.0 < F64(place.1) / 6.0 - box.y < 45.0
  })

  tab.texts(css(".sign"))[found else panic("no sign there")]
}

fn way_home(tab: BrowserTab, place: (Int, Int)) -> Text {
  click_at(tab, place)
  tab.texts(css(".inspector p"))[0]
}

test "Home Run can be posted Blue, and then left to its slope again" {
  set_time_limit(2m)
  tab = open_resort()
  open_run(tab, at_midway, "Home Run")
  expect card(tab) == ["Green run, 996 m long, 20% at its steepest", "477 skiing"]
  expect tab.texts(css("option")) == ["By its slope", "Green", "Blue", "Red", "Black"]
  expect tab.value("Grade") == "" and counts(tab)[1] == "25 runs, 3 traps"

  tab.type("Grade", "Blue")
  expect card(tab) == ["Blue run, 996 m long, 20% at its steepest", "477 skiing"]
  expect counts(tab)[..2] == ["15 runs, 7 traps", "25 runs, 3 traps"]
  expect sign_at(tab, at_midway) == "17:23"
    and way_home(tab, at_midway) == "Beginners go by Meadow."

  post(tab, at_midway, "Home Run", "By its slope")
  expect card(tab) == ["Green run, 996 m long, 20% at its steepest", "477 skiing"]
  expect counts(tab)[0] == "16 runs, 7 traps"
    and way_home(tab, at_midway) == "Beginners go by Home Run."
}

test "posting Panorama Blue keeps beginners out of the east valley, and strands nobody" {
  set_time_limit(2m)
  tab = open_resort()
  post(tab, at_east_saddle, "Panorama", "Blue")
  expect counts(tab)[0] == "13 runs, 7 traps"

  // A select keeps the keys for itself, so the shortcut wouldn't be heard from there.
  tab.focus(css(".inspector"))
  skip_hours(tab, 8)
  expect card_titles(tab) == ["Day 1: Everyone got home in time"]
}

test "posting Balcony Blue makes four traps for beginners, and one Undo takes it back" {
  set_time_limit(2m)
  tab = open_resort()
  east = [at_east_saddle, (5800, 2150), (5760, 2960), (6620, 2060)]
  expect not east.any(place => sign_at(tab, place) == "Trap")
  post(tab, at_east_saddle, "Balcony", "Blue")
  expect counts(tab)[0] == "10 runs, 11 traps" and east.all(place => sign_at(tab, place) == "Trap")

  tab.click("Undo")
  expect counts(tab)[0] == "16 runs, 7 traps" and sign_at(tab, at_east_saddle) == "17:12"
  expect tab.value("Grade") == "" and tab.is_disabled("Undo")
  tab.click("Redo")
  expect tab.value("Grade") == "blue"
}

test "posting Racer Black sends the advanced home another way, and it's saved" {
  set_time_limit(2m)
  tab = open_resort()
  tab.click(css(".ability.red"))
  expect sign_at(tab, at_east_col) == "17:16"
  post(tab, at_east_col, "Racer", "Black")
  expect counts(tab)[2].starts_with("32 runs,") and sign_at(tab, at_east_col) == "17:15"
  expect way_home(tab, at_east_col) == "Advanced go by Silk → Link → Home Run."

  tab.reload()
  open_run(tab, at_east_col, "Racer")
  expect card(tab)[0].starts_with("Black run,") and tab.value("Grade") == "black"
}

test "both halves of a posted run keep its grade, and then each can be set alone" {
  set_time_limit(2m)
  tab = open_resort()
  post(tab, at_midway, "Home Run", "Blue")
  tab.click("Lift")
  drag(tab, [on_home_run, (3130, 1990)])
  tab.click("Look")
  expect counts(tab)[0] == "15 runs, 7 traps" and sign_at(tab, on_home_run) == "16:00"
  open_run(tab, on_home_run, "Home Run")
  expect card(tab)[0] == "Blue run, 634 m long, 19% at its steepest"

  tab.type("Grade", "By its slope")
  expect card(tab)[0] == "Green run, 634 m long, 19% at its steepest"
  open_run(tab, at_midway, "Home Run")
  expect card(tab)[0].starts_with("Blue run,") and tab.value("Grade") == "blue"
}

test "a run can't be posted easier than its slope, even by a saved plan, and a lift has no grade" {
  set_time_limit(2m)
  tab = open_resort(saved: with_grade(three_valleys(), "Racer", :green))
  open_run(tab, at_east_col, "Racer")
  expect card(tab)[0].starts_with("Red run,") and tab.value("Grade") == ""
  expect tab.texts(css("option[disabled]")) == ["Green (too steep)", "Blue (too steep)"]
  expect counts(tab)[0] == "16 runs, 7 traps" and tab.is_visible("Grade")

  click_at(tab, on_last_chair)
  expect card_titles(tab) == ["Last Chair"] and not tab.is_visible("Grade")
}

// Couloir is black, but the half below this lift's top is green.
fn split_couloir_until_noon() -> BrowserTab {
  tab = open_resort()
  tab.click("Lift")
  drag(tab, [(3130, 1990), (3322, 1471)])
  expect counts(tab)[0].starts_with("17 runs,")
  skip_hours(tab, 2)
  tab.click("Undo")
  expect counts(tab)[0].starts_with("16 runs,")
  tab.click("Look")
  tab
}

test "undoing a split of Couloir strands nobody, since its gentle half stays open" {
  set_time_limit(2m)
  tab = split_couloir_until_noon()
  play_to_evening(tab)
  expect card_titles(tab) == ["Day 1: Everyone got home in time"]
}

test "posting Couloir Black after that Undo takes the gentle half from all but the experts" {
  set_time_limit(2m)
  tab = split_couloir_until_noon()
  post(tab, at_summit, "Couloir", "Black")
  play_to_evening(tab)
  expect card_titles(tab) == ["Day 1: 247 had to be rescued"]
  expect tab.texts(css("tbody tr > :nth-child(4)")) == ["76", "80", "91", "0"]
}
