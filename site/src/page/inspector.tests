// These open the cards, and read a junction's and a run's. lift_card.tests and grade_list.tests use
// the cards' controls.
import test_tabs { BrowserTab, css, wait }
import ../helpers/plans { route_named }
import ../helpers/tabs {
  at_midway, at_village, card_titles, click_at, drag, on_home_run, on_last_chair, open_resort,
  open_run, skip_hours,
}
import ../map/paths
import ../map/sample { three_valleys }
import ../world { World }

with test_tabs

test "a junction's card has each ability's last departure, which follows a lift's closing time" {
  set_time_limit(2m)
  tab = open_resort()
  click_at(tab, on_last_chair)
  expect card_titles(tab) == ["Last Chair"]
  tab.type("Closing time", "10800")
  expect tab.is_visible("Closes 15:00")

  tab.click("Close")
  click_at(tab, (5720, 1060))

  // The blue run down is 1,330 m, or 96 ticks. The red is 1,181 m, or 74 ticks and 66.
  expect tab.texts(css(".departures dd")) == ["No way home", "14:52", "14:53", "14:54"]
  tab.click(css(".ability.blue"))
  expect tab.has_text(css(".inspector"), "Intermediates go by Glide → Last Chair → Balcony →")
}

test "the village's card has the time of the sweep, and the lifts that start there" {
  set_time_limit(2m)
  tab = open_resort()
  skip_hours(tab, 6)
  click_at(tab, at_village)
  expect tab.texts(css(".inspector small")) == ["Everyone plans to be here by"]
  expect tab.texts(css(".departures dd")) == ["17:30", "17:30", "17:30", "17:30"]
  expect tab.texts(css(".onward button"))
    == ["Midway", "Sunset", "Sunrise", "Snowdrop", "Woodpecker"]
}

test "a lift that's under a run can still be changed, from its bottom station" {
  set_time_limit(2m)
  tab = open_resort()
  tab.click("Clear the mountain")
  drag(tab, [at_village, (3650, 2300)])
  tab.click("Run")
  drag(tab, [(3650, 2300), at_village])
  tab.click("Look")
  click_at(tab, (3650, 2600))
  expect card_titles(tab) == ["Fox"]

  click_at(tab, at_village)
  tab.click("Falcon")
  expect tab.is_visible("Closes 16:00")
}

test "every lift and run has a card that the keyboard can open" {
  set_time_limit(8m)
  tab = open_resort()
  var opened = List<Text>()
  for k in 1..=tab.count(css(".sign")) {
    sign = css(".sign:nth-of-type({k})")
    tab.press_in(sign, "enter")
    for name in tab.texts(css(".onward button")) {
      tab.press_in(sign, "enter")
      expect tab.is_focused(css(".inspector"))
      tab.press_in(name, "enter")
      expect tab.is_focused(css(".inspector"))
      opened.append(card_titles(tab))
    }
  }

  expect opened.sorted() == three_valleys().pieces.map(piece => piece.name).sorted()
}

test "a run's card has its grade, its length, its steepest stretch and its skiers" {
  set_time_limit(2m)
  var twin = World(three_valleys())
  twin.advance_to(10 * hour)
  id = route_named(twin, "Glide")
  path = twin.resort.routes[id].piece.path
  skiers = twin.day.guests.count(guest => guest.activity == :skiing(id))
  steepest = paths.slopes(path).sorted()[path.size - 2]

  tab = open_resort()
  click_at(tab, (path[path.size / 2].x, path[path.size / 2].y))
  expect tab.texts(css(".inspector small"))
    == ["Blue run, 1,330 m long, {steepest}% at its steepest"]
  expect tab.texts(css(".inspector p")) == ["{skiers} skiing"]
  expect skiers > 0
}

// The number on the card of the run that starts at this junction.
fn skiers_from(tab: BrowserTab, place: (Int, Int), name: Str) -> Int {
  open_run(tab, place, name)
  tab.texts(css(".inspector p"))[0].strip_suffix(" skiing")?.to_int() else panic("not a count")
}

test "the cards of a split run's halves share its skiers, and Undo gives them back to the whole" {
  set_time_limit(2m)
  (top, middle) = (at_midway, on_home_run)
  tab = open_resort()
  expect skiers_from(tab, top, "Home Run") == 477

  tab.click("Lift")
  drag(tab, [middle, (3130, 1990)])
  tab.click("Look")
  halves = [top, middle].map(place => skiers_from(tab, place, "Home Run"))
  expect halves.sum() == 477 and not halves.has(0)

  // The counts are taken four times a second, so this looks both before and after the next time.
  wait(300ms)
  expect [top, middle].map(place => skiers_from(tab, place, "Home Run")) == halves
  tab.click("Undo")
  expect skiers_from(tab, top, "Home Run") == 477
  wait(300ms)
  expect skiers_from(tab, top, "Home Run") == 477
}
