import test_tabs { css }
import ../helpers/tabs { card_titles, open_resort, skip_hours }
import ../map/sample { three_valleys }
import ../rules/clock { hour }
import ../world { World }

with test_tabs

test "a guest of the chosen ability can be followed until they're home" {
  set_time_limit(2m)
  tab = open_resort()
  tab.click(css(".ability.red"))
  expect tab.is_disabled("Zoom out")
  tab.click("Follow")
  expect tab.has_text(css(".inspector"), "who skis up to red runs")
  expect not tab.is_disabled("Zoom out")

  // The card says which guest was picked, so a second world can say where they're heading.
  var twin = World(three_valleys())
  twin.advance_to(10 * hour)
  notes = tab.texts(css(".inspector small"))
  number = notes[0].words().list()[1].replace(",", "").to_int() else panic("not a number")
  deadline = twin.day.timetable.last_departure(:advanced, twin.day.guests[number - 1].junction)
  expect notes[1] == "Has to leave the next junction by {clock.text(deadline)}"

  // The evening's card takes the place of theirs, so this looks before the last guest is back.
  twin.advance_to(17 * hour)
  guest = twin.day.guests[number - 1]
  expect guest.activity == :home and not twin.is_over()
  skip_hours(tab, 7)
  expect tab.texts(css(".inspector p")) == ["Home since {clock.text(guest.since)}"]

  skip_hours(tab, 1)
  expect card_titles(tab) == ["Day 1: Everyone got home in time"]
  tab.click("Follow")
  expect tab.has_text(css(".toast"), "Nobody of that ability")
}
