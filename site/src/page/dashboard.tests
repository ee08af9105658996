// These work the clock and read the tally.
import test_tabs { css, open_tab, wait }
import ../helpers/plans { without }
import ../helpers/tabs {
  card_titles, click_at, is_evening, on_last_chair, open_midway, open_resort, play_to_evening,
  skip_hours, tally,
}
import ../map/sample { three_valleys }
import ../rules/clock { hour }
import ../world { World }

with test_tabs

test "the clock runs, pauses and skips, and the tally always comes to thirty thousand" {
  set_time_limit(2m)
  tab = open_tab("/")
  expect tab.texts(css("time")) == ["10:00"]
  tab.click("Fast")
  wait(3050ms)
  expect tab.texts(css("time")) == ["10:17"]
  expect tally(tab).sum() == 30_000

  tab.click("Pause")
  tab.click("Next hour")
  wait(3s)
  expect tab.texts(css("time")) == ["11:00"]
  expect tally(tab).sum() == 30_000
}

test "each of the tally's counts is of the guests that it names" {
  set_time_limit(2m)
  var twin = World(three_valleys())
  twin.advance_to(10 * hour)
  doing = twin.day.guests.map(guest => guest.activity)

  tab = open_tab("/")
  expect tab.texts(css(".tally dt"))
    == ["To come", "Skiing", "In line", "On lifts", "Resting", "Stranded", "Rescued", "Home"]
  expect tally(tab)[..5] == [
    doing.count(it => it is :expected),
    doing.count(it => it is :skiing(_)),
    doing.count(it => it is :in_line(_, _)),
    doing.count(it => it is :riding(_, _)),
    doing.count(it => it is :resting),
  ]
}

test "the cards and the tally count the stranded and the rescued apart from those who got home" {
  set_time_limit(8m)
  var twin = World(three_valleys())
  twin.advance_to(12 * hour)
  twin.rebuild(without(twin.plan, "Last Chair"))
  twin.advance_to(13 * hour)
  stranded = twin.day.guests.count(it => it.activity == :stranded and it.ability == :beginner)
  twin.advance_to(19 * hour)
  rescued = twin.day.guests.filter(guest => guest.activity == :rescued)
  beginners = rescued.count(guest => guest.ability == :beginner)
  expect 0 < stranded < beginners

  tab = open_resort()
  skip_hours(tab, 2)
  click_at(tab, on_last_chair)
  tab.click("Remove")
  skip_hours(tab, 1)
  expect tab.texts(css(".ability.green small"))[1] == "{stranded.with_commas()} stranded"

  skip_hours(tab, 6)
  expect tab.texts(css(".ability.green small"))[1]
    == "{(7500 - beginners).with_commas()} of 7,500 home"
  expect card_titles(tab) == ["Day 1: {rescued.size.with_commas()} had to be rescued"]
  expect tally(tab)[5..] == [0, rescued.size, 30_000 - rescued.size]
  expect tab.texts(css("thead th")) == ["Ability", "Home", "Late", "Rescued", "Last back"]
  expect tab.texts(css("tbody tr:first-child > *"))[..4]
    == ["Beginners", (7500 - beginners).with_commas(), "0", beginners.with_commas()]
}

test "Play to evening pauses with that day's card, and then plays the whole of the next day" {
  set_time_limit(8m)
  tab = open_tab("/")
  open_midway(tab)
  play_to_evening(tab)
  expect card_titles(tab) == ["Day 1: Everyone got home in time"] and is_evening(tab)
  wait(2s)
  expect tab.texts(css("time")) == ["17:03"] and tab.is_visible("Play")

  open_midway(tab)
  play_to_evening(tab)
  expect card_titles(tab) == ["Day 2: Everyone got home in time"]
  tab.click("Close")
  play_to_evening(tab)
  expect card_titles(tab).map(title => title.starts_with("Day 3: ")) == [true]
}

test "Play to evening says Playing… until the card shows, and pressing it again does nothing" {
  set_time_limit(4m)
  tab = open_resort()
  buttons = tab.bounding_boxes(css(".clock button"))
  tab.double_click("Play to evening")
  expect tab.is_visible("Playing…") and card_titles(tab).is_empty()
  expect tab.bounding_boxes(css(".clock button")) == buttons

  while card_titles(tab).is_empty() {
    tab.click("Playing…")
    wait(50ms)
  }

  wait(1s)
  expect card_titles(tab) == ["Day 1: Everyone got home in time"] and tab.is_visible("Day 1")
  expect tab.is_visible("Play to evening") and tab.is_focused("Play to evening")
}
