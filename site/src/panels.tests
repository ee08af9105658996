// These read what the page says, and need no GPU.
import random
import test_tabs { BrowserTab, becomes_true, css, open_tab, wait }
import ./helpers/plans { own_resort, without }
import ./helpers/tabs {
  at_village, card_titles, click_at, drag, is_evening, on_last_chair, on_midway_lift, open_midway,
  open_resort, play_to_evening, saved_plan, skip_hours, tally,
}
import ./map/sample { three_valleys }
import ./report { Report }
import ./rules/clock { hour }
import ./world { World }

with test_tabs

test "the clock runs, pauses and skips, and the tally always comes to thirty thousand" {
  set_time_limit(2m)
  tab = open_tab("/")
  expect tab.texts(css("time")) == ["10:00"]
  tab.click("Fast")
  wait(3050ms)
  expect tab.texts(css("time")) == ["10:17"]
  expect tally(tab).sum() == 30_000

  tab.click("Pause")
  tab.click("Next hour")
  wait(3s)
  expect tab.texts(css("time")) == ["11:00"]
  expect tally(tab).sum() == 30_000
}

test "the summits are flagged for those who can't ski down from them" {
  tab = open_tab("/")
  expect tab.texts(css(".ability.green small")) == ["16 runs, 7 traps", "0 of 7,500 home"]
  expect tab.count(css(".sign", text: "Trap")) == 7

  // The ride from the bottom of the east valley has to connect with a lift that closes at 16:00.
  expect tab.texts(css(".sign")).has("15:42")

  tab.click(css(".ability.blue"))
  expect tab.count(css(".sign", text: "Trap")) == 3
  tab.click(css(".ability.black"))
  expect tab.count(css(".sign", text: "Trap")) == 0
  expect tab.texts(css(".ability.black small")) == ["38 runs, 0 traps", "0 of 3,600 home"]
}

test "the evening's card says how each ability got home, and stays once the next day is busy" {
  set_time_limit(2m)
  tab = open_resort()
  skip_hours(tab, 8)
  expect card_titles(tab) == ["Day 1: Everyone got home in time"]
  expect tab.texts(css("tbody tr:first-child > *"))[..4] == ["Beginners", "7,500", "0", "0"]
  expect tab.has_text(css(".inspector"), "min, for Last Chair at 15:")
  skip_hours(tab, 16)
  expect tab.is_visible("Day 2") and card_titles(tab) == ["Day 1: Everyone got home in time"]
}

test "the evening's card goes when another resort is started, and not if that's declined" {
  set_time_limit(2m)
  tab = open_resort(saved: own_resort())
  skip_hours(tab, 8)
  tab.click("Clear the mountain")
  tab.click("Keep it")
  expect card_titles(tab) == ["Day 1: Everyone got home in time"]
  tab.click("Clear the mountain")
  tab.click("Replace it")
  expect card_titles(tab).is_empty()

  skip_hours(tab, 10)
  expect card_titles(tab) == ["Day 2: Everyone got home in time"]
  tab.click("Restore the sample resort")
  expect card_titles(tab).is_empty()
}

test "a day that ends as the clock runs gets its card once, however the resort is then changed" {
  set_time_limit(2m)
  tab = open_resort(is_paused: false)
  skip_hours(tab, 7)
  open_midway(tab)
  tab.click("Fast")
  expect becomes_true(10s, () => card_titles(tab) == ["Day 1: Everyone got home in time"])

  open_midway(tab)
  tab.click("Running")
  wait(1s)
  expect card_titles(tab) == ["Midway"]
  for _ in 0..2 { tab.click("Close") }
  tab.click("Undo")
  wait(1s)
  expect tab.is_visible("Day 1") and card_titles(tab).is_empty()
}

test "the evening's card takes the place of a lift's, and stays until the next evening" {
  set_time_limit(4m)
  first_evening = "Day 1: Everyone got home in time"
  tab = open_resort()
  click_at(tab, on_last_chair)
  expect card_titles(tab) == ["Last Chair"]
  skip_hours(tab, 8)
  expect card_titles(tab) == [first_evening]
  remarks = tab.texts(css(".inspector p"))
  rows = tab.texts(css("tbody td"))

  skip_hours(tab, 16)
  expect tab.is_visible("Day 2") and tab.texts(css("time")) == ["10:00"]
  expect card_titles(tab) == [first_evening]
  click_at(tab, on_midway_lift)
  expect card_titles(tab) == ["Midway"]
  tab.click("Close")
  expect card_titles(tab) == [first_evening]
  expect tab.texts(css(".inspector p")) == remarks and tab.texts(css("tbody td")) == rows

  var twin = World(three_valleys(), day_number: 2)
  twin.advance_to(18 * hour)
  second = Report.of(twin)
  skip_hours(tab, 8)
  expect card_titles(tab) == ["Day 2: {second.verdict}"]
  expect tab.texts(css(".inspector p")) == second.remarks and second.remarks != remarks
  expect tab.texts(css("tbody tr > :last-child")) == second.rows.map(row => row.last_back)
}

test "Play to evening pauses with that day's card, and then plays the whole of the next day" {
  set_time_limit(8m)
  tab = open_tab("/")
  open_midway(tab)
  play_to_evening(tab)
  expect card_titles(tab) == ["Day 1: Everyone got home in time"] and is_evening(tab)
  wait(2s)
  expect tab.texts(css("time")) == ["17:03"] and tab.is_visible("Play")

  open_midway(tab)
  play_to_evening(tab)
  expect card_titles(tab) == ["Day 2: Everyone got home in time"]
  tab.click("Close")
  play_to_evening(tab)
  expect card_titles(tab).map(title => title.starts_with("Day 3: ")) == [true]
}

test "Play to evening says Playing… until the card shows, and pressing it again does nothing" {
  set_time_limit(4m)
  tab = open_resort()
  buttons = tab.bounding_boxes(css(".clock button"))
  tab.double_click("Play to evening")
  expect tab.is_visible("Playing…") and card_titles(tab).is_empty()
  expect tab.bounding_boxes(css(".clock button")) == buttons

  while card_titles(tab).is_empty() {
    tab.click("Playing…")
    wait(50ms)
  }

  wait(1s)
  expect card_titles(tab) == ["Day 1: Everyone got home in time"] and tab.is_visible("Day 1")
  expect tab.is_visible("Play to evening") and tab.is_focused("Play to evening")
}

// A test can't read a sign's pixels, so this goes by the class that keeps it from fading.
fn are_signs_lit(tab: BrowserTab) -> Bool { tab.is_visible(css(".floodlit .sign", text: "16:01")) }

test "the signs are lit while the clock is paused between dusk and opening" {
  set_time_limit(4m)
  tab = open_resort()
  skip_hours(tab, 6)
  expect not are_signs_lit(tab)

  // Some guests are still out at 17:00.
  skip_hours(tab, 1)
  expect not is_evening(tab) and are_signs_lit(tab)
  skip_hours(tab, 1)
  expect is_evening(tab) and are_signs_lit(tab)
  tab.press("p")
  expect not are_signs_lit(tab)

  tab.press("p")
  skip_hours(tab, 14)
  expect tab.texts(css("time")) == ["8:00"] and are_signs_lit(tab)
  skip_hours(tab, 1)
  expect not are_signs_lit(tab)
}

type Visit =
  | junction
  | lift
  | guest
  | report
  | close
  | cancel
  | new_chairs
  | restore
  | decline
  | hour

// The card that should be shown is `report`'s, such as "Day 1", unless another is over it.
type Cards { report: Text? = none, is_covered: Bool = false }

// Does something on the page, and checks which card it then shows.
fn Cards.follow(edit self, tab: BrowserTab, visit: Visit) {
  is_own = saved_plan(tab) != three_valleys()
  match visit {
    :junction => {
      tab.press_in(css(".sign", text: "Village"), "enter")
      @is_covered = true
    }
    :lift | :new_chairs => {
      open_midway(tab)
      if visit == :new_chairs { tab.type("Model", "Eight-seat chair") }

      // A select keeps the keys for itself, so the shortcuts wouldn't be heard from there.
      tab.focus(css(".inspector"))
      @is_covered = true
    }
    :report => {
      tab.click("Report")
      @is_covered = true
    }
    :guest if tally(tab)[1] > 500 => {
      tab.click("Follow")
      @is_covered = true
    }
    :close if not card_titles(tab).is_empty() => {
      tab.click("Close")
      if @is_covered { @is_covered = false } else { @report = none }
    }
    :cancel => {
      tab.press("escape")
      @is_covered = false
    }
    :restore => {
      tab.click("Restore the sample resort")
      if is_own { tab.click("Replace it") }
      wait(300ms)
      self = Cards {}
    }
    :decline if is_own => {
      tab.click("Clear the mountain")
      tab.click("Keep it")
    }
    :hour => {
      was_evening = is_evening(tab)
      skip_hours(tab, 1)
      if is_evening(tab) and not was_evening {
        self = Cards { report: tab.texts(css(".clock small"))[0] }
      }
    }
    else => {}
  }

  if @is_covered {
    expect card_titles(tab).map(title => title.starts_with("Day ")) == [false]
  } else if @report is some(day) {
    expect card_titles(tab).map(title => title.starts_with("{day}: ")) == [true]
  } else {
    expect card_titles(tab).is_empty()
  }
}

test "whatever is opened and closed, each evening's card is shown until it's done with" {
  set_time_limit(40m)
  tab = open_resort()
  var cards = Cards {}, rng = random.new(1)
  visits = [
    Visit.junction,
    :lift,
    :guest,
    :report,
    :close,
    :cancel,
    :new_chairs,
    :restore,
    :decline,
  ]

  // A day ends under each kind of card. Everything is then tried, in any order, over the next day.
  for last in [Visit.junction, :lift, :guest, :report, :new_chairs, :cancel] {
    while tally(tab)[1] <= 500 { cards.follow(tab, :hour) }
    cards.follow(tab, last)
    while not is_evening(tab) { cards.follow(tab, :hour) }

    var order = visits.list()
    rng.shuffle(edit order)
    for visit in order {
      cards.follow(tab, visit)
      for _ in 0..rng.below(6) { cards.follow(tab, :hour) }
    }
  }
}

test "the cards and the tally count the stranded and the rescued apart from those who got home" {
  set_time_limit(8m)
  var twin = World(three_valleys())
  twin.advance_to(12 * hour)
  twin.rebuild(without(twin.plan, "Last Chair"))
  twin.advance_to(13 * hour)
  stranded = twin.day.guests.count(it => it.activity == :stranded and it.ability == :beginner)
  twin.advance_to(19 * hour)
  rescued = twin.day.guests.filter(guest => guest.activity == :rescued)
  beginners = rescued.count(guest => guest.ability == :beginner)
  expect 0 < stranded < beginners

  tab = open_resort()
  skip_hours(tab, 2)
  click_at(tab, on_last_chair)
  tab.click("Remove")
  skip_hours(tab, 1)
  expect tab.texts(css(".ability.green small"))[1] == "{stranded.with_commas()} stranded"

  skip_hours(tab, 6)
  expect tab.texts(css(".ability.green small"))[1]
    == "{(7500 - beginners).with_commas()} of 7,500 home"
  expect card_titles(tab) == ["Day 1: {rescued.size.with_commas()} had to be rescued"]
  expect tally(tab)[5..] == [0, rescued.size, 30_000 - rescued.size]
  expect tab.texts(css("thead th")) == ["Ability", "Home", "Late", "Rescued", "Last back"]
  expect tab.texts(css("tbody tr:first-child > *"))[..4]
    == ["Beginners", (7500 - beginners).with_commas(), "0", beginners.with_commas()]
}

test "each of the tally's counts is of the guests that it names" {
  set_time_limit(2m)
  var twin = World(three_valleys())
  twin.advance_to(10 * hour)
  doing = twin.day.guests.map(guest => guest.activity)

  tab = open_tab("/")
  expect tab.texts(css(".tally dt"))
    == ["To come", "Skiing", "In line", "On lifts", "Resting", "Stranded", "Rescued", "Home"]
  expect tally(tab)[..5] == [
    doing.count(it => it is :expected),
    doing.count(it => it is :skiing(_)),
    doing.count(it => it is :in_line(_, _)),
    doing.count(it => it is :riding(_, _)),
    doing.count(it => it is :resting),
  ]
}

// Where the village's sign is, in pixels from the middle of the window.
fn village_from_middle(tab: BrowserTab) -> (F64, F64) {
  (map, sign) = (tab.bounding_box(css("canvas")), tab.bounding_box(css(".sign", text: "Village")))
  ((sign.x - map.width / 2.0).round(), (sign.y - map.height / 2.0).round())
}

test "resizing the window keeps the zoom, and the spot that's in the middle" {
  set_time_limit(2m)
  tab = open_resort()
  for _ in 0..20 {
    if not tab.is_disabled("Zoom in") { tab.click("Zoom in") }
  }

  before = village_from_middle(tab)
  tab.resize(1200, 590)
  expect tab.is_disabled("Zoom in")
  expect village_from_middle(tab) == before
}

test "a view that has only been clicked on still fits itself to the window" {
  set_time_limit(2m)
  tab = open_resort()
  before = village_from_middle(tab)
  click_at(tab, on_last_chair)
  tab.resize(900, 450)
  expect tab.is_disabled("Zoom out")
  tab.resize(1200, 600)
  expect village_from_middle(tab) == before
}

fn expect_names_clear(tab: BrowserTab) {
  (names, signs) = (tab.bounding_boxes(css(".lift-name")), tab.bounding_boxes(css(".sign")))
  expect not names.is_empty()
  for k, name in names {
    expect not signs.any(sign => sign.overlaps(name))
      and not names[..k].any(it => it.overlaps(name))
  }
}

test "the lifts' names follow the plan, and are over no sign or other name at any size or zoom" {
  set_time_limit(4m)
  tab = open_resort()
  expect_names_clear(tab)
  expect tab.count(css(".lift-name")) == 18
  tab.click("Lift")
  drag(tab, [at_village, (3080, 2360)])
  expect tab.texts(css(".lift-name")).has("Falcon")
  expect_names_clear(tab)
  tab.click("Undo")
  expect not tab.texts(css(".lift-name")).has("Falcon")

  for (width, height) in [(390, 800), (700, 400), (1200, 600)] {
    tab.resize(width, height)
    for ability in [".green", ".black"] {
      tab.click(css(".ability{ability}"))
      expect_names_clear(tab)
    }
  }

  while not tab.is_disabled("Zoom in") {
    tab.click("Zoom in")
    expect_names_clear(tab)
  }
}
