// These read what the page says, and need no GPU.
import random
import test_tabs { BrowserTab, becomes_true, css, open_tab, wait }
import ./helpers/plans { own_resort, piece_named, route_named, without }
import ./helpers/tabs {
  at_midway, at_village, card_titles, click_at, drag, is_evening, on_home_run, on_last_chair,
  on_midway_lift, open_midway, open_resort, open_run, play_to_evening, saved_plan, skip_hours,
  tally,
}
import ./map/paths
import ./map/plan { Lift, Model }
import ./map/sample { three_valleys }
import ./report { Report }
import ./rules/clock { hour }
import ./world { World }

with test_tabs

test "the clock runs, pauses and skips, and the tally always comes to thirty thousand" {
  set_time_limit(2m)
  tab = open_tab("/")
  expect tab.texts(css("time")) == ["10:00"]
  tab.click("Fast")
  wait(3050ms)
  expect tab.texts(css("time")) == ["10:17"]
  expect tally(tab).sum() == 30_000

  tab.click("Pause")
  tab.click("Next hour")
  wait(3s)
  expect tab.texts(css("time")) == ["11:00"]
  expect tally(tab).sum() == 30_000
}

test "the summits are flagged for those who can't ski down from them" {
  tab = open_tab("/")
  expect tab.texts(css(".ability.green small")) == ["16 runs, 7 traps", "0 of 7,500 home"]
  expect tab.count(css(".sign", text: "Trap")) == 7

  // The ride from the bottom of the east valley has to connect with a lift that closes at 16:00.
  expect tab.texts(css(".sign")).has("15:42")

  tab.click(css(".ability.blue"))
  expect tab.count(css(".sign", text: "Trap")) == 3
  tab.click(css(".ability.black"))
  expect tab.count(css(".sign", text: "Trap")) == 0
  expect tab.texts(css(".ability.black small")) == ["38 runs, 0 traps", "0 of 3,600 home"]
}

test "a junction's card has each ability's last departure, which follows a lift's closing time" {
  set_time_limit(2m)
  tab = open_resort()
  click_at(tab, on_last_chair)
  expect card_titles(tab) == ["Last Chair"]
  tab.type("Closing time", "10800")
  expect tab.is_visible("Closes 15:00")

  tab.click("Close")
  click_at(tab, (5720, 1060))

  // The blue run down is 1,330 m, or 96 ticks. The red is 1,181 m, or 74 ticks and 66.
  expect tab.texts(css(".departures dd")) == ["No way home", "14:52", "14:53", "14:54"]
  tab.click(css(".ability.blue"))
  expect tab.has_text(css(".inspector"), "Intermediates go by Glide → Last Chair → Balcony →")
}

test "a lift that's under a run can still be changed, from its bottom station" {
  set_time_limit(2m)
  tab = open_resort()
  tab.click("Clear the mountain")
  drag(tab, [at_village, (3650, 2300)])
  tab.click("Run")
  drag(tab, [(3650, 2300), at_village])
  tab.click("Look")
  click_at(tab, (3650, 2600))
  expect card_titles(tab) == ["Fox"]

  click_at(tab, at_village)
  tab.click("Falcon")
  expect tab.is_visible("Closes 16:00")
}

test "every lift and run has a card that the keyboard can open" {
  set_time_limit(8m)
  tab = open_resort()
  var opened = List<Text>()
  for k in 1..=tab.count(css(".sign")) {
    sign = css(".sign:nth-of-type({k})")
    tab.press_in(sign, "enter")
    for name in tab.texts(css(".onward button")) {
      tab.press_in(sign, "enter")
      expect tab.is_focused(css(".inspector"))
      tab.press_in(name, "enter")
      expect tab.is_focused(css(".inspector"))
      opened.append(card_titles(tab))
    }
  }

  expect opened.sorted() == three_valleys().pieces.map(piece => piece.name).sorted()
}

// Drags the thumb of the closing time's slider through these hours, from where it is at the first.
fn slide(tab: BrowserTab, hours: [Int]) {
  box = tab.bounding_box("Closing time")
  for k, closes in hours {
    tab.point_at(
      "Closing time",
      8.0 + (box.width - 16.0) * F64(closes - 10) / 7.0,
      box.height / 2.0,
    )
    if k == 0 { tab.pointer_down() }
  }

  tab.pointer_up()
}

test "a lift's card follows Undo after its slider has been dragged away and back" {
  set_time_limit(2m)
  tab = open_resort()
  click_at(tab, on_last_chair)
  slide(tab, [16, 15])
  slide(tab, [15, 13, 15])
  tab.click("Undo")
  expect tab.texts(css("output")) == ["Closes 16:00"]
}

fn saved_lift(tab: BrowserTab, name: Str) -> Lift {
  piece_named(saved_plan(tab), name).lift else panic("{name} is a run")
}

fn expect_saved_settings(tab: BrowserTab) {
  lift = saved_lift(tab, "Last Chair")
  expect tab.texts(css("output")) == ["Closes {clock.text(lift.closes)}"]
  expect tab.value("Closing time") == "{lift.closes}"
  expect tab.has_text(css(".inspector small"), lift.model.label)
  expect tab.is_checked("Running") == lift.is_running
}

test "whatever is done to a lift's settings, its card shows those that are saved" {
  set_time_limit(8m)
  tab = open_resort()
  click_at(tab, on_last_chair)
  var rng = random.new(1)
  for _ in 0..20 {
    closes = saved_lift(tab, "Last Chair").closes / hour
    match rng.below(6) {
      0 => tab.type("Model", Model.all[rng.below(5)].label)
      1 => tab.click("Running")
      else => slide(tab, [closes, 10 + rng.below(8), 15 + rng.below(2)])
    }

    expect_saved_settings(tab)
    for button in ["Undo", "Redo"] {
      if not tab.is_disabled(button) { tab.click(button) }
      expect_saved_settings(tab)
    }
  }
}

test "stopping the only lift out of a valley flags it, and strands the guests there" {
  set_time_limit(2m)
  tab = open_resort()
  click_at(tab, on_last_chair)
  tab.click("Running")
  expect tab.has_text(css(".ability.black"), "5 traps")
  skip_hours(tab, 1)
  [_, _, _, _, _, stranded, rescued, _] = tally(tab) else panic("the tally has eight counts")
  expect rescued > 1000 and stranded < rescued
  expect tally(tab).sum() == 30_000
  expect tab.is_visible("0 riding, 0 in line (0 min)")

  tab.click("Remove")
  expect tab.count(css(".inspector")) == 0
}

// The counts are taken four times a second, so this looks both before and after the next time.
fn expect_card(tab: BrowserTab, model: Str, traffic: Str) {
  expect tab.has_text(css(".inspector small"), model)
  expect tab.texts(css(".inspector p")) == [traffic]
  wait(300ms)
  expect tab.texts(css(".inspector p")) == [traffic]
}

test "a lift's card keeps its line through new chairs, Undo, Redo and being drawn again" {
  set_time_limit(8m)
  rush = "280 riding, 2,442 in line (26 min)"
  tab = open_resort()
  skip_hours(tab, 6)
  click_at(tab, on_last_chair)
  expect_card(tab, "Eight-seat chair", rush)
  tab.type("Model", "Twelve-seat gondola")
  expect_card(tab, "Twelve-seat gondola", rush)
  tab.type("Model", "Double chair")
  expect_card(tab, "Double chair", rush)
  tab.click("Undo")
  expect_card(tab, "Twelve-seat gondola", rush)
  tab.click("Redo")
  expect_card(tab, "Double chair", rush)

  tab.click("Remove")
  tab.click("Lift")
  drag(tab, [(5800, 2150), (4770, 2020)])
  tab.click("Look")
  click_at(tab, on_last_chair)
  expect card_titles(tab) == ["Falcon"]
  expect_card(tab, "Six-seat chair", rush)
}

test "a lift's card keeps its minutes when its chairs get smaller" {
  set_time_limit(2m)
  tab = open_resort()
  click_at(tab, on_midway_lift)
  expect card_titles(tab) == ["Midway"]
  tab.type("Model", "Quad chair")
  expect_card(tab, "Quad chair", "360 riding, 455 in line (4 min)")
}

test "a guest of the chosen ability can be followed until they're home" {
  set_time_limit(2m)
  tab = open_resort()
  tab.click(css(".ability.red"))
  expect tab.is_disabled("Zoom out")
  tab.click("Follow")
  expect tab.has_text(css(".inspector"), "who skis up to red runs")
  expect not tab.is_disabled("Zoom out")

  // The card says which guest was picked, so a second world can say where they're heading.
  var twin = World(three_valleys())
  twin.advance_to(10 * hour)
  notes = tab.texts(css(".inspector small"))
  number = notes[0].words().list()[1].replace(",", "").to_int() else panic("not a number")
  deadline = twin.day.timetable.last_departure(:advanced, twin.day.guests[number - 1].junction)
  expect notes[1] == "Has to leave the next junction by {clock.text(deadline)}"

  // The evening's card takes the place of theirs, so this looks before the last guest is back.
  twin.advance_to(17 * hour)
  guest = twin.day.guests[number - 1]
  expect guest.activity == :home and not twin.is_over()
  skip_hours(tab, 7)
  expect tab.texts(css(".inspector p")) == ["Home since {clock.text(guest.since)}"]

  skip_hours(tab, 1)
  expect card_titles(tab) == ["Day 1: Everyone got home in time"]
  tab.click("Follow")
  expect tab.has_text(css(".toast"), "Nobody of that ability")
}

test "the evening's card says how each ability got home, and stays once the next day is busy" {
  set_time_limit(2m)
  tab = open_resort()
  skip_hours(tab, 8)
  expect card_titles(tab) == ["Day 1: Everyone got home in time"]
  expect tab.texts(css("tbody tr:first-child > *"))[..4] == ["Beginners", "7,500", "0", "0"]
  expect tab.has_text(css(".inspector"), "min, for Last Chair at 15:")
  skip_hours(tab, 16)
  expect tab.is_visible("Day 2") and card_titles(tab) == ["Day 1: Everyone got home in time"]
}

test "the evening's card goes when another resort is started, and not if that's declined" {
  set_time_limit(2m)
  tab = open_resort(saved: own_resort())
  skip_hours(tab, 8)
  tab.click("Clear the mountain")
  tab.click("Keep it")
  expect card_titles(tab) == ["Day 1: Everyone got home in time"]
  tab.click("Clear the mountain")
  tab.click("Replace it")
  expect card_titles(tab).is_empty()

  skip_hours(tab, 10)
  expect card_titles(tab) == ["Day 2: Everyone got home in time"]
  tab.click("Restore the sample resort")
  expect card_titles(tab).is_empty()
}

test "a day that ends as the clock runs gets its card once, however the resort is then changed" {
  set_time_limit(2m)
  tab = open_resort(is_paused: false)
  skip_hours(tab, 7)
  open_midway(tab)
  tab.click("Fast")
  expect becomes_true(10s, () => card_titles(tab) == ["Day 1: Everyone got home in time"])

  open_midway(tab)
  tab.click("Running")
  wait(1s)
  expect card_titles(tab) == ["Midway"]
  for _ in 0..2 { tab.click("Close") }
  tab.click("Undo")
  wait(1s)
  expect tab.is_visible("Day 1") and card_titles(tab).is_empty()
}

test "the evening's card takes the place of a lift's, and stays until the next evening" {
  set_time_limit(4m)
  first_evening = "Day 1: Everyone got home in time"
  tab = open_resort()
  click_at(tab, on_last_chair)
  expect card_titles(tab) == ["Last Chair"]
  skip_hours(tab, 8)
  expect card_titles(tab) == [first_evening]
  remarks = tab.texts(css(".inspector p"))
  rows = tab.texts(css("tbody td"))

  skip_hours(tab, 16)
  expect tab.is_visible("Day 2") and tab.texts(css("time")) == ["10:00"]
  expect card_titles(tab) == [first_evening]
  click_at(tab, on_midway_lift)
  expect card_titles(tab) == ["Midway"]
  tab.click("Close")
  expect card_titles(tab) == [first_evening]
  expect tab.texts(css(".inspector p")) == remarks and tab.texts(css("tbody td")) == rows

  var twin = World(three_valleys(), day_number: 2)
  twin.advance_to(18 * hour)
  second = Report.of(twin)
  skip_hours(tab, 8)
  expect card_titles(tab) == ["Day 2: {second.verdict}"]
  expect tab.texts(css(".inspector p")) == second.remarks and second.remarks != remarks
  expect tab.texts(css("tbody tr > :last-child")) == second.rows.map(row => row.last_back)
}

test "Play to evening pauses with that day's card, and then plays the whole of the next day" {
  set_time_limit(8m)
  tab = open_tab("/")
  open_midway(tab)
  play_to_evening(tab)
  expect card_titles(tab) == ["Day 1: Everyone got home in time"] and is_evening(tab)
  wait(2s)
  expect tab.texts(css("time")) == ["17:03"] and tab.is_visible("Play")

  open_midway(tab)
  play_to_evening(tab)
  expect card_titles(tab) == ["Day 2: Everyone got home in time"]
  tab.click("Close")
  play_to_evening(tab)
  expect card_titles(tab).map(title => title.starts_with("Day 3: ")) == [true]
}

test "Play to evening says Playing… until the card shows, and pressing it again does nothing" {
  set_time_limit(4m)
  tab = open_resort()
  buttons = tab.bounding_boxes(css(".clock button"))
  tab.double_click("Play to evening")
  expect tab.is_visible("Playing…") and card_titles(tab).is_empty()
  expect tab.bounding_boxes(css(".clock button")) == buttons

  while card_titles(tab).is_empty() {
    tab.click("Playing…")
    wait(50ms)
  }

  wait(1s)
  expect card_titles(tab) == ["Day 1: Everyone got home in time"] and tab.is_visible("Day 1")
  expect tab.is_visible("Play to evening") and tab.is_focused("Play to evening")
}

// A test can't read a sign's pixels, so this goes by the class that keeps it from fading.
fn are_signs_lit(tab: BrowserTab) -> Bool { tab.is_visible(css(".floodlit .sign", text: "16:01")) }

test "the signs are lit while the clock is paused between dusk and opening" {
  set_time_limit(4m)
  tab = open_resort()
  skip_hours(tab, 6)
  expect not are_signs_lit(tab)

  // Some guests are still out at 17:00.
  skip_hours(tab, 1)
  expect not is_evening(tab) and are_signs_lit(tab)
  skip_hours(tab, 1)
  expect is_evening(tab) and are_signs_lit(tab)
  tab.press("p")
  expect not are_signs_lit(tab)

  tab.press("p")
  skip_hours(tab, 14)
  expect tab.texts(css("time")) == ["8:00"] and are_signs_lit(tab)
  skip_hours(tab, 1)
  expect not are_signs_lit(tab)
}

type Visit =
  | junction
  | lift
  | guest
  | report
  | close
  | cancel
  | new_chairs
  | restore
  | decline
  | hour

// The card that should be shown is `report`'s, such as "Day 1", unless another is over it.
type Cards { report: Text? = none, is_covered: Bool = false }

// Does something on the page, and checks which card it then shows.
fn Cards.follow(edit self, tab: BrowserTab, visit: Visit) {
  is_own = saved_plan(tab) != three_valleys()
  match visit {
    :junction => {
      tab.press_in(css(".sign", text: "Village"), "enter")
      @is_covered = true
    }
    :lift | :new_chairs => {
      open_midway(tab)
      if visit == :new_chairs { tab.type("Model", "Eight-seat chair") }

      // A select keeps the keys for itself, so the shortcuts wouldn't be heard from there.
      tab.focus(css(".inspector"))
      @is_covered = true
    }
    :report => {
      tab.click("Report")
      @is_covered = true
    }
    :guest if tally(tab)[1] > 500 => {
      tab.click("Follow")
      @is_covered = true
    }
    :close if not card_titles(tab).is_empty() => {
      tab.click("Close")
      if @is_covered { @is_covered = false } else { @report = none }
    }
    :cancel => {
      tab.press("escape")
      @is_covered = false
    }
    :restore => {
      tab.click("Restore the sample resort")
      if is_own { tab.click("Replace it") }
      wait(300ms)
      self = Cards {}
    }
    :decline if is_own => {
      tab.click("Clear the mountain")
      tab.click("Keep it")
    }
    :hour => {
      was_evening = is_evening(tab)
      skip_hours(tab, 1)
      if is_evening(tab) and not was_evening {
        self = Cards { report: tab.texts(css(".clock small"))[0] }
      }
    }
    else => {}
  }

  if @is_covered {
    expect card_titles(tab).map(title => title.starts_with("Day ")) == [false]
  } else if @report is some(day) {
    expect card_titles(tab).map(title => title.starts_with("{day}: ")) == [true]
  } else {
    expect card_titles(tab).is_empty()
  }
}

test "whatever is opened and closed, each evening's card is shown until it's done with" {
  set_time_limit(40m)
  tab = open_resort()
  var cards = Cards {}, rng = random.new(1)
  visits = [
    Visit.junction,
    :lift,
    :guest,
    :report,
    :close,
    :cancel,
    :new_chairs,
    :restore,
    :decline,
  ]

  // A day ends under each kind of card. Everything is then tried, in any order, over the next day.
  for last in [Visit.junction, :lift, :guest, :report, :new_chairs, :cancel] {
    while tally(tab)[1] <= 500 { cards.follow(tab, :hour) }
    cards.follow(tab, last)
    while not is_evening(tab) { cards.follow(tab, :hour) }

    var order = visits.list()
    rng.shuffle(edit order)
    for visit in order {
      cards.follow(tab, visit)
      for _ in 0..rng.below(6) { cards.follow(tab, :hour) }
    }
  }
}

test "the cards and the tally count the stranded and the rescued apart from those who got home" {
  set_time_limit(8m)
  var twin = World(three_valleys())
  twin.advance_to(12 * hour)
  twin.rebuild(without(twin.plan, "Last Chair"))
  twin.advance_to(13 * hour)
  stranded = twin.day.guests.count(it => it.activity == :stranded and it.ability == :beginner)
  twin.advance_to(19 * hour)
  rescued = twin.day.guests.filter(guest => guest.activity == :rescued)
  beginners = rescued.count(guest => guest.ability == :beginner)
  expect 0 < stranded < beginners

  tab = open_resort()
  skip_hours(tab, 2)
  click_at(tab, on_last_chair)
  tab.click("Remove")
  skip_hours(tab, 1)
  expect tab.texts(css(".ability.green small"))[1] == "{stranded.with_commas()} stranded"

  skip_hours(tab, 6)
  expect tab.texts(css(".ability.green small"))[1]
    == "{(7500 - beginners).with_commas()} of 7,500 home"
  expect card_titles(tab) == ["Day 1: {rescued.size.with_commas()} had to be rescued"]
  expect tally(tab)[5..] == [0, rescued.size, 30_000 - rescued.size]
  expect tab.texts(css("thead th")) == ["Ability", "Home", "Late", "Rescued", "Last back"]
  expect tab.texts(css("tbody tr:first-child > *"))[..4]
    == ["Beginners", (7500 - beginners).with_commas(), "0", beginners.with_commas()]
}

test "a run's card has its grade, its length, its steepest stretch and its skiers" {
  set_time_limit(2m)
  var twin = World(three_valleys())
  twin.advance_to(10 * hour)
  id = route_named(twin, "Glide")
  path = twin.resort.routes[id].piece.path
  skiers = twin.day.guests.count(guest => guest.activity == :skiing(id))
  steepest = paths.slopes(path).sorted()[path.size - 2]

  tab = open_resort()
  click_at(tab, (path[path.size / 2].x, path[path.size / 2].y))
  expect tab.texts(css(".inspector small"))
    == ["Blue run, 1,330 m long, {steepest}% at its steepest"]
  expect tab.texts(css(".inspector p")) == ["{skiers} skiing"]
  expect skiers > 0
}

// The number on the card of the run that starts at this junction.
fn skiers_from(tab: BrowserTab, place: (Int, Int), name: Str) -> Int {
  open_run(tab, place, name)
  tab.texts(css(".inspector p"))[0].strip_suffix(" skiing")?.to_int() else panic("not a count")
}

test "the cards of a split run's halves share its skiers, and Undo gives them back to the whole" {
  set_time_limit(2m)
  (top, middle) = (at_midway, on_home_run)
  tab = open_resort()
  expect skiers_from(tab, top, "Home Run") == 477

  tab.click("Lift")
  drag(tab, [middle, (3130, 1990)])
  tab.click("Look")
  halves = [top, middle].map(place => skiers_from(tab, place, "Home Run"))
  expect halves.sum() == 477 and not halves.has(0)

  // The counts are taken four times a second, so this looks both before and after the next time.
  wait(300ms)
  expect [top, middle].map(place => skiers_from(tab, place, "Home Run")) == halves
  tab.click("Undo")
  expect skiers_from(tab, top, "Home Run") == 477
  wait(300ms)
  expect skiers_from(tab, top, "Home Run") == 477
}

test "each of the tally's counts is of the guests that it names" {
  set_time_limit(2m)
  var twin = World(three_valleys())
  twin.advance_to(10 * hour)
  doing = twin.day.guests.map(guest => guest.activity)

  tab = open_tab("/")
  expect tab.texts(css(".tally dt"))
    == ["To come", "Skiing", "In line", "On lifts", "Resting", "Stranded", "Rescued", "Home"]
  expect tally(tab)[..5] == [
    doing.count(it => it is :expected),
    doing.count(it => it is :skiing(_)),
    doing.count(it => it is :in_line(_, _)),
    doing.count(it => it is :riding(_, _)),
    doing.count(it => it is :resting),
  ]
}

// Where the village's sign is, in pixels from the middle of the window.
fn village_from_middle(tab: BrowserTab) -> (F64, F64) {
  (map, sign) = (tab.bounding_box(css("canvas")), tab.bounding_box(css(".sign", text: "Village")))
  ((sign.x - map.width / 2.0).round(), (sign.y - map.height / 2.0).round())
}

test "resizing the window keeps the zoom, and the spot that's in the middle" {
  set_time_limit(2m)
  tab = open_resort()
  for _ in 0..20 {
    if not tab.is_disabled("Zoom in") { tab.click("Zoom in") }
  }

  before = village_from_middle(tab)
  tab.resize(1200, 590)
  expect tab.is_disabled("Zoom in")
  expect village_from_middle(tab) == before
}

test "a view that has only been clicked on still fits itself to the window" {
  set_time_limit(2m)
  tab = open_resort()
  before = village_from_middle(tab)
  click_at(tab, on_last_chair)
  tab.resize(900, 450)
  expect tab.is_disabled("Zoom out")
  tab.resize(1200, 600)
  expect village_from_middle(tab) == before
}

fn expect_names_clear(tab: BrowserTab) {
  (names, signs) = (tab.bounding_boxes(css(".lift-name")), tab.bounding_boxes(css(".sign")))
  expect not names.is_empty()
  for k, name in names {
    expect not signs.any(sign => sign.overlaps(name))
      and not names[..k].any(it => it.overlaps(name))
  }
}

test "the lifts' names follow the plan, and are over no sign or other name at any size or zoom" {
  set_time_limit(4m)
  tab = open_resort()
  expect_names_clear(tab)
  expect tab.count(css(".lift-name")) == 18
  tab.click("Lift")
  drag(tab, [at_village, (3080, 2360)])
  expect tab.texts(css(".lift-name")).has("Falcon")
  expect_names_clear(tab)
  tab.click("Undo")
  expect not tab.texts(css(".lift-name")).has("Falcon")

  for (width, height) in [(390, 800), (700, 400), (1200, 600)] {
    tab.resize(width, height)
    for ability in [".green", ".black"] {
      tab.click(css(".ability{ability}"))
      expect_names_clear(tab)
    }
  }

  while not tab.is_disabled("Zoom in") {
    tab.click("Zoom in")
    expect_names_clear(tab)
  }
}
