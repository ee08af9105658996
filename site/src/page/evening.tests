// These check what the evening's card says, when it's shown, and what covers it.
import random
import test_tabs { BrowserTab, becomes_true, css, wait }
import ../helpers/plans { own_resort }
import ../helpers/tabs {
  card_titles, click_at, is_evening, on_last_chair, on_midway_lift, open_midway, open_resort,
  play_to_evening, saved_plan, skip_hours, tally,
}
import ../map/sample { three_valleys }
import ../rules/clock { hour }
import ../world { World }

with test_tabs

test "the evening's card says how each ability got home, and stays once the next day is busy" {
  set_time_limit(2m)
  tab = open_resort()
  skip_hours(tab, 8)
  expect card_titles(tab) == ["Day 1: Everyone got home in time"]
  expect tab.texts(css("tbody tr:first-child > *"))[..4] == ["Beginners", "7,500", "0", "0"]
  expect tab.has_text(css(".inspector"), "min, for Last Chair at 15:")
  skip_hours(tab, 16)
  expect tab.is_visible("Day 2") and card_titles(tab) == ["Day 1: Everyone got home in time"]
}

test "the evening's card says how many a long line made late, and which line was the longest" {
  set_time_limit(2m)
  tab = open_resort()
  click_at(tab, on_last_chair)
  tab.type("Model", "Quad chair")
  play_to_evening(tab)
  expect card_titles(tab) == ["Day 1: Long lines made 326 late"]
  expect tab.texts(css(".inspector p")) == ["The longest line was 83 min, for Last Chair at 15:56."]
  expect tab.texts(css("tbody tr > :nth-child(3)")) == ["0", "295", "30", "1"]
}

test "the evening's card goes when another resort is started, and not if that's declined" {
  set_time_limit(2m)
  tab = open_resort(saved: own_resort())
  skip_hours(tab, 8)
  tab.click("Clear the mountain")
  tab.click("Keep it")
  expect card_titles(tab) == ["Day 1: Everyone got home in time"]
  tab.click("Clear the mountain")
  tab.click("Replace it")
  expect card_titles(tab).is_empty()

  skip_hours(tab, 10)
  expect card_titles(tab) == ["Day 2: Everyone got home in time"]
  tab.click("Restore the sample resort")
  expect card_titles(tab).is_empty()
}

test "a day that ends as the clock runs gets its card once, however the resort is then changed" {
  set_time_limit(2m)
  tab = open_resort(is_paused: false)
  skip_hours(tab, 7)
  open_midway(tab)
  tab.click("Fast")
  expect becomes_true(10s, () => card_titles(tab) == ["Day 1: Everyone got home in time"])

  open_midway(tab)
  tab.click("Running")
  wait(1s)
  expect card_titles(tab) == ["Midway"]
  for _ in 0..2 { tab.click("Close") }
  tab.click("Undo")
  wait(1s)
  expect tab.is_visible("Day 1") and card_titles(tab).is_empty()
}

test "the evening's card takes the place of a lift's, and stays until the next evening" {
  set_time_limit(4m)
  first_evening = "Day 1: Everyone got home in time"
  tab = open_resort()
  click_at(tab, on_last_chair)
  expect card_titles(tab) == ["Last Chair"]
  skip_hours(tab, 8)
  expect card_titles(tab) == [first_evening]
  remarks = tab.texts(css(".inspector p"))
  rows = tab.texts(css("tbody td"))

  skip_hours(tab, 16)
  expect tab.is_visible("Day 2") and tab.texts(css("time")) == ["10:00"]
  expect card_titles(tab) == [first_evening]
  click_at(tab, on_midway_lift)
  expect card_titles(tab) == ["Midway"]
  tab.click("Close")
  expect card_titles(tab) == [first_evening]
  expect tab.texts(css(".inspector p")) == remarks and tab.texts(css("tbody td")) == rows

  var twin = World(three_valleys(), day_number: 2)
  twin.advance_to(18 * hour)
  second = Summary.of(twin)
  skip_hours(tab, 8)
  expect card_titles(tab) == ["Day 2: {second.verdict}"]
  expect tab.texts(css(".inspector p")) == second.remarks and second.remarks != remarks
  expect tab.texts(css("tbody tr > :last-child")) == second.rows.map(row => row.last_back)
}

type Visit =
  | junction
  | lift
  | guest
  | report
  | close
  | cancel
  | new_chairs
  | restore
  | decline
  | hour

// The card that should be shown is `summary`'s, such as "Day 1", unless another is over it.
type Cards { summary: Text? = none, is_covered: Bool = false }

// Does something on the page, and checks which card it then shows.
fn Cards.follow(edit self, tab: BrowserTab, visit: Visit) {
  is_own = saved_plan(tab) != three_valleys()
  match visit {
    :junction => {
      tab.press_in(css(".sign", text: "Village"), "enter")
      @is_covered = true
    }
    :lift | :new_chairs => {
      open_midway(tab)
      if visit == :new_chairs { tab.type("Model", "Eight-seat chair") }

      // A select keeps the keys for itself, so the shortcuts wouldn't be heard from there.
      tab.focus(css(".inspector"))
      @is_covered = true
    }
    :report => {
      tab.click("Report")
      @is_covered = true
    }
    :guest if tally(tab)[1] > 500 => {
      tab.click("Follow")
      @is_covered = true
    }
    :close if not card_titles(tab).is_empty() => {
      tab.click("Close")
      if @is_covered { @is_covered = false } else { @summary = none }
    }
    :cancel => {
      tab.press("escape")
      @is_covered = false
    }
    :restore => {
      tab.click("Restore the sample resort")
      if is_own { tab.click("Replace it") }
      wait(300ms)
      self = Cards {}
    }
    :decline if is_own => {
      tab.click("Clear the mountain")
      tab.click("Keep it")
    }
    :hour => {
      was_evening = is_evening(tab)
      skip_hours(tab, 1)
      if is_evening(tab) and not was_evening {
        self = Cards { summary: tab.texts(css(".clock small"))[0] }
      }
    }
    else => {}
  }

  if @is_covered {
    expect card_titles(tab).map(title => title.starts_with("Day ")) == [false]
  } else if @summary is some(day) {
    expect card_titles(tab).map(title => title.starts_with("{day}: ")) == [true]
  } else {
    expect card_titles(tab).is_empty()
  }
}

test "whatever is opened and closed, each evening's card is shown until it's done with" {
  set_time_limit(40m)
  tab = open_resort()
  var cards = Cards {}, rng = random.new(1)
  visits = [
    Visit.junction,
    :lift,
    :guest,
    :report,
    :close,
    :cancel,
    :new_chairs,
    :restore,
    :decline,
  ]

  // A day ends under each kind of card. Everything is then tried, in any order, over the next day.
  for last in [Visit.junction, :lift, :guest, :report, :new_chairs, :cancel] {
    while tally(tab)[1] <= 500 { cards.follow(tab, :hour) }
    cards.follow(tab, last)
    while not is_evening(tab) { cards.follow(tab, :hour) }

    var order = visits.list()
    rng.shuffle(edit order)
    for visit in order {
      cards.follow(tab, visit)
      for _ in 0..rng.below(6) { cards.follow(tab, :hour) }
    }
  }
}
