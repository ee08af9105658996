// These draw lifts and runs, by pointer and by keyboard. map/sketch.tests has more about what a
// drag builds.
import test_tabs { BrowserTab, css }
import ../helpers/tabs {
  at_midway, at_village, card_titles, drag, open_resort, saved_plan, start_drag, tally,
}
import ../map/plan { village_spot }
import ../map/sample { three_valleys }
import ../world { World }

with test_tabs

test "a lift on a bare mountain is a trap until it has a run, and the plan is saved" {
  set_time_limit(2m)
  tab = open_resort()
  tab.click("Clear the mountain")
  drag(tab, [(3670, 3000), (3650, 2300)])
  expect tab.texts(css(".sign")) == ["Village", "Trap"]

  tab.click("Run")
  start_drag(tab, [(3650, 2300), (3650, 3000)])
  expect tab.has_text(css(".hint"), "Green run, 720 m long")
  tab.pointer_up()

  // A beginner is allowed 61 ticks for 720 m, which is just over five minutes before the sweep.
  expect tab.texts(css(".sign")) == ["Village", "17:24"]
  tab.click("Undo")
  expect tab.texts(css(".sign")) == ["Village", "Trap"]
  tab.click("Redo")
  tab.reload()
  expect tab.texts(css(".sign")) == ["Village", "17:24"]
  expect tally(tab)[1] > 100
}

// The pen starts in the middle of the window, and each press moves it by 12 pixels.
const pen_start = Spot { x: 3600, y: 1800 }

// Moves the pen as near as it can get to a place, and returns where that is.
fn walk_pen(tab: BrowserTab, from: Spot, to: Spot) -> Spot {
  // Asking for the layout moves the test to Chromium. The simulated browser gives the map no size.
  expect tab.bounding_box(css("canvas")).width == 1200.0
  (across, down) = ((to.x - from.x + 36).floor_div(72), (to.y - from.y + 36).floor_div(72))
  for _ in 0..across.abs() {
    tab.press(if across > 0 { "right" } else { "left" })
  }

  for _ in 0..down.abs() {
    tab.press(if down > 0 { "down" } else { "up" })
  }

  Spot { x: from.x + across * 72, y: from.y + down * 72 }
}

test "a lift and a run can be drawn with only the keyboard" {
  set_time_limit(2m)
  tab = open_resort()
  tab.press_in("Clear the mountain", "enter")
  top = Spot { x: 3650, y: 2300 }

  // The pen stops at (3672, 2304), so the run is just under 720 m, and is allowed five minutes.
  for (tool, sign) in [("l", "Trap"), ("r", "17:25")] {
    tab.press(tool)
    at = walk_pen(tab, pen_start, top)
    tab.press("enter")
    _ = walk_pen(tab, at, village_spot)
    tab.press("enter")
    expect tab.texts(css(".sign")) == ["Village", sign]
  }
}

test "the keyboard's pen can join a lift to every junction of the sample" {
  set_time_limit(20m)
  tab = open_resort()
  tab.press("l")
  var at = pen_start
  junctions = World(three_valleys(), guests: 0).resort.junctions
  for junction in junctions.sorted_by(spot => (spot.x / 1000, spot.y)) {
    at = walk_pen(tab, at, junction)
    tab.press("enter")
    at = walk_pen(tab, at, Spot { ..junction, y: junction.y + 360 })
    tab.press("enter")
    expect saved_plan(tab).pieces.last()?.path.has(junction) == true
    tab.press("ctrl+z")
  }
}

test "zoomed in, a run that ends on Home Run's center line joins it and splits it" {
  set_time_limit(2m)
  tab = open_resort()
  for _ in 0..5 { tab.scroll_by(css("canvas"), 0.0, -100.0) }

  // A test's wheel turns over the middle, so this drags (3475, 2514) back to where it was.
  drag(tab, [(3600, 3300), (4035, 815)])
  (x, y, zoom) = (3475.0 / 6.0, 2514.0 / 6.0, 0.747)
  tab.click("Run")
  for k, (across, down) in [(165.0, -384.0), (125.0, -214.0), (0.0, 0.0)] {
    tab.point_at(css("canvas"), x + across * zoom, y + down * zoom)
    if k == 0 { tab.pointer_down() }
  }

  tab.pointer_up()
  expect saved_plan(tab).pieces.count(piece => piece.name == "Home Run") == 2
  expect tab.texts(css(".ability.green small"))[0] == "18 runs, 7 traps"
  expect tab.texts(css(".ability.black small"))[0] == "40 runs, 0 traps"
}

test "a run over a ridge is refused" {
  set_time_limit(2m)
  tab = open_resort()
  tab.press("r")
  drag(tab, [(1900, 2050), (2900, 2400)])
  expect tab.has_text(css(".toast"), "That climbs.")
  expect tab.is_disabled("Undo")
}

test "a piece that's there already, too long, too short or in the sky is refused with its reason" {
  set_time_limit(2m)
  tab = open_resort()
  for (tool, from, to, reason) in [
    ("Lift", at_village, at_midway, "There's one there already."),
    ("Lift", (1000, 3000), (5000, 2000), "That's too long. Build it in stages."),
    ("Lift", (4300, 3450), (4350, 3400), "Drag farther, for at least 150 m."),
    ("Run", (3650, 2300), (3650, 200), "Keep it on the mountain."),
  ] {
    tab.click(tool)
    drag(tab, [from, to])
    expect tab.texts(css(".toast")).any(toast => toast.contains(reason)) and tab.is_disabled("Undo")
  }
}

test "Escape drops a lift that's being drawn, and letting go then does nothing" {
  set_time_limit(2m)
  tab = open_resort()
  tab.click("Lift")
  start_drag(tab, [at_village, (4130, 1960)])
  expect tab.texts(css(".hint")) == ["Six-seat chair, 1,163 m long, rising 190 m"]
  tab.press("escape")
  tab.pointer_up()
  expect tab.stored(:local, "plan") is none and tab.is_disabled("Undo")
  expect card_titles(tab).is_empty()
}
