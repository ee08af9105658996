// These look in the picture for each kind of thing that the viewer watches.
import test_tabs { BrowserTab, TestColor, css, wait }
import ./helpers/plans { piece_named }
import ./helpers/tabs {
  at_village, meters_per_pixel, on_last_chair, on_midway_lift, open_resort, skip_hours, start_drag,
}
import ./map/sample { three_valleys }

with test_tabs

// The square of pixels around a place on the map.
fn pixels(tab: BrowserTab, x: Int, y: Int, radius: Size = 4) -> List<TestColor> {
  side = 2 * radius + 1
  List.filled_by(
    side * side,
    k => tab.color_at(
      css("canvas"),
      F64(x) / meters_per_pixel + F64(k % side - radius),
      F64(y) / meters_per_pixel + F64(k / side - radius),
    ),
  )
}

fn is_green(it: TestColor) -> Bool { it.g > it.r + 40 and it.g > it.b + 15 }
fn is_blue(it: TestColor) -> Bool { it.b > it.r + 100 and it.b > it.g + 50 }
fn is_red(it: TestColor) -> Bool { it.r > it.g + 70 and it.b >= it.g }
fn is_orange(it: TestColor) -> Bool { it.r > it.b + 70 and it.r > it.g > it.b + 25 }
fn is_violet(it: TestColor) -> Bool { it.b > 200 and it.r > it.g + 80 }
fn is_brown(it: TestColor) -> Bool { 170 > it.r > it.b + 25 and it.g > it.b }
fn is_dark(it: TestColor) -> Bool { max(it.r, max(it.g, it.b)) < 115 }
fn is_white(it: TestColor) -> Bool { min(it.r, it.b) > 190 }

fn open_picture() -> BrowserTab {
  tab = open_resort(has_gpu: true)
  wait(200ms)
  tab
}

// A test's GPU takes seconds over each frame. Steps that build something, or carve tracks that are
// looked for later, can't go here, since those are drawn only once.
fn unseen(tab: BrowserTab, steps: fn()) {
  tab.set_gpu_drawing(false)
  steps()
  tab.set_gpu_drawing(true)
}

fn drag(tab: BrowserTab, places: [(Int, Int)]) {
  unseen(tab, () => start_drag(tab, places))
  tab.pointer_up()
}

test "the first screen has the mountain, the resort and its guests" {
  set_time_limit(80m)
  tab = open_picture()
  expect pixels(tab, 4200, 120, radius: 1).all(is_blue)        // The sky
  expect pixels(tab, 5150, 1560, radius: 1).all(is_white)      // Snow in the sun
  expect not pixels(tab, 4700, 1450, radius: 1).any(is_white)  // Snow in a ridge's shadow
  expect pixels(tab, 2150, 3400).any(is_dark)                  // Trees
  expect pixels(tab, 1425, 1075).any(is_brown)                 // A hut
  expect pixels(tab, 3760, 655).any(is_red)                    // The rim of a station that's open
  expect pixels(tab, 3035, 2550).any(is_orange)                // Gondolas

  // Only experts are on the black run from the summit, and the lines have all sorts.
  expect pixels(tab, 2440, 1450, radius: 3).any(is_red)
  expect not pixels(tab, 3830, 1700).any(it => is_red(it) or is_green(it))
  line = pixels(tab, 1470, 3070)
  expect line.any(is_green) and line.any(is_blue) and line.any(is_red)

  // The chairs of Last Chair are full on the way up, and empty on the way down.
  (up, down) = (pixels(tab, 5285, 2067, radius: 2), pixels(tab, 5285, 2105, radius: 2))
  expect up.any(is_blue) and down.any(it => it.r < 130) and not down.any(is_blue)
  expect tab.texts(css("time")) == ["10:00"]

  tab.lose_gpu(missing_for: 1s)
  wait(2200ms)
  expect pixels(tab, 1470, 3070) == line
}

test "the map points out traps, the way home and a followed guest" {
  set_time_limit(80m)
  tab = open_picture()
  expect pixels(tab, 1275, 1080, radius: 2).any(is_orange)
  expect not pixels(tab, 5300, 2088, radius: 2).any(is_violet)

  tab.click(css(".ability.blue"))
  drag(tab, [(5760, 2960)])
  wait(100ms)
  expect not pixels(tab, 1275, 1080, radius: 2).any(is_orange)
  expect pixels(tab, 5300, 2088, radius: 2).any(is_violet)

  // The guest is in the middle of the window, and their ring has a radius of 18 pixels.
  tab.click("Follow")
  wait(200ms)
  expect is_violet(tab.color_at(css("canvas"), 618.0, 300.0))
}

test "a run shows its slopes as it's drawn, then fells trees, and is carved by its skiers" {
  set_time_limit(80m)
  tab = open_picture()
  tab.click("Clear the mountain")
  unseen(tab, () => skip_hours(tab, 4))
  tab.click("Run")
  start_drag(tab, [(3900, 800), (3900, 2900)])
  wait(100ms)
  expect pixels(tab, 3900, 950, radius: 2).count(is_dark) > 12
  expect pixels(tab, 3900, 2800, radius: 2).count(is_green) > 12
  expect pixels(tab, 3650, 2500).any(is_dark)

  tab.press("r")
  tab.pointer_up()
  drag(tab, [(3650, 2300), at_village])
  wait(100ms)
  expect pixels(tab, 3695, 2500, radius: 2).any(is_green)
  expect contrast(pixels(tab, 3650, 2500, radius: 2)) < 12

  // The lift's top is to one side, so that its chairs aren't over the run.
  drag(tab, [(3300, 2150), (3650, 2300)])
  tab.click("Lift")
  drag(tab, [at_village, (3300, 2150)])
  skip_hours(tab, 2)
  tab.click("Undo")
  skip_hours(tab, 2)
  wait(100ms)
  expect tab.texts(css(".tally dd"))[1] == "0"
  expect contrast(pixels(tab, 3650, 2500, radius: 2)) > 20
}

test "a posted run is drawn in that grade's color, and so is the line that picks it out" {
  set_time_limit(80m)
  tab = open_picture()
  tab.click("Clear the mountain")
  unseen(tab, () => skip_hours(tab, 4))
  tab.click("Run")
  drag(tab, [(3650, 2300), at_village])
  tab.click("Look")
  drag(tab, [(3650, 2500)])
  wait(100ms)
  before = pixels(tab, 3650, 2500, radius: 2)
  expect before.any(is_green) and not before.any(is_blue)

  tab.type("Grade", "Blue")
  wait(100ms)
  after = pixels(tab, 3650, 2500, radius: 2)
  expect after.any(is_blue) and not after.any(is_green)
  tab.click("Close")
  wait(100ms)

  // A run's edge is about a pixel wide, so by day the snow makes it pale.
  edge = pixels(tab, 3686, 2500, radius: 1)
  expect edge.any(it => it.b > it.g + 50 and it.g > it.r) and not edge.any(is_green)
}

fn contrast(colors: [TestColor]) -> Int {
  reds = colors.map(it => it.r).sorted()
  reds[reds.size - 1] - reds[0]
}

test "a helicopter goes to stranded guests, and at night there are lamps and snowcats" {
  set_time_limit(80m)
  tab = open_picture()
  expect not pixels(tab, 5400, 1692, radius: 2).any(is_red)
  expect not pixels(tab, 5850, 3060, radius: 2).any(is_blue)

  drag(tab, [on_last_chair])
  tab.click("Running")
  wait(100ms)
  unseen(tab, () => {
    tab.click("Fast")
    wait(2s)
    tab.click("Pause")
  })

  wait(200ms)
  expect pixels(tab, 5400, 1692, radius: 2).count(is_red) > 8
  expect pixels(tab, 5850, 3060, radius: 2).any(is_blue)

  unseen(tab, () => skip_hours(tab, 10))
  wait(100ms)
  expect pixels(tab, 4200, 120, radius: 1).any(is_dark)
  expect pixels(tab, 1425, 1075).any(it => it.r > 240 and it.g > 200)  // A hut's windows
  expect pixels(tab, 6414, 1130, radius: 2).any(it => it.r > 170 and it.r > it.b)  // Headlights
}

// The pixel in the middle of one of the sample's runs, this many stretches from its top.
fn snow_of(tab: BrowserTab, name: Str, stretches: Size) -> TestColor {
  run = piece_named(three_valleys(), name)
  pixels(tab, run.path[stretches].x, run.path[stretches].y, radius: 0)[0]
}

fn expect_grades_clear(tab: BrowserTab) {
  green = snow_of(tab, "Cowbell", 12)
  blue = snow_of(tab, "Ribbon", 12)
  red = snow_of(tab, "Corniche", 12)
  black = snow_of(tab, "The Wall", 30)
  expect green.g > max(green.r, green.b) + 10
  expect blue.b > blue.r + 40 and blue.g > blue.r
  expect red.r > max(red.g, red.b) + 25
  expect 130 < black.r and (black.b - black.r).abs() < 20 and (black.g - black.r).abs() < 10
}

test "while the clock is paused in the evening or at night, each run shows its grade" {
  set_time_limit(80m)
  tab = open_picture()
  unseen(tab, () => skip_hours(tab, 7))
  wait(100ms)
  expect_grades_clear(tab)

  unseen(tab, () => skip_hours(tab, 4))
  wait(100ms)
  expect_grades_clear(tab)

  // Once the clock runs, there's only the moon again.
  tab.click("Slow")
  wait(100ms)
  expect snow_of(tab, "Corniche", 12).r < 100
}

test "a lift's old chairs go on up with their riders, and the new ones follow" {
  set_time_limit(80m)
  tab = open_picture()
  drag(tab, [on_midway_lift])
  tab.type("Model", "Double chair")
  wait(100ms)
  unseen(tab, () => {
    tab.click("Close")
    for _ in 0..2 { tab.click("Zoom in") }
    tabs.drag(tab, [(3600, 2880), (3900, 1800), (4320, 900)])
    tab.click("Zoom in")
    tab.click("Play")
    wait(6200ms)
    tab.click("Pause")
  })

  // This is the top of Midway, with a chair every 40 pixels. Those on the right are going up.
  wait(200ms)
  expect [277, 316, 356, 395].map(y => has_gondola(tab, 912, y)) == [true, true, false, false]
  expect not has_gondola(tab, 880, 316)
}

// The place is in the window's pixels. Riders hide much of a gondola, and some have orange helmets.
fn has_gondola(tab: BrowserTab, x: Int, y: Int) -> Bool {
  colors = List.filled_by(
    17 * 9,
    k => tab.color_at(css("canvas"), F64(x + k % 17 - 8), F64(y + k / 17 - 4)),
  )
  colors.count(is_orange) > 25
}
