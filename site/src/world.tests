// These pass from one day to the next.
import ./map/paths { Spot }
import ./map/plan { Lift, Piece, village_spot }
import ./map/sample { three_valleys }
import ./rules/census { Census }
import ./rules/clock { minute }
import ./rules/day { Booking }
import ./rules/guests { Wish }

// Only this file can reach into a World, so it lends these two to tests that need an exact crowd.
pub fn booked_world(plan: Plan, bookings: [Booking]) -> World {
  var world = World(plan, guests: 0)
  world.day = Day(world.resort.links(), bookings)
  world
}

pub fn play_wishes(edit world: World, choose: fn(Day, Size) -> Wish) { world.day.step(choose) }

test "on a bare mountain the guests wait in the village, and come again the next day" {
  var world = World(Plan {}, guests: 100)
  world.advance_to(12 * hour)
  expect Census.of(world.day.guests) == Census { resting: 100 }
  world.advance_to(16 * hour)
  expect world.is_over()

  world.advance_to(31 * hour)
  expect world.day_number == 2
  expect Census.of(world.day.guests) == Census { expected: 100 }
}

// It's noon, and there's only a double chair to bring everyone back up to the village. The run has
// just been drawn, and is so long that they all set off down it before there's any line.
fn stuck_below_village() -> World {
  below = Spot { x: 3650, y: 3500 }
  bends = [(4400, 3300), (2900, 3380), (4400, 3440)].map(((x, y)) => Spot { x, y }.at())
  var world = World(Plan {})
  world.advance_to(12 * hour)
  world.rebuild(Plan {
    pieces: [
      Piece { name: "Down", path: paths.through([village_spot.at()] + bends + [below.at()]) },
      Piece { name: "Back", path: [below, village_spot], lift: Lift { model: :double } },
    ],
  })

  world
}

test "a day whose line lasts past the next dawn is seen to end, so it gets its evening's card" {
  set_time_limit(3m)
  var world = stuck_below_village()

  // An hour is the most that the page lets pass between two looks at the world.
  while not world.is_over() and world.day_number == 1 { world.advance(F64(hour)) }
  expect world.day_number == 1 and world.day.now > dawn + 24 * hour
  expect Census.of(world.day.guests).home == 30_000

  world.advance(F64(hour))
  expect world.day_number == 2
}

test "playing to evening stops as the last guest is back, even if that's after the next dawn" {
  set_time_limit(3m)
  var world = stuck_below_village()
  world.play_to_evening()
  expect world.day_number == 1 and world.is_over() and world.time > F64(dawn + 24 * hour)
  expect world.day.guests.map(guest => F64(guest.since)).max() == world.time
}

type Pace = Int where 1 <= it <= 7200

test "a day and its report are the same at any speed, or skipped" (tenths: Pace) {
  set_time_limit(2m)
  var skipped = World(three_valleys(), guests: 100), played = World(three_valleys(), guests: 100)
  for day in 1..=2 {
    skipped.play_to_evening()
    while played.day_number < day or not played.is_over() { played.advance(F64(tenths) / 10.0) }
    expect skipped.day_number == day and skipped.day.guests == played.day.guests
    expect skipped.report() == played.report() and skipped.report().is_compared == (day == 2)
  }
}

test "each descent is noted once for its track, and the next day starts with none" {
  var world = World(three_valleys(), guests: 50)
  world.advance_to(11 * hour)
  for id, guest in world.day.guests {
    noted = world.descents.count(descent => descent == Descent { id, guest })
    expect noted == (if guest.activity is :skiing(_) { 1 } else { 0 })
  }

  world.advance_to(31 * hour)
  expect world.descents.is_empty()
}
