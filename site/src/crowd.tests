// These play whole days, to see where the guests choose to go.
import ./helpers/plans { route_named, with_chairs, with_closing, with_lift }
import ./map/paths { Spot }
import ./map/plan { Lift, Piece, Plan, village_spot }
import ./map/sample { three_valleys }
import ./rules/census { Census }
import ./summary { Summary }
import ./world { World }

test "thirty thousand guests use every lift and run, keep the lines short, and all get home" {
  set_time_limit(2m)
  var world = World(three_valleys()), used = Set<Size>()
  for time in opening..18 * hour by 20 * minute {
    world.advance_to(time)
    for guest in world.day.guests {
      if guest.activity is :skiing(id) | :riding(id, _) { used.add(id) }
    }

    // The east valley's only way out is meant to be swamped when everyone leaves.
    for id, line in world.day.lines {
      is_rush = id == route_named(world, "Last Chair") and time > 15 * hour
      expect line.wait(time) < (if is_rush { hour } else { 15 * minute })
    }
  }

  expect used.size == world.plan.pieces.size
  expect Census.of(world.day.guests) == Census { home: 30_000 }
}

test "guests shun a lift whose line is slow" {
  var world = World(with_chairs(three_valleys(), "Midway", :double))
  world.advance_to(9 * hour + 30 * minute)
  (slow, fast) = (route_named(world, "Midway"), route_named(world, "Sunset"))
  expect world.day.lines[slow].chair < world.day.lines[fast].chair + 10 * minute
}

test "guests go home by Falcon when Last Chair's line is long, whenever that closes" {
  set_time_limit(4m)
  for closes in [15 * hour + 45 * minute, 16 * hour, 16 * hour + 15 * minute] {
    var world = World(three_valleys())
    world.advance_to(10 * hour)
    plan = with_closing(with_chairs(world.plan, "Last Chair", :double), "Last Chair", closes)
    (foot, top) = (Spot { x: 5760, y: 2960 }, Spot { x: 4770, y: 2020 })
    world.rebuild(with_lift(plan, top, from: foot, model: :gondola))
    world.play_to_evening()
    expect Summary.of(world).verdict == "Everyone got home in time"
    expect world.day.logbook.longest_line.ticks < 30 * minute
  }
}

test "nobody leaves the village down a run while the only lift back has a long line" {
  set_time_limit(4m)
  foot = Spot { x: 4300, y: 3450 }
  bends = [village_spot, Spot { x: 3800, y: 3350 }, foot].map(spot => spot.at())
  lift = Piece { name: "Falcon", path: [foot, village_spot], lift: Lift {} }
  run = Piece { name: "Fox", path: paths.through(bends) }
  var world = World(Plan { pieces: [lift, run] }, day_number: 2), long_ticks = 0
  while not world.is_over() {
    is_long = world.day.lines[0].wait(world.day.now) > 15 * minute
    before = world.day.logbook.links[1].descents.sum()
    world.advance_to(world.day.now)
    if is_long {
      expect world.day.logbook.links[1].descents.sum() == before
      long_ticks += 1
    }

    // Those who are put off wait in the village, and don't give up for the day.
    if world.day.now == 14 * hour { expect world.day.went_out == 0 }
  }

  expect long_ticks > 0 and world.day.logbook.links[1].descents.sum() > 1000
  expect Census.of(world.day.guests).rescued == 0
}
