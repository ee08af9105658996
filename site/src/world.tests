import ./map/sample { three_valleys }
import ./map/sketch
import ./rules/census { Census }
import ./rules/clock { minute }

fn route_named(world: World, name: Str) -> Size {
  world.resort.routes.find_where(route => route.piece.name == name) else panic("no such route")
}

fn without(name: Str) -> Plan {
  Plan { pieces: three_valleys().pieces.filter(piece => piece.name != name) }
}

test "every piece of the sample could have been drawn by hand" {
  for piece in three_valleys().pieces { expect sketch.flaw_in(piece) is none }
}

test "thirty thousand guests use every lift and run, keep the lines short, and all get home" {
  set_time_limit(2m)
  var world = World(three_valleys()), used = Set<Size>()
  for time in opening..18 * hour by 20 * minute {
    world.advance_to(time)
    for guest in world.day.guests {
      if guest.activity is :skiing(id) | :riding(id, _) { used.add(id) }
    }

    // The east valley's only way out is meant to be swamped when everyone leaves.
    for id, line in world.day.lines {
      is_rush = id == route_named(world, "Last Chair") and time > 15 * hour
      expect line.wait(time) < (if is_rush { hour } else { 15 * minute })
    }
  }

  expect used.size == world.plan.pieces.size
  expect Census.of(world.day.guests) == Census { home: 30_000 }
}

test "guests shun a lift whose line is slow" {
  var plan = three_valleys()
  for edit piece in plan.pieces {
    if piece.name == "Midway" and edit piece.lift is some(lift) { lift.model = :double }
  }

  var world = World(plan)
  world.advance_to(9 * hour + 30 * minute)
  (slow, fast) = (route_named(world, "Midway"), route_named(world, "Sunset"))
  expect world.day.lines[slow].chair < world.day.lines[fast].chair + 10 * minute
}

test "removing the way out of a valley strands those in it, and the patrol brings them back" {
  var world = World(three_valleys(), guests: 1000)
  world.advance_to(11 * hour)
  world.rebuild(without("Last Chair"))
  expect world.day.timetable.links == world.resort.links()

  world.advance_to(13 * hour)
  rescued = Census.of(world.day.guests).rescued
  expect rescued > 100

  // Nobody else goes there.
  world.advance_to(18 * hour)
  expect Census.of(world.day.guests) == Census { home: 1000 - rescued, rescued }
}

test "a piece that's put back has its old number" {
  var world = World(three_valleys(), guests: 10)
  before = world.resort.links()
  world.rebuild(without("Eagle"))
  world.rebuild(three_valleys())
  expect world.day.timetable.links == before
}

test "on a bare mountain the guests wait in the village, and come again the next day" {
  var world = World(Plan {}, guests: 100)
  world.advance_to(12 * hour)
  expect Census.of(world.day.guests) == Census { resting: 100 }
  world.advance_to(16 * hour)
  expect world.is_over()

  world.advance_to(31 * hour)
  expect world.day_number == 2
  expect Census.of(world.day.guests) == Census { expected: 100 }
}

test "each descent is noted once for its track, and the next day starts with none" {
  var world = World(three_valleys(), guests: 50)
  world.advance_to(11 * hour)
  for id, guest in world.day.guests {
    noted = world.descents.count(descent => descent == Descent { id, guest })
    expect noted == (if guest.activity is :skiing(_) { 1 } else { 0 })
  }

  world.advance_to(31 * hour)
  expect world.descents.is_empty()
}
