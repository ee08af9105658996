// These change the sample during a day, to see who's stranded, freed and rescued. rules/day.tests
// has the same rules on tiny resorts, to the tick.
import ./helpers/plans { route_named, with_chairs, with_closing, with_lift, without }
import ./map/paths { Spot }
import ./map/sample { three_valleys }
import ./rules/census { Census }
import ./rules/clock { hour, minute }
import ./summary { Summary }
import ./world { World }

test "removing the way out of a valley strands those in it, and the patrol brings them back" {
  var world = World(three_valleys(), guests: 1000)
  world.advance_to(11 * hour)
  world.rebuild(without(world.plan, "Last Chair"))
  expect world.day.timetable.links == world.resort.links()

  world.advance_to(13 * hour)
  rescued = Census.of(world.day.guests).rescued
  expect rescued > 100

  // Nobody else goes there.
  world.advance_to(18 * hour)
  expect Census.of(world.day.guests) == Census { home: 1000 - rescued, rescued }
}

// The sample's first day up to `to`, with Last Chair removed at `from`.
fn without_last_chair(from: Int, to: Int) -> World {
  var world = World(three_valleys())
  world.advance_to(from)
  world.rebuild(without(world.plan, "Last Chair"))
  world.advance_to(to)
  world
}

test "nobody is rescued if Last Chair is put back before the patrol comes" {
  set_time_limit(4m)
  for minutes in [1, 10, 39] {
    var world = without_last_chair(12 * hour, 12 * hour + minutes * minute)
    expect Census.of(world.day.guests).stranded > 700

    world.rebuild(three_valleys())
    world.advance(1.0)
    expect Census.of(world.day.guests).stranded == 0
    world.advance_to(20 * hour)
    expect Census.of(world.day.guests).home == 30_000
  }
}

test "those who were fetched before Last Chair is put back stay rescued, and the rest ski on" {
  set_time_limit(3m)
  var world = without_last_chair(12 * hour, 12 * hour + 45 * minute)
  count = Census.of(world.day.guests)
  expect (count.rescued, count.stranded) == (3815, 2043)

  var left_alone = copy world
  left_alone.advance_to(20 * hour)
  expect Census.of(left_alone.day.guests).rescued == 5858

  world.rebuild(three_valleys())
  world.advance_to(20 * hour)
  expect world.is_over() and Census.of(world.day.guests).rescued == 3815
}

test "a new lift out of the valley frees all but the beginners, whom it would trap" {
  set_time_limit(2m)
  var world = without_last_chair(12 * hour, 12 * hour + 10 * minute)
  waiting = Census.of(world.day.guests).stranded
  beginners = Census.of(world.day.guests, ability: :beginner).stranded
  expect waiting - beginners == 4033
  world.rebuild(with_lift(world.plan, Spot { x: 4480, y: 1000 }, from: Spot { x: 5800, y: 2150 }))
  world.advance(1.0)
  expect world.day.guests.all(guest => guest.activity != :stranded or guest.ability == :beginner)

  world.advance_to(22 * hour)
  expect world.is_over() and Summary.of(world).verdict == "1,286 had to be rescued"
  expect Census.of(world.day.guests, ability: :beginner).rescued == 1286
}

test "putting Last Chair back after it has closed frees nobody" {
  set_time_limit(2m)
  var world = without_last_chair(15 * hour + 50 * minute, 16 * hour + 5 * minute)
  world.rebuild(three_valleys())
  world.advance_to(20 * hour)
  expect world.is_over() and Census.of(world.day.guests).rescued == 579
}

test "nobody is rescued if Last Chair is set at noon to close at 12:30" {
  set_time_limit(2m)
  var world = World(three_valleys())
  world.advance_to(12 * hour)
  world.rebuild(with_closing(world.plan, "Last Chair", 12 * hour + 30 * minute))
  world.play_to_evening()
  expect Census.of(world.day.guests).rescued == 0
}

test "if it's to close at 12:15, all who are resting under a sign that's still to come get home" {
  set_time_limit(2m)
  var world = World(three_valleys()), resting = List<Int>()
  world.advance_to(12 * hour)
  world.rebuild(with_closing(world.plan, "Last Chair", 12 * hour + 15 * minute))
  for id, guest in world.day.guests {
    sign = world.day.timetable.last_departure(guest.ability, guest.junction)
    if guest.activity == :resting and sign > 12 * hour { resting.push(id) }
  }

  expect resting.size > 626
  world.play_to_evening()
  expect resting.count(id => world.day.guests[id].activity != :home) == 0
}

// At noon, Last Chair is set to close at 12:30, and that's undone so many ticks later.
fn closed_early_for(ticks: Int) -> World {
  var world = World(three_valleys())
  world.advance_to(12 * hour)
  world.rebuild(with_closing(world.plan, "Last Chair", 12 * hour + 30 * minute))
  world.advance_to(12 * hour + ticks)
  world.rebuild(three_valleys())
  world
}

test "an earlier closing that's undone before the next tick changes nothing" {
  set_time_limit(2m)
  var undone = closed_early_for(0), untouched = World(three_valleys())
  undone.play_to_evening()
  untouched.play_to_evening()
  expect undone.day.guests == untouched.day.guests and Summary.of(undone) == Summary.of(untouched)
  expect Summary.of(undone).remarks == ["The longest line was 30 min, for Last Chair at 15:47."]
}

test "rests stay cut short if the earlier closing is undone a tick later" {
  set_time_limit(2m)
  var undone = closed_early_for(1), untouched = World(three_valleys()), cut_short = 0
  untouched.advance_to(12 * hour)
  for id, before in untouched.day.guests {
    is_still_resting = before.activity == :resting and undone.day.guests[id].since == before.since
    if is_still_resting and undone.day.guests[id].until < before.until { cut_short += 1 }
  }

  expect cut_short == 180
  undone.play_to_evening()
  expect Summary.of(undone).verdict == "Everyone got home in time"
  expect Summary.of(undone).remarks.map(remark => remark.ends_with(" at 15:45.")) == [true]
}

test "when a lift's only run down is removed, its line in the village doesn't ride into the trap" {
  set_time_limit(2m)
  var world = World(three_valleys()), waiting = List<Int>()
  world.advance_to(10 * hour)
  snowdrop = route_named(world, "Snowdrop")
  for id, guest in world.day.guests {
    if guest.activity is :in_line(lift, _) and lift == snowdrop { waiting.push(id) }
  }

  expect waiting.size > 300

  world.rebuild(without(world.plan, "First Turns"))
  world.advance_to(18 * hour)
  expect waiting.count(id => world.day.guests[id].activity != :home) == 0
}

test "guests whom a line made late take another run home when theirs is removed" {
  set_time_limit(2m)
  var world = World(with_chairs(three_valleys(), "Last Chair", :double))
  world.advance_to(16 * hour + 10 * minute)
  late = Census.of(world.day.guests).late
  expect late > 1000

  // Gentian leaves from the same junction, suits everyone, and takes a few minutes longer.
  world.rebuild(without(three_valleys(), "Link"))
  world.advance_to(20 * hour)
  expect world.day.guests.count(guest => guest.was_late and guest.activity == :home) == late
}
