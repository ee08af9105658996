// These split runs and join them again during a day. What's left of the old run stays open.
import ./helpers/edits { Edit, Editor }
import ./helpers/plans { route_named, with_lift, with_lift_onto }
import ./map/paths { Spot }
import ./map/plan { Plan }
import ./map/sample { three_valleys }
import ./rules/census { Census }
import ./rules/clock { hour, minute }
import ./rules/grades { Ability }
import ./world { World }

test "undoing a lift that split a run leaves those on the run to ski on down it" {
  var world = World(three_valleys(), guests: 2000)
  world.advance_to(11 * hour)
  world.rebuild(with_lift_onto(world.plan, "Long Way Down", 15))
  world.advance_to(11 * hour + 10 * minute)
  world.rebuild(three_valleys())
  world.advance_to(18 * hour)
  expect Census.of(world.day.guests) == Census { home: 2000 }
}

test "a new lift that splits a run strands nobody, even at the run's last safe departure" {
  set_time_limit(2m)
  var world = World(three_valleys())
  world.advance_to(15 * hour + 50 * minute)
  world.rebuild(with_lift_onto(world.plan, "Flame", 13))
  world.advance_to(18 * hour)
  expect Census.of(world.day.guests) == Census { home: 30_000 }
}

test "guests take the halves of a split run, and it closes once either half is removed" {
  var world = World(three_valleys(), guests: 2000)
  whole = route_named(world, "Long Way Down")
  world.rebuild(with_lift_onto(world.plan, "Long Way Down", 15))
  for time in 10 * hour..14 * hour by 5 * minute {
    world.advance_to(time)
    expect not world.day.guests.any(guest => guest.activity == :skiing(whole))
  }

  halves = world.plan.pieces.filter(piece => piece.name == "Long Way Down")
  split = copy world.plan
  for half in halves {
    world.rebuild(split)
    expect world.day.timetable.links[whole].closes == clock.sweep
    world.rebuild(Plan { pieces: split.pieces.filter(piece => piece != half) })
    expect world.day.timetable.links[whole].closes == clock.no_time
  }
}

test "a run closes when just its first or its last stretch is removed" {
  for (cut, is_top) in [(Spot { x: 3128, y: 2020 }, true), (Spot { x: 3621, y: 3012 }, false)] {
    var world = World(three_valleys(), guests: 200)
    world.advance_to(10 * hour)
    whole = route_named(world, "Long Way Down")
    path = copy world.resort.routes[whole].piece.path
    stretch = if is_top { path[..2] } else { path[path.size - 2..] }
    expect stretch.has(cut)

    plan = with_lift(world.plan, cut)
    world.rebuild(plan)
    expect world.day.timetable.links[whole].closes == clock.sweep
    world.rebuild(Plan { pieces: plan.pieces.filter(piece => piece.path[..] != stretch) })
    expect world.plan.pieces.size == plan.pieces.size - 1
    expect world.day.timetable.links[whole].closes == clock.no_time
  }
}

type Joining = Edit where it is :build_to(_, _) | :undo
type Joinings = List<Joining> where it.size <= 8

test "lifts that are built onto runs and undone take no way home from anywhere" (steps: Joinings) {
  set_time_limit(2m)
  var world = World(three_valleys(), guests: 200), editor = Editor(three_valleys())
  for k, step in steps {
    world.advance_to(15 * hour + k * 3 * minute)
    before = copy world.day.timetable
    editor.apply_among(step, piece => piece.lift is none)
    world.rebuild(editor.plan)
    for junction in 0..world.resort.junctions.size {
      expect Ability.all.all(ability => {
        world.day.timetable.last_departure(ability, junction)
          >= before.last_departure(ability, junction)
      })
    }
  }

  world.advance_to(18 * hour)
  expect Census.of(world.day.guests) == Census { home: 200 }
}
