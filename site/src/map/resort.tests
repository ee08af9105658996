// These change the plan during a day, to see that the resort and its signs follow.
import ../helpers/edits { Editor, ForwardEdit }
import ../helpers/plans { with_chairs, without }
import ../rules/census { Census }
import ../rules/clock { hour }
import ../rules/grades { Ability }
import ../world { World }
import ./plan { Model }
import ./sample { three_valleys }

test "a piece that's put back has its old number" {
  var world = World(three_valleys(), guests: 10)
  before = world.resort.links()
  world.rebuild(without(world.plan, "Eagle"))
  world.rebuild(three_valleys())
  expect world.day.timetable.links == before
}

// Each ability's last safe departure from each junction, by its place and not its number.
fn signs(world: World) -> Map<Spot, List<Int>> {
  Map.of(
    world.resort.junctions_in_use(),
    id => (
      world.resort.junctions[id],
      Ability.all.map(ability => Int(world.day.timetable.last_departure(ability, id))),
    ),
  )
}

test "new chairs on every lift move no sign, and strand nobody" {
  var world = World(three_valleys(), guests: 1000)
  before = signs(world)
  for k, model in Model.all {
    world.advance_to((12 + k) * hour)
    for piece in three_valleys().pieces {
      if piece.lift is not none { world.rebuild(with_chairs(world.plan, piece.name, model)) }
    }

    expect signs(world) == before
  }

  world.advance_to(18 * hour)
  expect Census.of(world.day.guests) == Census { home: 1000 }
}

type Edits = List<ForwardEdit> where it.size <= 6

test "after any edits, the signs are those of a resort that was built that way" (edits: Edits) {
  set_time_limit(2m)
  var world = World(three_valleys(), guests: 40), editor = Editor(three_valleys()), splits = 0
  for k, change in edits {
    world.advance_to((10 + k) * hour)
    editor.apply(change)
    world.rebuild(editor.plan)
    if change is :build_to(_, _) { splits += 1 } else if change is :restore { splits = 0 }

    // Each link's time is rounded up, so a run that was split today can be a tick quicker whole.
    (shown, fresh) = (signs(world), signs(World(world.plan, guests: 0)))
    expect Set.of(shown.keys()) == Set.of(fresh.keys())
    for spot, times in fresh {
      for level, time in times { expect 0 <= shown[spot][level] - time <= splits }
    }
  }

  world.advance_to(19 * hour)
  expect world.is_over()
}
