import ./helpers/edits { Edit, Editor }
import ./helpers/plans { piece_named, with_lift, without }
import ./map/plan { Piece, Plan }
import ./map/sample { three_valleys }
import ./rules/clock { hour }

type Cutting = Edit where it is :build_to(_, _) | :remove(_) | :undo
data Turn { change: Cutting, ticks: u8 }
type Turns = List<Turn> where it.size <= 10

// A plain model, which walks each skier down the run that they set off on, and then looks for the
// piece of that name in which the point behind them isn't the last.
fn plain_count(world: World, piece: Piece) -> Int {
  world.day.guests.count(guest => {
    :skiing(id) = guest.activity else return false
    run = world.resort.routes[id].piece
    (skied, whole) = (world.day.now - 1 - guest.since, guest.until - guest.since)
    var behind = 0
    while (behind + 1) * whole <= skied * (run.path.size - 1) { behind += 1 }
    run.name == piece.name and piece.path[..piece.path.size - 1].has(run.path[behind])
  })
}

fn expect_plain_counts(world: World) {
  counts = skiers_by_run(world)
  for id, route in world.resort.routes {
    if route.is_standing() { expect counts[id] == plain_count(world, route.piece) }
  }
}

test "however runs are split, joined and removed, each counts those who are on it" (turns: Turns) {
  set_time_limit(2m)
  var world = World(three_valleys(), guests: 1000), editor = Editor(three_valleys())
  world.advance_to(10 * hour)
  for turn in turns {
    // With only two runs to pick from, the edits often fall on the same one.
    editor.apply_among(turn.change, piece => piece.name is "Home Run" | "Timber")
    world.rebuild(editor.plan)
    expect_plain_counts(world)
    world.advance(F64(turn.ticks % 60))
    expect_plain_counts(world)
  }
}

fn counts_named(world: World, name: Str) -> List<Int> {
  var found = List<Int>()
  for id, count in skiers_by_run(world) {
    route = world.resort.routes[id]
    if route.piece.name == name and route.is_standing() { found.push(count) }
  }

  found
}

test "a split run's skiers stay on its halves, and count on another only if that's all that's left" {
  var world = World(three_valleys(), guests: 3000)
  world.advance_to(10 * hour)
  [whole] = counts_named(world, "Home Run") else panic("it's one piece")
  path = piece_named(world.plan, "Home Run").path

  // This one lies along all of Home Run but its first stretch, and comes first in the plan.
  twin = Piece { name: "Twin", path: path[1..] }
  world.rebuild(with_lift(Plan { pieces: [twin] + world.plan.pieces }, path[1]))
  [upper, lower] = counts_named(world, "Home Run") else panic("it should be split")
  expect upper + lower == whole and lower > 0
  expect counts_named(world, "Twin") == [0]

  world.rebuild(without(world.plan, "Home Run"))
  expect counts_named(world, "Twin") == [lower]
}
