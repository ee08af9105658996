import ./helpers/plans { piece_named, with_lift, without }
import ./map/plan { Piece, Plan }
import ./map/sample { three_valleys }
import ./rules/clock { hour }

// Each number picks one of these runs' pieces, or a point on it.
const edited_runs: List<Text> = ["Home Run", "Timber"]

type Edit = split(piece: u8, point: u8) | remove(piece: u8) | undo | wait(ticks: u8)
type Edits = List<Edit> where it.size <= 10

fn picked(plan: Plan, number: u8) -> Piece? {
  pieces = plan.pieces.filter(piece => edited_runs.has(piece.name))
  if pieces.is_empty() { none } else { pieces[Int(number) % pieces.size] }
}

// A plain model, which walks each skier down the run that they set off on, and then looks for the
// piece of that name in which the point behind them isn't the last.
fn plain_count(world: World, piece: Piece) -> Int {
  world.day.guests.count(guest => {
    :skiing(id) = guest.activity else return false
    run = world.resort.routes[id].piece
    (skied, whole) = (world.day.now - 1 - guest.since, guest.until - guest.since)
    var behind = 0
    while (behind + 1) * whole <= skied * (run.path.size - 1) { behind += 1 }
    run.name == piece.name and piece.path[..piece.path.size - 1].has(run.path[behind])
  })
}

test "however runs are split, joined and removed, each counts those who are on it" (edits: Edits) {
  set_time_limit(2m)
  var world = World(three_valleys(), guests: 1000), earlier = List<Plan>()
  world.advance_to(10 * hour)
  for change in edits {
    var plan = copy world.plan
    match change {
      :split(number, point) => {
        path = copy (picked(plan, number) else continue).path
        top = path[Int(point) % (path.size - 1)]
        plan = with_lift(plan, top)
      }
      :remove(number) => {
        gone = picked(plan, number) else continue
        plan.pieces.retain(piece => piece != gone)
      }
      :undo => plan = earlier.pop() else continue
      :wait(ticks) => world.advance(F64(ticks % 60))
    }

    if change is :split(_, _) | :remove(_) { earlier.push(world.plan) }
    world.rebuild(plan)
    counts = skiers_by_run(world)
    for id, route in world.resort.routes {
      if not route.is_removed { expect counts[id] == plain_count(world, route.piece) }
    }
  }
}

fn counts_named(world: World, name: Str) -> List<Int> {
  var found = List<Int>()
  for id, count in skiers_by_run(world) {
    route = world.resort.routes[id]
    if route.piece.name == name and not route.is_removed { found.push(count) }
  }

  found
}

test "a split run's skiers stay on its halves, and count on another only if that's all that's left" {
  var world = World(three_valleys(), guests: 3000)
  world.advance_to(10 * hour)
  [whole] = counts_named(world, "Home Run") else panic("it's one piece")
  path = piece_named(world.plan, "Home Run").path

  // This one lies along all of Home Run but its first stretch, and comes first in the plan.
  twin = Piece { name: "Twin", path: path[1..] }
  world.rebuild(with_lift(Plan { pieces: [twin] + world.plan.pieces }, path[1]))
  [upper, lower] = counts_named(world, "Home Run") else panic("it should be split")
  expect upper + lower == whole and lower > 0
  expect counts_named(world, "Twin") == [0]

  world.rebuild(without(world.plan, "Home Run"))
  expect counts_named(world, "Twin") == [lower]
}
