// Counts the skiers on each run of the plan. The route that a skier set off down may no longer be
// standing, so this goes by the stretch that they've reached.
import ./map/paths { Spot }
import ./map/resort { Route }
import ./rules/guests { Guest }
import ./world { World }

type Stretch = (Spot, Spot)

// The counts are by the routes' numbers.
pub fn skiers_by_run(world: World) -> List<Int> {
  claim result.size == world.resort.routes.size

  // A run counts only those who are on it, and whoever is on any run of the plan is counted once.
  claim every id, count in result {
    0 <= count <= world.day.guests.count(guest => is_on(world.resort.routes[id], guest, world))
  }

  claim result.sum() == world.day.guests.count(guest => is_on_plan(guest, world))

  (guests, routes) = (world.day.guests, world.resort.routes)

  // It's only for a few minutes after a change that anyone has to be looked for.
  is_anyone_astray = guests.any(guest => is_astray(guest, world))
  runs_along = if is_anyone_astray { runs_by_stretch(routes) } else { Map<Stretch, List<Size>>() }

  var counts = List.filled(routes.size, 0)
  for at, guest in guests {
    invariant every id, count in counts {
      0 <= count <= guests[..at].count(it => is_on(routes[id], it, world))
    }

    invariant counts.sum() == guests[..at].count(it => is_on_plan(it, world))

    if run_under(guest, world, runs_along) is some(id) { counts[id] += 1 }
  }

  counts
}

fn is_astray(guest: Guest, world: World) -> Bool {
  guest.activity is :skiing(id) and world.resort.routes.get(id)?.is_standing() == false
}

// Where two runs share a stretch, the skier is on the one that has their own run's name.
fn run_under(guest: Guest, world: World, runs_along: Map<Stretch, List<Size>>) -> Size? {
  proved require guest.belongs_on(world.day.timetable.links)
  proved require if is_astray(guest, world) { lists_every_stretch(runs_along, world.resort.routes) }
  claim (result is not none) == is_on_plan(guest, world)
  claim if result is some(run) {
    run < world.resort.routes.size and is_on(world.resort.routes[run], guest, world)
  }

  :skiing(id) = guest.activity else return none
  (routes, stretch) = (world.resort.routes, try stretch_under(guest, world))
  if routes[id].is_standing() { return id }
  runs = try runs_along.get(stretch)
  runs.first_where(run => routes[run].piece.name == routes[id].piece.name) else runs[0]
}

fn runs_by_stretch(routes: [Route]) -> Map<Stretch, List<Size>> {
  claim lists_every_stretch(result, routes)

  var found = Map<Stretch, List<Size>>()
  for id, route in routes {
    invariant lists_every_stretch(found, routes[..id])

    if not route.is_standing_run() { continue }
    path = route.piece.path
    spec before = found
    for k in 0..path.size - 1 {
      invariant every stretch, runs in found {
        not runs.is_empty() and every run in runs { run <= id and has(routes[run], stretch) }
      }

      invariant every stretch, _ in before { found.has(stretch) }
      invariant every done in 0..k { found.has((path[done], path[done + 1])) }

      found.get_or_insert((path[k], path[k + 1]), []).push(id)
    }
  }

  found
}

spec fn lists_every_stretch(runs_along: Map<Stretch, List<Size>>, routes: [Route]) -> Bool {
  (every stretch, runs in runs_along {
    not runs.is_empty() and every id in runs { id < routes.size and has(routes[id], stretch) }
  })
    and every route in routes {
      every stretch: Stretch { runs_along.has(stretch) or not has(route, stretch) }
    }
}

spec fn has(route: Route, stretch: Stretch) -> Bool {
  route.is_standing() and route.piece.goes_along(stretch.0, stretch.1)
}

spec fn is_on(route: Route, guest: Guest, world: World) -> Bool {
  stretch_under(guest, world) is some(stretch) and has(route, stretch)
}

spec fn is_on_plan(guest: Guest, world: World) -> Bool {
  any route in world.resort.routes { is_on(route, guest, world) }
}

// The two ends of the stretch that a skier had reached on the last tick, going at an even pace.
fn stretch_under(guest: Guest, world: World) -> Stretch? {
  :skiing(id) = guest.activity else return none
  path = world.resort.routes[id].piece.path
  passed = (world.day.now - 1 - guest.since) * (path.size - 1) / (guest.until - guest.since)
  (path[passed], path[passed + 1])
}
