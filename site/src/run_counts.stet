// Counts the skiers on each run of the plan. The rules keep a skier on the link that they set off
// down, which may since have been split or joined, so this goes by the stretch that they've
// reached.
import ./map/paths { Spot }
import ./map/resort { Route }
import ./rules/guests { Guest }
import ./world { World }

// The counts are by the routes' numbers.
pub fn skiers_by_run(world: World) -> List<Int> {
  spec routes = world.resort.routes
  claim result.size == routes.size

  // A run counts only those who are on it, and whoever is on any run of the plan is counted once.
  claim every id, count in result {
    0 <= count <= world.day.guests.count(guest => is_on(routes[id], guest, world))
  }

  claim result.sum() == world.day.guests.count(guest => is_on_plan(guest, world))

  var counts = List.filled(world.resort.routes.size, 0)
  for guest in world.day.guests {
    if guest.activity is :skiing(id) { counts[id] += 1 }
  }

  counts
}

spec fn is_on(route: Route, guest: Guest, world: World) -> Bool {
  stretch_under(guest, world) is some((from, to))
    and not route.is_removed
    and route.piece.has_stretch(from, to)
}

spec fn is_on_plan(guest: Guest, world: World) -> Bool {
  any route in world.resort.routes { is_on(route, guest, world) }
}

// The two ends of the stretch that a skier had reached on the last tick, going at an even pace.
fn stretch_under(guest: Guest, world: World) -> (Spot, Spot)? {
  :skiing(id) = guest.activity else return none
  path = world.resort.routes[id].piece.path
  passed = (world.day.now - 1 - guest.since) * (path.size - 1) / (guest.until - guest.since)
  (path[passed], path[passed + 1])
}
