import ../helpers/plans { with_chairs }
import ../map/paths
import ../map/plan { Model }
import ../map/sample { three_valleys }
import ../rules/clock { hour, minute }

test "each guest is drawn by the run, the lift or the junction where the rules have them" {
  var world = World(three_valleys(), guests: 2000)
  world.advance_to(12 * hour)
  atlas = Atlas(world.resort)
  for id, guest in world.day.guests {
    figure = atlas.figure(world, id, guest)
    (now, end) =
      (figure.at(atlas.points, F32(world.time)), figure.at(atlas.points, F32(guest.until)))
    goal = world.resort.junctions[guest.junction]
    match guest.activity {
      :skiing(link) | :riding(link, _) => {
        expect paths.distance_to(world.resort.routes[link].piece.path, now)
          < (if guest.ability == :expert { 95 } else { 56 })
        expect goal.distance_to(end) < 25
      }
      :in_line(link, _) => expect world.resort.routes[link].piece.start().distance_to(end) < 1
      else => expect goal.distance_to(now) < 250
    }
  }
}

fn places(world: World, time: F64) -> List<Vec2> {
  (atlas, guests) = (Atlas(world.resort), world.day.guests)
  List.filled_by(guests.size, id => atlas.figure(world, id, guests[id]).at(atlas.points, F32(time)))
}

// How far back each guest in Midway's line is drawn, in seats, with their own scatter taken out.
// They're in the order of their chairs.
fn seats_back(world: World) -> List<F32> {
  (atlas, station) = (Atlas(world.resort), world.resort.routes[0].piece.start())
  var found = List<(Int, F32)>()
  for id, guest in world.day.guests {
    if guest.activity is not :in_line(0, _) { continue }
    figure = atlas.figure(world, id, guest)
    distance = station.distance_to(figure.at(atlas.points, F32(world.time)))
    found.push((guest.until, (distance / (8.5 + figure.quirk(1))).powi(2)))
  }

  found.sorted_by(it => it.0).map(it => it.1)
}

test "new chairs move nobody, and those who join afterward stand just behind the old line" {
  set_time_limit(2m)
  var world = World(with_chairs(three_valleys(), "Midway", :eight))
  world.advance_to(9 * hour + 30 * minute)
  for model in [Model.double, :gondola, :quad] {
    before = places(world, world.time)
    world.rebuild(with_chairs(world.plan, "Midway", model))
    expect places(world, world.time) == before

    for _ in 0..2 * minute {
      // Nobody in line jumps as one tick gives way to the next.
      foreseen = places(world, world.time + 1.0)
      world.advance(1.0)
      for id, place in places(world, world.time) {
        guest = world.day.guests[id]
        if guest.activity is :in_line(_, _) and F64(guest.since) < world.time {
          expect place == foreseen[id]
        }
      }

      // From one chair's guests to the next there's at most a gondola's twelve seats.
      line = seats_back(world)
      expect line.size > 50
      for k in 1..line.size { expect -0.1 < line[k] - line[k - 1] < 12.1 }
    }
  }
}
