import ../map/paths
import ../map/sample { three_valleys }
import ../rules/clock { hour }
import ../world { World }

test "each guest is drawn by the run, the lift or the junction where the rules have them" {
  var world = World(three_valleys(), guests: 2000)
  world.advance_to(12 * hour)
  atlas = Atlas(world.resort)
  for id, guest in world.day.guests {
    figure = atlas.figure(world.resort, id, guest)
    (now, end) =
      (figure.at(atlas.points, F32(world.time)), figure.at(atlas.points, F32(guest.until)))
    goal = world.resort.junctions[guest.junction]
    match guest.activity {
      :skiing(link) | :riding(link, _) => {
        expect paths.distance_to(world.resort.routes[link].piece.path, now)
          < (if guest.ability == :expert { 95 } else { 56 })
        expect goal.distance_to(end) < 25
      }
      :in_line(link, _) => expect world.resort.routes[link].piece.start().distance_to(end) < 1
      else => expect goal.distance_to(now) < 250
    }
  }
}
