// Finds what's under the pointer: something to pick, or a place for a new piece to join. Both look
// for a junction first, and then for a line. They differ in that picking also takes signs and
// lifts, and that joining, which splits a run, has limits of its own. Everything is in meters.
import shading { Vec2, vec2 }
import ./labels { sign_rise }
import ./paths { Path, Spot }
import ./plan { Piece, Plan, half_width, ragged_edge, village_spot }
import ./resort { Resort }

// The pointer reaches a junction from this many pixels away, whatever the zoom.
const reach_pixels = 18.0

// The other reaches are shares of that one. A sign is bigger than its junction, while a line is
// long and so easier to hit. Joining one by mistake would change the plan, so that takes more care.
const sign_share: F32 = 1.2
const picking_share: F32 = 0.7
const joining_share: F32 = 0.6

// Zoomed in, a run's snow is wider than those. A click counts out to about where the snow usually
// ends. A piece's end counts out to the widest that it's drawn, since one that was left on the snow
// would look joined, and yet be a trap.
const least_picking_reach: F32 = 45
const least_joining_reach = half_width + ragged_edge

// Two distances to the same point can differ by less than this, from rounding alone.
const rounding_error: F32 = 0.01

// `zoom` is the pixels to a meter.
pub fn reach_at(zoom: F64) -> F32 { F32(reach_pixels / zoom) }

// The junction that's at this place, or else the one whose sign is.
pub fn junction_to_pick(resort: Resort, at: Vec2, reach: F32) -> Spot? {
  junctions = resort.junctions_in_use().map(id => resort.junctions[id])
  if nearest_junction(junctions, at, reach) is some(spot) { return spot }

  // The middle of a sign is about one reach above its foot.
  nearest_junction(junctions, at + vec2(0, sign_rise + reach), reach * sign_share)
}

pub fn path_to_pick(resort: Resort, at: Vec2, reach: F32) -> Path? {
  id = try nearest_line(resort.routes, max(least_picking_reach, reach * picking_share), route => {
    if route.is_standing() { paths.distance_to(route.piece.path, at) } else { none }
  })

  resort.routes[id].piece.path
}

// The place where a piece that ends near `at` would join the plan: a junction, or failing that a
// point on the nearest run.
pub fn joint_near(plan: Plan, at: Vec2, reach: F32) -> Spot? {
  var junctions: List<Spot> = [village_spot]
  for piece in plan.pieces { junctions.extend([piece.start(), piece.end()]) }
  if nearest_junction(junctions, at, reach) is some(spot) { return spot }

  id = try nearest_line(plan.pieces, max(least_joining_reach, reach * joining_share), piece => {
    if piece.lift is none { paths.distance_to(piece.path, at) } else { none }
  })

  joint_on(plan.pieces[id], at)
}

// The nearest point at which the run can be split. That's one of its ends only if `at` is beyond
// it, or the run is a single stretch.
fn joint_on(run: Piece, at: Vec2) -> Spot? {
  last = run.path.size - 1
  to_an_end = min(run.start().distance_to(at), run.end().distance_to(at))
  is_beside = last > 1 and paths.distance_to(run.path, at) + rounding_error < to_an_end
  points = if is_beside { run.path[1..last] } else { run.path[..] }
  points.min_by(spot => spot.distance_to(at))
}

fn nearest_junction(junctions: [Spot], at: Vec2, reach: F32) -> Spot? {
  nearest = try junctions.min_by(spot => spot.distance_to(at))
  if nearest.distance_to(at) <= reach { nearest } else { none }
}

// `distance_to` is none for a line that doesn't count. Of two that are as near, the later wins.
fn nearest_line<T>(lines: [T], reach: F32, distance_to: fn(T) -> F32?) -> Size? {
  var nearest: Size? = none, least = reach
  for id, line in lines {
    if distance_to(line) is some(distance) and distance <= least {
      (nearest, least) = (id, distance)
    }
  }

  nearest
}
