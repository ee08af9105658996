// Cables, towers, stations and chairs. A lift is one long quad for each size of chair on it.
import gpu
import graphics as g
import shading { Quad, Rgba, Vec2, abs, clamp, fract, rgb, round, vec2 }
import ../map/plan { Plan }
import ../rules/clock { opening }
import ../world { World }
import ./light { Light }
import ./palette { amber, steel }
import ./shapes { Layers, box }

// The cable goes up on one side of the towers, this far from them, and down on the other.
pub const cable_offset: F32 = 12
const seat_width: F32 = 2.4

// This is later than any chair leaves.
const far_future: F32 = 1e9

// The part of a lift that has the chairs from `first_chair` to `last_chair`, which is all of it
// unless they've been changed. After `stops` the chairs hang still.
pub data Cableway {
  from: Vec2,
  to: Vec2,
  seats: F32,
  ride_ticks: F32,
  stops: F32,
  first_chair: F32 = 0,
  last_chair: F32 = far_future,
}

// Where a seat is on its chair, along the cable and across it. A gondola has two benches.
pub fn seat_offset(place: F32, seats: F32) -> Vec2 {
  bench = bench_seats(seats)
  row = shading.floor((place + 0.5) / bench)
  vec2((row - (seats / bench - 1) / 2) * 5, (place - row * bench - (bench - 1) / 2) * seat_width)
}

fn bench_seats(seats: F32) -> F32 {
  if seats > 8 { seats / 2 } else { seats }
}

// A lift runs until its last passenger is at the top, even if it has been closed or removed.
pub fn cableways(world: World) -> gpu.Buffer<Cableway> {
  var found = List<Cableway>()
  for id, route in world.resort.routes {
    :lift(seats) = route.link.way else continue
    stops = max(route.link.closes, world.day.lines[id].chair) + route.link.ride_ticks()
    if route.status is :gone and F64(stops) < world.time { continue }
    var rest = Cableway {
      from: route.piece.start().at(),
      to: route.piece.end().at(),
      seats: F32(seats),
      ride_ticks: F32(route.link.ride_ticks()),
      stops: F32(stops),
    }

    chair_at_top = world.time.to_int_clamped() - route.link.ride_ticks()
    for chairs in world.day.lines[id].retired_from(chair_at_top) {
      found.push(Cableway { ..rest, seats: F32(chairs.seats), last_chair: F32(chairs.end - 1) })
      rest.first_chair = F32(chairs.end)
    }

    found.push(rest)
  }

  gpu.Buffer.of(found)
}

pub fn draw(edit pass: g.RenderPass, lifts: gpu.Buffer<Cableway>, light: Light) {
  pass.draw_quads(
    lifts,
    :premultiplied,
    lift => Quad.stroke(lift.from, lift.to, 50),
    (pixel, lift) => {
      at = pixel.position_2d()
      shade = lift.color_at(at - light.shadow() * 9, light).a * light.sun.r * 0.6
      lit = lift.color_at(at, light)
      lit + (light.sky * 0.85).opaque() * (shade * (1 - lit.a))
    },
  )
}

fn Cableway.color_at(self, at: Vec2, light: Light) -> Rgba {
  (length, forward) = (max((@to - @from).length(), 1), (@to - @from).normalize_or_zero())
  (along, across) = ((at - @from).dot(forward), (at - @from).dot(forward.perpendicular()))
  past_ends = abs(along - length / 2) - length / 2
  time = min(max(light.time, F32(opening)), @stops)

  // The empty chairs on the way down are always the newest.
  departure = if across > 0 { round(time - along / length * @ride_ticks) } else { far_future }
  if departure < @first_chair or departure > @last_chair { return shading.transparent }

  var layers = Layers { pixel: light.pixel }
  tower = box(
    vec2(along - round(along / 180) * 180, across),
    Vec2.zero(),
    vec2(light.unit * 0.55, cable_offset + 3),
  )
  cables = abs(abs(across) - cable_offset) - max(light.unit * 0.6 - 0.5, 0.4)
  layers.paint(light.on(steel), max(min(tower, cables), past_ends))

  moved = fract(time) * shading.sign(across)
  from_chair = (fract(along / length * @ride_ticks - moved + 0.5) - 0.5) * length / @ride_ticks
  half_size = seat_offset(@seats - 1, @seats) + 2.4
  chair = max(box(vec2(from_chair, abs(across)), vec2(0, cable_offset), half_size), past_ends)
  layers.paint(light.on(steel), chair, opacity: 0.8)
  layers.paint(light.on(if @seats > 8 { amber } else { rgb(0.6, 0.62, 0.7) }), chair + 0.8)
  layers.color
}

// A station's rim is red while its chairs are moving, and gray once they've stopped.
pub fn draw_stations(edit pass: g.RenderPass, lifts: gpu.Buffer<Cableway>, light: Light) {
  for is_top in [false, true] {
    pass.draw_quads(
      lifts,
      :premultiplied,
      lift => lift.station(is_top),
      (pixel, lift) => {
        at = (pixel.uv - 0.5) * vec2(70, 46)
        outside = vec2(max(abs(at.x) - 12, 0), at.y).length() - 21
        is_moving = F32(opening) <= light.time < lift.stops
        var layers = Layers { pixel: light.pixel }
        layers.paint(light.on(if is_moving { rgb(0.42, 0.03, 0.03) } else { steel }), outside)
        layers.paint(
          light.on(shading.white) * (0.9 + clamp(at.y, -1, 1) * 0.1),
          outside + 2.5 + light.unit,
        )
        layers.color
      },
    )
  }
}

fn Cableway.station(self, is_top: Bool) -> Quad {
  (end, other) = if is_top { (@to, @from) } else { (@from, @to) }
  inward = (other - end).normalize_or_zero()
  Quad.stroke(end + inward * 8, end + inward * 32, 23)
}

// Places to keep clear behind each bottom station, where its line forms.
pub fn line_lots(plan: Plan) -> List<Vec2> {
  plan.pieces.filter(piece => piece.lift is not none).flat_map(piece => {
    backward = (piece.start().at() - piece.end().at()).normalize_or_zero()
    List.filled_by(
      25,
      k => piece.start().at()
        + backward.rotate(shading.direction(F32(k % 5 - 2) * 0.22)) * F32(50 + k / 5 * 45),
    )
  })
}
