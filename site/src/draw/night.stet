// What happens once the guests have gone: snowcats work their way along the runs, and snow falls.
import gpu
import graphics as g
import math { pi }
import shading { Quad, Rgba, Vec2, abs, cos, floor, fract, random, saturate, sin, smoothstep, vec2 }
import ../map/paths { Path }
import ../map/plan { Plan }
import ../rules/clock
import ./light { Light }
import ./palette { amber, lamp, red, steel }
import ./relief { scatter }
import ./shapes { Layers, box, disc }

// These are hours, counted on past midnight.
const shift_start: F32 = 18
const shift_length: F32 = 12.5

data Snowcat { at: Vec2, heading: Vec2 }

pub fn draw(edit pass: g.RenderPass, plan: Plan, light: Light) {
  worked = (light.time / F32(clock.hour) - shift_start) / shift_length
  if not 0 < worked < 1 { return }

  runs = plan.pieces.filter(piece => piece.lift is none)
  cats = List.filled_by(
    runs.size,
    k => snowcat(runs[k].path, random(k) * 2 + worked * 70 / F32(runs[k].path.size + 20)),
  )
  pass.draw_quads(
    gpu.Buffer.of(cats),
    :premultiplied,
    cat => Quad.square(cat.at + cat.heading * (light.unit * 16), light.unit * 30),
    (pixel, cat) => {
      cat.color_at(pixel.position_2d(), light) * smoothstep(0.5, 0.46, abs(worked - 0.5))
    },
  )

  snowfall = smoothstep(0.35, 0.2, abs(worked - 0.62))
  if snowfall > 0 {
    pass.fill_with_alpha(
      :alpha,
      pixel => shading.rgb(0.7, 0.8, 1).with_alpha(flakes(pixel.uv, light) * snowfall),
    )
  }
}

// A snowcat goes down its run on the first of its `passes`, up on the second, and so on.
fn snowcat(path: Path, passes: F32) -> Snowcat {
  along = (0.5 - cos(passes * pi) / 2) * F32(path.size - 1)
  k = along.to_int_clamped(0, path.size - 2)
  (behind, ahead) = (path[k].at(), path[k + 1].at())
  Snowcat {
    at: behind.mix(ahead, along - F32(k)),
    heading: (ahead - behind).normalize_or_zero() * (if sin(passes * pi) < 0 { -1 } else { 1 }),
  }
}

fn Snowcat.color_at(self, place: Vec2, light: Light) -> Rgba {
  at = vec2((place - @at).dot(@heading), (place - @at).cross(@heading)) / light.unit
  var layers = Layers { pixel: light.pixel / light.unit }
  layers.paint(steel * 0.3, box(at, Vec2.zero(), vec2(4, 3)))
  layers.paint(red * 0.6, box(at, vec2(0.5, 0), vec2(2.8, 1.8)))
  layers.paint(amber * 2, disc(at, Vec2.zero(), 1.1), opacity: saturate(sin(light.seconds * 7)))
  beam = smoothstep(0, 4, at.x * 0.42 + 2 - abs(at.y)) * smoothstep(3, 5, at.x)
    * smoothstep(42, 0, at.length()).powi(2)
  layers.color + (lamp * beam).with_alpha(0)
}

fn flakes(uv: Vec2, light: Light) -> F32 {
  var sum: F32 = 0
  for layer in 1..4 {
    drift = vec2(sin(light.seconds * 0.4 + F32(layer)) + light.seconds * 0.4, light.seconds * -1.3)
    at = uv * light.camera.size / light.camera.size.y * F32(layer * 9) + drift
    distance = (at.map(fract) - scatter(at.map(floor) + 900) * 0.8 - 0.1).length()
    sum += smoothstep(0.025 + F32(layer) * 0.012, 0, distance) * 0.6
  }

  sum
}
