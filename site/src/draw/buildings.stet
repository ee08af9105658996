// The village's chalets, and a hut at the top of each lift. Their windows light up at dusk.
import gpu
import graphics as g
import shading { Quad, Rgba, Vec2, abs, direction, fract, random, rgb, saturate, smoothstep, vec2 }
import ../map/plan { Plan, village_spot }
import ./light { Light }
import ./palette { lamp }
import ./shapes { Layers, box }

// Where a hut stands, from the top of its lift.
pub const hut_offset = vec2(95, 10)

// `size` is half of the width, and `stories` is the walls' height in those halves.
pub data Building { at: Vec2, size: F32, stories: F32 = 0.9, pitch: F32 = 0.55, tint: F32 = 0.3 }

// They're sorted from far to near.
pub fn of(plan: Plan) -> List<Building> {
  tops = Set.of(plan.pieces.filter(piece => piece.lift is not none).map(piece => piece.end()))
  huts = tops.keys().map(top => Building { at: top.at() + hut_offset, size: 36 })
  (huts + village()).sorted_by(building => building.at.y)
}

// The chalets are scattered like a sunflower's seeds, and leave room for the lift lines.
fn village() -> List<Building> {
  center = village_spot.at() + vec2(0, 240)
  chalets = List.filled_by(120, k => Building {
    at: center + direction(F32(k) * 2.4) * vec2(78, 19) * F32(k).sqrt(),
    size: 22 + random(k) * 13,
    stories: 0.8 + random(k + 200) * 0.6,
    tint: random(k + 400),
  })

  church = Building { at: center + vec2(-400, -20), size: 15, stories: 5, pitch: 3, tint: 1 }
  chalets.filter(chalet => village_spot.distance_to(chalet.at) > 300) + [church]
}

pub fn draw(edit pass: g.RenderPass, buildings: gpu.Buffer<Building>, light: Light) {
  lit = saturate(light.night * 2.5)
  pass.draw_quads(
    buildings,
    :add,
    it => Quad.square(it.at, 130 * lit),
    (pixel, _) => {
      (lamp * rgb(1, 0.7, 0.4)).with_alpha(
        smoothstep(0.5, 0, (pixel.uv - 0.5).length()).powi(3) * 0.3
      )
    },
  )
  scale = light.scenery_scale()
  pass.draw_quads(
    buildings,
    :premultiplied,
    it => it.quad(scale),
    (pixel, it) => {
      size = it.size * scale
      it.color_at((pixel.position_2d() - it.at) / vec2(size, -size), light.pixel / size, lit, light)
    },
  )
}

fn Building.quad(self, scale: F32) -> Quad {
  height = (@stories + @pitch * 1.3 + 0.8) * @size * scale
  Quad.rectangle(@at - vec2(0, height / 2 - 2), vec2(@size * scale * 2.8, height + 4), 0)
}

// `at` is measured up from the doorstep.
fn Building.color_at(self, at: Vec2, pixel: F32, lit: F32, light: Light) -> Rgba {
  above_eaves = (at.y - @stories - (1 - abs(at.x)) * @pitch) / vec2(1, @pitch).length()
  walls = max(max(abs(at.x) - 1, -at.y), above_eaves)
  timber = rgb(0.16, 0.06, 0.025).mix(rgb(0.75, 0.55, 0.36), @tint.powi(3))
  var layers = Layers { pixel }
  layers.paint(light.on(timber) * (0.6 + saturate(-above_eaves) * 0.6), walls)

  pane = box((at / 0.58 + vec2(0.5, 0.8)).map(fract), vec2(0.5, 0.5), vec2(0.24, 0.26)) * 0.58
  layers.paint(light.on(rgb(0.25, 0.35, 0.5)).mix(lamp * 1.6, lit), max(pane, walls + 0.14))

  roof = max(abs(at.x) - 1.22, abs(above_eaves - 0.17) - 0.2)
  layers.paint(light.on(timber * 0.4), roof - 0.04)
  layers.paint(
    light.sky + light.sun * saturate(0.6 + shading.sign(at.x) * light.to_sun.x * 0.4),
    roof + 0.03,
    opacity: shading.step(@pitch, 1),
  )
  layers.color
}
