// The ski patrol's helicopters, which shuttle between the village and wherever guests are stranded.
import gpu
import graphics as g
import shading { Quad, Rgba, Vec2, abs, cos, direction, sin, vec2 }
import ../map/plan { village_spot }
import ../world { World }
import ./light { Light }
import ./palette { red, steel }
import ./shapes { Layers, box, disc }

data Helicopter { at: Vec2, heading: Vec2 }

pub fn calls_for_help(world: World) -> List<Vec2> {
  var junctions = Set<Size>()
  for guest in world.day.guests {
    if guest.activity is :stranded { junctions.add(guest.junction) }
  }

  junctions.keys().map(id => world.resort.junctions[id].at())
}

pub fn draw(edit pass: g.RenderPass, calls: [Vec2], light: Light) {
  helicopters = gpu.Buffer.of(calls.map(call => shuttle(call, light.time)))
  pass.draw_quads(
    helicopters,
    :premultiplied,
    it => Quad.square(it.at, light.unit * 22),
    (pixel, it) => it.color_at(pixel.position_2d(), light),
  )
}

// Each flies round a thin ellipse, which has the village at one end and the call at the other.
fn shuttle(call: Vec2, time: F32) -> Helicopter {
  half = (call - village_spot.at()) / 2
  (aside, angle) = (half.perpendicular() * 0.2, time * 0.06 + call.x + call.y)
  Helicopter {
    at: call - half + half * cos(angle) + aside * sin(angle),
    heading: (aside * cos(angle) - half * sin(angle)).normalize_or_zero(),
  }
}

fn Helicopter.color_at(self, place: Vec2, light: Light) -> Rgba {
  at = vec2((place - @at).dot(@heading), (place - @at).cross(@heading)) / light.unit
  cabin = disc(at * vec2(0.6, 1), Vec2.zero(), 4.5)
  body = min(cabin, min(box(at, vec2(-11, 0), vec2(7, 1)), box(at, vec2(-17, 0), vec2(1, 3.5))))
  var layers = Layers { pixel: light.pixel / light.unit }
  layers.paint(shading.white, disc(at, Vec2.zero(), 14), opacity: 0.35)
  layers.paint(shading.white, body - 1)
  layers.paint(red, body)
  layers.paint(steel, max(cabin + 0.8, 3 - at.x))

  spun = at.rotate(direction(light.seconds * 19))
  layers.paint(steel, max(abs(spun.y) - 0.6, abs(spun.x) - 14), opacity: 0.8)
  layers.color
}
