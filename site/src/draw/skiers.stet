// Draws the guests. From afar each is a fleck in the color of their ability, and close up a skier.
import gpu
import graphics as g
import shading { Quad, Rgb, Rgba, Vec2, rgb, saturate, sin, smoothstep, vec2 }
import ../map/terrain { distance_to_segment }
import ./figures { Figure }
import ./light { Light }
import ./palette
import ./shapes { Layers, disc }

// `size` is in meters, and the rest of the drawing is measured in it.
pub data Skier {
  at: Vec2,
  skis: Vec2,
  lean: F32,
  size: F32,
  jacket: Rgb,
  helmet: F32,
  is_aloft: Bool,
}

pub fn place(
  figures: gpu.Buffer<Figure>,
  points: gpu.Buffer<Vec2>,
  light: Light,
) -> gpu.Buffer<Skier> {
  gpu.Buffer.filled_by(figures.size, k => {
    figure = figures.items()[k]
    at = figure.at(points.items(), light.time)
    heading = (figure.at(points.items(), light.time + 0.2) - at).normalize_or_zero()
    alarm = if figure.pose == :stranded { saturate(sin(light.seconds * 5) * 2) } else { 0 }
    size = if figure.pose == :riding { max(1.4, light.unit * 0.5) } else { light.unit }
    Skier {
      at,
      skis: heading,
      lean: if figure.pose == :skiing { heading.x * 0.6 } else { 0 },
      size: if figure.is_seen(light.time) { size } else { 0 },
      jacket: palette.of_level(figure.level).mix(palette.amber, alarm)
        * (0.7 + figure.quirk(6) * 0.6),
      helmet: figure.quirk(7),
      is_aloft: figure.pose == :riding,
    }
  })
}

// Draws either those on the snow or those on the chairs, since the lifts go between the two.
pub fn draw(edit pass: g.RenderPass, skiers: gpu.Buffer<Skier>, light: Light, aloft: Bool = false) {
  pass.draw_quads(
    skiers,
    :premultiplied,
    it => Quad.square(it.at - vec2(0, it.size), if it.is_aloft == aloft { it.size * 3 } else { 0 }),
    (pixel, it) => it.color_at(pixel.position_2d(), light),
  )
}

fn Skier.color_at(self, place: Vec2, light: Light) -> Rgba {
  at = (place - @at) / @size
  var layers = Layers { pixel: light.pixel / @size }

  // Details smaller than a pixel would only muddy the jacket's color.
  detail = smoothstep(3.6, 2.4, light.unit)
  (hips, chest) = (vec2(0, -1.2 * detail), vec2(@lean, -1 - detail))
  shadow = distance_to_segment(at, Vec2.zero(), light.shadow() * 1.1) - 0.5
  layers.paint(light.sky * 0.5, shadow, opacity: light.sun.r * 0.3 * detail)

  skis = vec2(max(at.dot(@skis).abs() - 1.6, 0), at.cross(@skis).abs() - 0.3).length() - 0.11
  legs = distance_to_segment(at, Vec2.zero(), hips) - 0.38
  layers.paint(light.on(palette.steel), min(skis, legs), opacity: detail)
  layers.paint(light.on(@jacket), distance_to_segment(at, hips, chest) - 0.85 + detail * 0.2)

  helmet = rgb(0.9, 0.5, 0.25).mix(palette.steel, @helmet.round())
  layers.paint(light.on(helmet), disc(at, chest + vec2(@lean * 0.5, -0.95), 0.48), opacity: detail)
  layers.color
}
