// Fir trees, which stand wherever the relief says there's forest.
import gpu
import graphics as g
import shading { Quad, Rgba, Vec2, abs, fract, rgb, saturate, smoothstep, vec2 }
import ../map/terrain
import ./light { Light }
import ./pistes { distance_to_clearing }
import ./relief { scatter, surface_at }

const columns = 360
const rows = 104
const spacing: F32 = 20

// A place that has no tree has a height of zero.
pub data Tree { at: Vec2, height: F32, tint: F32 }

// The rows go down the map, so that nearer trees are drawn over those behind them.
pub fn plant(relief: g.Texture, clearings: g.Texture) -> gpu.Buffer<Tree> {
  gpu.Buffer.filled_by(columns * rows, k => {
    cell = vec2(F32(k % columns), F32(k / columns))
    at = (cell + scatter(cell)) * spacing + vec2(0, terrain.size.y - rows * spacing)
    chance = scatter(cell + 500)
    grows = surface_at(relief, at).cover > chance.x.sqrt() + 0.01
      and distance_to_clearing(clearings, at - vec2(0, 14)) > 54
    Tree { at, height: if grows { 30 + chance.y * 24 } else { 0 }, tint: fract(chance.y * 17) }
  })
}

pub fn draw(edit pass: g.RenderPass, trees: gpu.Buffer<Tree>, sunshine: g.Texture, light: Light) {
  scale = light.scenery_scale()
  pass.draw_quads(
    trees,
    :alpha,
    tree => tree.quad(light.shadow() * scale * 0.6, scale),
    (pixel, tree) => {
      inside = smoothstep(0, 0.4, pixel.uv.y - abs(pixel.uv.x * 2 - 1))
      (light.sky * 0.7).with_alpha(
        inside * sunshine.sample(tree.at / terrain.size).r * saturate(light.sun.r) * 0.7
      )
    },
  )
  pass.draw_quads(
    trees,
    :alpha,
    tree => tree.quad(vec2(0, -scale), scale),
    (pixel, tree) => {
      tree.color_at(pixel.uv, light.sun * sunshine.sample(tree.at / terrain.size).r, scale, light)
    },
  )
}

// `up` leads from the foot to the tip, for each meter of the tree's height.
fn Tree.quad(self, up: Vec2, scale: F32) -> Quad {
  across = up.normalize_or_zero().perpendicular() * (@height * scale * 0.3)
  Quad { center: @at + up * (@height / 2), across, down: up * (@height / -2) }
}

fn Tree.color_at(self, uv: Vec2, sun: shading.Rgb, scale: F32, light: Light) -> Rgba {
  side = uv.x * 2 - 1
  tier = fract(uv.y * 4 + side * side * 0.3)
  outside = (abs(side) - uv.y * (0.68 + tier * 0.28)) * @height * scale * 0.3
  needles = rgb(0.02, 0.075, 0.08).mix(rgb(0.06, 0.14, 0.1), @tint)
  snow = smoothstep(0.55, 0.1, tier) * (0.45 - uv.y * 0.3)
  sunward = saturate(0.55 + side / (uv.y + 0.1) * light.to_sun.x)
  color = needles.mix(rgb(0.8, 0.92, 1.2), snow) * (light.sky + sun * sunward)
  color.with_alpha(light.cover(outside) * smoothstep(1, 0.93, uv.y + side * side * 0.06))
}
