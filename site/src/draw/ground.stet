// Snow and rock, with their light and their contour lines.
import graphics as g
import shading { Rgb, Vec2, Vec3, abs, fract, noise, rgb, saturate, smoothstep, vec2 }
import ../map/terrain
import ./light { Light }
import ./relief { Surface, surface_at }
import ./sky

const contour_meters: F32 = 50

pub fn draw(edit pass: g.RenderPass, relief: g.Texture, sunshine: g.Texture, light: Light) {
  pass.fill(pixel => {
    at = pixel.position_2d()
    land = light.cover(terrain.skyline(at.x) - at.y)
    behind = if land < 1 { sky.color_at(at, light) } else { shading.black }
    if land == 0 { return behind }

    surface = surface_at(relief, at)
    lit = material(at, surface, light)
      * lighting(surface.slope, sunshine.sample(at / terrain.size).r, light)
    behind.mix(lit, land)
  })
}

fn lighting(slope: Vec2, sunshine: F32, light: Light) -> Rgb {
  normal = Vec3.of(slope * -1, 1).normalize_or_zero()
  direct = shading.tanh(saturate(normal.dot(light.to_sun)) * 0.85 / (light.to_sun.z + 0.1))

  // The moon stands over the left shoulder of the map, so the relief still shows at night.
  moon = saturate(0.3 - normal.x) * light.night

  // Light from the open sky above the valleys keeps the shaded slopes from looking flat.
  light.sky * (0.66 + normal.z * 0.25 + normal.y * 0.4 + moon) + light.sun * (direct * sunshine)
}

fn material(at: Vec2, surface: Surface, light: Light) -> Rgb {
  grain = noise(at.rotate(vec2(0.04, 0.03))) * 0.6 + noise(at.rotate(vec2(0.07, -0.12))) * 0.4
  rock = smoothstep(0.02, 0.12, -surface.cover - grain * 0.9)
  snow = rgb(0.93, 0.94, 0.96).mix(rgb(0.3, 0.43, 0.5), saturate(surface.cover).powi(2) * 0.75)
  lined = snow.mix(rgb(0.3, 0.42, 0.62), contour(surface, light) * 0.32)
  lined.mix(rgb(0.2, 0.2, 0.235) * (0.5 + grain), rock)
}

fn contour(surface: Surface, light: Light) -> F32 {
  rise = abs(fract(surface.height / contour_meters) - 0.5) * contour_meters
  light.cover(rise / max(surface.slope.length(), 0.1) - light.unit * 0.3)
}
