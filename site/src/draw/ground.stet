// Snow, rock and runs, with their light and their contour lines.
import graphics as g
import shading { Rgb, Vec2, Vec3, abs, fract, noise, rgb, saturate, smoothstep, vec2 }
import ../map/plan { half_width, ragged_edge }
import ../map/terrain
import ./light { Light }
import ./pistes
import ./relief { Surface, surface_at }
import ./sky
import ./tracks

const contour_meters: F32 = 50

pub data Maps {
  relief: g.Texture,
  sunshine: g.Texture,
  runs: g.Texture,
  clearings: g.Texture,
  tracks: g.Texture,
}

pub fn draw(edit pass: g.RenderPass, maps: Maps, light: Light) {
  pass.fill(pixel => {
    at = pixel.position_2d()
    land = light.cover(terrain.skyline(at.x) - at.y)
    behind = if land < 1 { sky.color_at(at, light) } else { shading.black }
    if land == 0 { behind } else { behind.mix(color_at(at, maps, light), land) }
  })
}

fn color_at(at: Vec2, maps: Maps, light: Light) -> Rgb {
  surface = surface_at(maps.relief, at)
  (from_middle, grade_color) = pistes.nearest_run(maps.runs, at)
  from_run = from_middle - noise(at / 110) * ragged_edge
  groomed = light.cover(from_run - half_width)
  edge = light.cover(abs(from_run - half_width) - light.unit * (0.6 + light.floodlight * 0.7))
  tint = 0.025 + saturate(from_run / half_width).powi(4) * 0.2 + light.floodlight * 0.5
  piste = shading.white.mix(grade_color, tint)
  wild = material(at, surface, pistes.distance_to_clearing(maps.clearings, at), light)

  // A groomed run is smooth, so the gullies' shading is mostly left off it.
  slope = surface.slope.mix(light.to_sun.xy() * -0.22 + vec2(0, -0.35), groomed * 0.8)
    + (noise(at.rotate(vec2(0.1, 0.04)) * vec2(1, 3)) - 0.5) * ((1 - groomed) * 0.07)
  carved = shading.white.mix(rgb(0.52, 0.6, 0.75), tracks.depth_at(maps.tracks, at, light))
  natural = lighting(slope, maps.sunshine.sample(at / terrain.size).r, light)

  // A floodlit run has white light and bolder colors, so its grade shows the same in any shade.
  (wild.mix(piste * 1.1, groomed) * carved).mix(grade_color, edge * (0.9 + light.floodlight * 0.1))
    * natural.mix(shading.white * 0.85, max(groomed, edge) * light.floodlight)
}

fn lighting(slope: Vec2, sunshine: F32, light: Light) -> Rgb {
  normal = Vec3.of(slope * -1, 1).normalize_or_zero()
  direct = shading.tanh(saturate(normal.dot(light.to_sun)) * 0.85 / (light.to_sun.z + 0.1))

  // The moon stands over the left shoulder of the map, so the relief still shows at night.
  moon = saturate(0.3 - normal.x) * light.night

  // Light from the open sky above the valleys keeps the shaded slopes from looking flat.
  light.sky * (0.66 + normal.z * 0.25 + normal.y * 0.4 + moon) + light.sun * (direct * sunshine)
}

fn material(at: Vec2, surface: Surface, from_clearing: F32, light: Light) -> Rgb {
  grain = noise(at.rotate(vec2(0.04, 0.03))) * 0.5
    + noise(at.rotate(vec2(0.07, -0.12))) * 0.33
    + noise(at.rotate(vec2(0.3, 0.2))) * 0.17
  rock = smoothstep(0.02, 0.1, -surface.cover - grain * 0.9)
  wooded = saturate(surface.cover).powi(2) * smoothstep(40, 75, from_clearing)
  snow = rgb(0.9, 0.92, 0.95).mix(rgb(0.3, 0.43, 0.5), wooded * 0.75)
  lined = snow.mix(rgb(0.3, 0.42, 0.62), contour(surface, light) * 0.32)
  lined.mix(rgb(0.24, 0.23, 0.26) * (0.4 + grain * 1.2), rock)
}

fn contour(surface: Surface, light: Light) -> F32 {
  rise = abs(fract(surface.height / contour_meters) - 0.5) * contour_meters
  light.cover(rise / max(surface.slope.length(), 0.1) - light.unit * 0.3)
}
