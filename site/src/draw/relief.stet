// The mountain's surface as a texture, which is worked out once, and the shadows that it casts.
import graphics as g
import math { tau }
import shading {
  Rgba, Vec2, Vec3, abs, cos, exp, floor, fract, noise, rgba, saturate, sin, smoothstep, vec2, vec3,
}
import ../map/terrain

const columns = 1800
const rows = 900
const cell_meters: F32 = 4

// A texture's floats are most precise near zero, so heights are kept relative to this.
const middle_height: F32 = 1700

pub const plain_sampler = g.Sampler { repeats: false, srgb: false, mipmaps: false }
pub const whole_map = shading.Camera2d { top_left: Vec2.zero(), size: terrain.size }

// `slope` points uphill. `cover` runs from -1 for bare rock, through snow, to 1 for thick forest.
pub data Surface { height: F32, slope: Vec2, cover: F32 }

pub fn surface_at(relief: g.Texture, at: Vec2) -> Surface {
  texel = relief.sample(at / terrain.size)
  Surface { height: texel.r + middle_height, slope: texel.gb(), cover: texel.a }
}

pub fn bake() -> g.Texture {
  var heights = g.Grid.filled(columns + 1, rows + 1, F32(0))
  heights.update((x, y, edit height) => {
    height = terrain.height_at(vec2(F32(x), F32(y)) * cell_meters)
  })

  g.create_texture_by_drawing(
    columns,
    rows,
    shading.transparent,
    sampler: plain_sampler,
    (edit pass) => {
      pass.camera = whole_map
      pass.fill_with_alpha(:replace, pixel => {
        (x, y) = (pixel.column(), pixel.row())
        height = heights.at(x, y)
        slope = (vec2(heights.at(x + 1, y), heights.at(x, y + 1)) - height) / cell_meters
        weathered(pixel.position_2d(), height, slope)
      })
    },
  )
}

// Cuts gullies down the slope, with smaller ones down their sides, and finds where rock and trees
// show.
fn weathered(at: Vec2, height: F32, slope: Vec2) -> Rgba {
  roughness =
    0.09 + smoothstep(0.2, 0.8, slope.length()) * 0.3 + smoothstep(1750, 2300, height) * 0.35
  var rough = slope, spacing: F32 = 330, strength = roughness, ribs: F32 = 0
  for _ in 0..4 {
    gully = gullies(at / spacing, rough.normalize_or_zero().perpendicular())
    rough += gully.xy() * strength
    ribs += gully.z * strength
    (spacing, strength) = (spacing * 0.45, strength * 0.75)
  }

  rock = smoothstep(0.6, 1.35, rough.length() + ribs * 0.5 + min(height - 1950, 150) / 1100)
  groves = noise(at / 380) * 0.7 + noise(at / 110) * 0.3
  forest = smoothstep(0.25, 0.6, groves + ribs * 0.6 - smoothstep(1520, 1980, height) * 0.8 + 0.02)
  rgba(height - middle_height, rough.x, rough.y, forest - rock)
}

// Stripes that wave along `across`, blended between scattered centers. It gives their slope, and
// then their height.
fn gullies(at: Vec2, across: Vec2) -> Vec3 {
  var sum = Vec3.zero(), weights: F32 = 0
  for k in 0..9 {
    cell = at.map(floor) + vec2(F32(k % 3 - 1), F32(k / 3 - 1))
    offset = at - cell - scatter(cell)
    (weight, phase) = (exp(offset.length_squared() * -3.5), offset.dot(across) * tau)
    sum += Vec3.of(across * -sin(phase), cos(phase)) * weight
    weights += weight
  }

  sum / weights
}

// Two numbers from 0 to 1 that look random, for the cell at these whole coordinates.
pub fn scatter(cell: Vec2) -> Vec2 {
  seed = (vec3(cell.x, cell.y, cell.x) * vec3(0.1031, 0.103, 0.0973)).map(fract)
  mixed = seed + seed.dot(vec3(seed.y, seed.z, seed.x) + 33.33)
  vec2((mixed.x + mixed.y) * mixed.z, (mixed.x + mixed.z) * mixed.y).map(fract)
}

// A map of how much of the sun reaches each place, found by walking from there toward the sun.
pub fn sunshine(edit frame: g.Frame, relief: g.Texture, to_sun: Vec3) -> g.Texture {
  frame.render_to_texture(480, 240, shading.transparent, format: :r8, (edit pass) => {
    pass.camera = whole_map
    pass.fill(pixel => {
      start = Vec3.of(pixel.position_2d(), surface_at(relief, pixel.position_2d()).height + 4)
      var clear: F32 = 1
      for k in 1..15 {
        distance = F32(k * k) * 9 + 30
        ray = start + to_sun * distance
        clear = min(clear, (ray.z - surface_at(relief, ray.xy()).height) / distance * 14 + 0.5)
      }

      shading.gray(saturate(clear))
    })
  })
}
