// The sky above the crest, and the far ranges that stand against it.
import shading { Rgb, Vec2, abs, floor, fract, noise, rgb, saturate, sin, smoothstep, vec2 }
import ./light { Light }
import ./relief { scatter }

pub fn color_at(at: Vec2, light: Light) -> Rgb {
  zenith = rgb(0.03, 0.17, 0.56)
    .mix(rgb(0.1, 0.13, 0.4), light.glow)
    .mix(rgb(0.002, 0.005, 0.025), light.night)
  haze = rgb(0.5, 0.68, 0.9)
    .mix(rgb(1, 0.52, 0.34), light.glow)
    .mix(rgb(0.018, 0.035, 0.095), light.night)
  var color = zenith.mix(haze, saturate((at.y + 250) / 1200).powi(2)) + stars(at, light)
  color = color.mix(light.on(shading.white), clouds(at, light.time) * 0.6)
  for range in 0..3 { color = with_range(color, at, F32(range), haze, light) }
  color
}

fn stars(at: Vec2, light: Light) -> F32 {
  chance = scatter((at / 70).map(floor))
  distance = ((at / 70).map(fract) - chance * 0.8 - 0.1).length() * 70
  twinkle = 0.7 + 0.3 * sin(light.seconds * 2 + chance.x * 90)
  smoothstep(light.unit * 1.3, 0, distance) * fract(chance.y * 37).powi(5) * twinkle * light.night
}

fn clouds(at: Vec2, time: F32) -> F32 {
  blown = vec2(at.x - time * 0.9 + at.y, at.y * 6) / 1300
  smoothstep(0.52, 0.85, noise(blown) * 0.6 + noise(blown * 2.7) * 0.27 + noise(blown * 8) * 0.13)
}

// Paints a range over what's behind it. The nearer ones are lower and less hazy.
fn with_range(behind: Rgb, at: Vec2, nearness: F32, haze: Rgb, light: Light) -> Rgb {
  x = at.x / (520 + nearness * 170) + nearness * 17
  depth = at.y - (440 + nearness * 130 + jags(x) * (210 + nearness * 50))
  if depth < -light.pixel { return behind }

  // A face is lit by which way the ridge above it slopes. The line between faces wanders as it
  // descends.
  face = x + (noise(at / 150) * 0.7 + noise(at / 40) * 0.3 - 0.2) * min(depth, 200) / 700
  tilt = (jags(face + 0.03) - jags(face - 0.03)) * shading.sign(light.to_sun.x)
  sunlit = shading.mix(0.6, smoothstep(-0.02, 0.03, tilt), smoothstep(0, 0.4, abs(light.to_sun.x)))
  snow = light.sky * 0.8 + light.sun * sunlit * 0.9
  behind.mix(snow.mix(haze, saturate(0.6 - nearness * 0.17 + depth / 520)), light.cover(-depth))
}

fn jags(x: F32) -> F32 {
  abs(noise(vec2(x, 3)) - 0.5) * 1.6
    + abs(noise(vec2(x * 3.1, 7)) - 0.5) * 0.45
    + noise(vec2(x * 11, 1)) * 0.07
}
