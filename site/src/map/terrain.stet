// The mountain: a crest along the top of the map, and spurs that divide its face into three
// valleys. Places are in meters, with y running down the map. Both the CPU and the shaders call
// these.
import shading { Vec2, Vec3, exp, ln, mix, noise, saturate, smoothstep, vec2, vec3 }

pub const size = vec2(7200, 3600)

// Each is a place on the crest, and how far it rises above the valley floors there.
const crest: [Vec3; 11] = [
  vec3(-200, 1150, 300), vec3(750, 860, 520), vec3(1400, 1040, 330), vec3(2300, 700, 640),
  vec3(3000, 950, 350), vec3(3750, 560, 860), vec3(4450, 930, 380), vec3(5100, 720, 640),
  vec3(5800, 1020, 330), vec3(6500, 800, 600), vec3(7400, 1120, 300),
]

// A short ridge runs from the highest summit to here.
const shoulder = vec3(3650, 1650, 330)

// Four spurs of four points each, from the crest down.
const spurs: [Vec3; 16] = [
  vec3(750, 860, 520), vec3(480, 1600, 430), vec3(380, 2400, 380), vec3(100, 3300, 200),
  vec3(2300, 700, 640), vec3(2400, 1400, 400), vec3(2520, 2150, 370), vec3(2300, 3200, 190),
  vec3(5100, 720, 640), vec3(4950, 1400, 400), vec3(4750, 2100, 370), vec3(5000, 3200, 190),
  vec3(6500, 800, 600), vec3(6750, 1600, 450), vec3(6850, 2400, 380), vec3(7150, 3300, 200),
]

// The height that runs are graded on. The gullies and crags in the picture are painted over this.
pub fn height_at(at: Vec2) -> F32 {
  bent = at + vec2(noise(at / 560 + 11) - 0.5, 0) * (300 * smoothstep(700, 1500, at.y))

  // Adding up exponentials gives a smooth maximum, so that two slopes meet in a rounded valley.
  var sum = exp(ridge_height(bent, crest[5], shoulder) / 40)
  for k in 0..10 { sum += exp(ridge_height(bent, crest[k], crest[k + 1]) / 40) }
  for k in 0..12 {
    sum += exp(ridge_height(bent, spurs[k + k / 3], spurs[k + k / 3 + 1]) / 40)
  }

  rolls = (noise(at / 520) - 0.5) * 44 * smoothstep(3400, 2700, at.y)
  valley_floor(at.y) + ln(sum) * 40 + rolls
}

fn valley_floor(y: F32) -> F32 { 1250 + (size.y - y) * 0.14 }

fn ridge_height(at: Vec2, from: Vec3, to: Vec3) -> F32 {
  nearest = from.mix(to, along_segment(at, from.xy(), to.xy()))
  distance = Vec3.of(at - nearest.xy(), 70).length()
  nearest.z * exp(-distance / 620)
}

// How far from `from` to `to` the point nearest to `at` is, from 0 to 1.
pub fn along_segment(at: Vec2, from: Vec2, to: Vec2) -> F32 {
  saturate((at - from).dot(to - from) / max((to - from).length_squared(), 0.0001))
}

pub fn distance_to_segment(at: Vec2, from: Vec2, to: Vec2) -> F32 {
  (at - from.mix(to, along_segment(at, from, to))).length()
}

// As on a painted trail map, the mountain ends at its crest, and there's sky above this y.
pub fn skyline(x: F32) -> F32 {
  var y = crest[0].y
  for k in 0..10 {
    y = mix(y, crest[k + 1].y, saturate((x - crest[k].x) / (crest[k + 1].x - crest[k].x)))
  }

  y - 150 + noise(vec2(x / 190, 0)) * 70 + noise(vec2(x / 60, 5)) * 28 + noise(vec2(x / 17, 9)) * 9
}

pub fn is_on_mountain(at: Vec2) -> Bool {
  0 <= at.x <= size.x and skyline(at.x) + 30 <= at.y <= size.y
}
