// What every shader needs to know about a frame: what's in view, the time, and the light.
import math { pi }
import shading { Camera2d, Rgb, Vec2, Vec3, cos, rgb, saturate, sin, smoothstep, tanh, vec3 }
import ../rules/clock

// `pixel` is the meters in one of the canvas's pixels, and `unit` is the meters in the unit that
// things are drawn in, which grows on the screen as the view zooms in. `time` is the resort's, in
// ticks, and `seconds` is the viewer's own. `night` and `glow` run from 0 to 1, and `glow` is
// highest at sunrise and sunset. `floodlight` is 1 while the runs are lit, and otherwise 0.
pub data Light {
  camera: Camera2d,
  pixel: F32,
  unit: F32,
  time: F32,
  seconds: F32,
  to_sun: Vec3,
  sun: Rgb,
  sky: Rgb,
  night: F32,
  glow: F32,
  floodlight: F32 = 0,
}

const sunrise: F32 = 7.6
const sunset: F32 = 17.3

// `zoom` is the page's pixels to a meter.
pub fn Light.new(camera: Camera2d, pixel: F32, zoom: F32, time: F32, seconds: F32) -> Light {
  hour = shading.modulo(time / F32(clock.hour), 24)
  angle = saturate((hour - sunrise) / (sunset - sunrise)) * pi
  daylight = min(hour - sunrise, sunset - hour)
  (night, glow) = (smoothstep(0.5, -0.9, daylight), smoothstep(2.2, 0.4, daylight))
  Light {
    camera,
    pixel,
    unit: 2.28 / zoom.pow(0.4),
    time,
    seconds,
    to_sun: vec3(tanh(cos(angle) * 3), sin(angle).powi(12) * 0.4, sin(angle) * 0.3 + 0.07)
      .normalize_or_zero(),
    sun: rgb(0.82, 0.7, 0.42).mix(rgb(1.15, 0.46, 0.06), glow) * smoothstep(-0.25, 0.35, daylight),
    sky: rgb(0.28, 0.41, 0.68).mix(rgb(0.2, 0.25, 0.48), glow).mix(rgb(0.035, 0.06, 0.15), night),
    night,
    glow: glow * (1 - night),
  }
}

// Seen from afar, trees and houses are drawn larger than life.
pub fn Light.scenery_scale(self) -> F32 { min(0.45 + @unit * 0.13, 1) }

// The color of something that stands on the snow.
pub fn Light.on(self, color: Rgb) -> Rgb { color * (@sky + @sun * 0.8 + 0.02) }

// Where the shadow of something one meter tall ends.
pub fn Light.shadow(self) -> Vec2 { @to_sun.xy() / -max(@to_sun.z, 0.45) }

// How much of a pixel is inside a shape, given its distance outside the shape's edge in meters.
pub fn Light.cover(self, distance: F32) -> F32 { saturate(0.5 - distance / @pixel) }
