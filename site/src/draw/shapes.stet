// Helpers for cutting small pictures out of a quad. A shape is given by a point's distance outside
// it.
import shading { Rgb, Rgba, Vec2, saturate }

pub fn box(at: Vec2, center: Vec2, half_size: Vec2) -> F32 {
  beyond = (at - center).abs() - half_size
  max(beyond.x, beyond.y)
}

pub fn disc(at: Vec2, center: Vec2, radius: F32) -> F32 { (at - center).length() - radius }

// Shapes that are painted one over another. `pixel` is a pixel's size in their units, and `color`
// is premultiplied.
pub data Layers { pixel: F32, color: Rgba = shading.transparent }

pub fn Layers.paint(edit self, color: Rgb, distance: F32, opacity: F32 = 1) {
  @color = @color.mix(color.opaque(), saturate(0.5 - distance / @pixel) * opacity)
}
