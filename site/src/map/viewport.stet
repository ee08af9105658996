// The part of the map that the window shows.
import shading { Camera2d, Vec2, vec2 }
import extra/gestures { Motion, Placement }
import ./terrain

const closest_zoom = 2.0

// The window's size is in the page's pixels. `is_moved` is true once it has been panned or zoomed.
pub type Viewport {
  pub readonly width: F64,
  pub readonly height: F64,
  placement: Placement,
  is_moved: Bool = false,
}

// Shows the whole mountain, or as much as a narrow window can at a size that's still readable.
pub fn Viewport.new(width: F64, height: F64) -> Viewport {
  scale =
    max(width / F64(terrain.size.x), min(height / F64(terrain.size.y), max(width / 6600.0, 0.17)))
  var viewport = Viewport {
    width,
    height,
    placement: Placement { x: (width - F64(terrain.size.x) * scale) / 2.0, y: -1e6, scale },
  }

  viewport.move_within_map(Motion { x: 0.0, y: 0.0 })
  viewport
}

// The page's pixels to a meter.
pub fn Viewport.zoom(self) -> F64 { @placement.scale }

fn Viewport.farthest_zoom(self) -> F64 { min(@width / F64(terrain.size.x), closest_zoom) }

pub fn Viewport.can_zoom_in(self) -> Bool { @zoom() < closest_zoom }
pub fn Viewport.can_zoom_out(self) -> Bool { @zoom() > @farthest_zoom() }

pub fn Viewport.follow(edit self, motion: Motion) {
  before = @placement
  @move_within_map(motion)

  // A drag that has nowhere to go can still leave a rounding error.
  shift = (@placement.x - before.x).abs() + (@placement.y - before.y).abs()
  if shift > 1e-6 or @zoom() != before.scale { @is_moved = true }
}

// Pans and zooms, but never past the map's sides or bottom. The sky goes on upward.
fn Viewport.move_within_map(edit self, motion: Motion) {
  @placement.follow(motion, min_scale: @farthest_zoom(), max_scale: closest_zoom)
  size = terrain.size.to_f64() * @zoom()
  @placement.x = max(min(@placement.x, 0.0), @width - size.x)
  @placement.y = max(min(@placement.y, 0.0), @height - size.y)
}

// Keeps the zoom and the place in the middle, or fits the new window if it has never been moved.
pub fn Viewport.resize(edit self, width: F64, height: F64) {
  if not @is_moved {
    self = Viewport(width, height)
    return
  }

  (dx, dy) = ((width - @width) / 2.0, (height - @height) / 2.0)
  (@width, @height) = (width, height)
  @move_within_map(Motion { x: width / 2.0, y: height / 2.0, dx, dy })
}

pub fn Viewport.zoom_by(edit self, scale: F64) {
  @follow(Motion { x: @width / 2.0, y: @height / 2.0, scale })
}

pub fn Viewport.to_map(self, x: F64, y: F64) -> Vec2 {
  (across, down) = @placement.point_under(x, y)
  vec2(F32(across), F32(down))
}

pub fn Viewport.to_window(self, at: Vec2) -> (F64, F64) {
  (@placement.x + F64(at.x) * @zoom(), @placement.y + F64(at.y) * @zoom())
}

pub fn Viewport.camera(self) -> Camera2d {
  Camera2d { top_left: @to_map(0.0, 0.0), size: vec2(F32(@width), F32(@height)) / F32(@zoom()) }
}

test "no drag or pinch shows what's beside or below the map" (dx: i16, dy: i16, tenths: u8) {
  var viewport = Viewport(1000.0, 700.0)
  viewport.follow(Motion {
    x: 200.0,
    y: 300.0,
    dx: F64(dx),
    dy: F64(dy),
    scale: F64(tenths) / 10.0,
  })

  corner = viewport.to_map(1000.0, 700.0)
  expect viewport.to_map(0.0, 0.0).x > -1 and corner.x < 7201 and corner.y < 3601
}
