type Pixels = Int where 1 <= it <= 16_000
type Step = resize(width: Pixels, height: Pixels) | drag(dx: i16, dy: i16) | zoom(tenths: u8)

// The zoom, and the place that's in the middle of the window.
fn outlook(viewport: Viewport) -> (F64, F64, F64) {
  (x, y) = viewport.placement.point_under(viewport.width / 2.0, viewport.height / 2.0)
  (viewport.zoom(), x, y)
}

fn are_alike(a: (F64, F64, F64), b: (F64, F64, F64)) -> Bool {
  (a.0 / b.0 - 1.0).abs() < 1e-9 and (a.1 - b.1).abs() < 0.1 and (a.2 - b.2).abs() < 0.1
}

// The nearest that a window of this size can come to an outlook. It may show sky above the map.
fn nearest_to(wanted: (F64, F64, F64), width: F64, height: F64) -> (F64, F64, F64) {
  zoom = min(max(wanted.0, width / 7200.0), 2.0)
  (across, down) = (width / 2.0 / zoom, height / 2.0 / zoom)
  (zoom, min(max(wanted.1, across), 7200.0 - across), min(max(wanted.2, down), 3600.0 - down))
}

fn expect_resizes(steps: [Step]) {
  var viewport = Viewport(1280.0, 720.0), is_moved = false
  for step in steps {
    before = outlook(viewport)
    match step {
      :drag(dx, dy) => viewport.follow(Motion { x: 200.0, y: 300.0, dx: F64(dx), dy: F64(dy) })
      :zoom(tenths) => viewport.zoom_by(F64(tenths) / 10.0)
      :resize(width, height) => {
        viewport.resize(F64(width), F64(height))
        expected = if is_moved {
          nearest_to(before, F64(width), F64(height))
        } else {
          outlook(Viewport(F64(width), F64(height)))
        }

        expect are_alike(outlook(viewport), expected)
        continue
      }
    }

    if not are_alike(outlook(viewport), before) { is_moved = true }
  }
}

test "a view keeps its place through any resize once it's moved, and fits until then" (
  steps: List<Step>,
) {
  expect_resizes(steps)
}

test "a drag or a zoom that has nowhere to go doesn't count as moving the view" {
  // A window of this shape shows just the whole map.
  for height in 400..800 {
    expect_resizes([:resize(2 * height, height), :drag(-40, 25), :zoom(8), :resize(700, 900)])
  }
}
