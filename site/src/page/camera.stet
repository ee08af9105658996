// Where the viewer is looking.
import shading { Vec2 }
import extra/gestures { Motion }
import ../map/pointing { reach_at }
import ../map/viewport { Viewport }

pub var shown = Viewport(1280.0, 720.0)

pub fn fit_window(width: F64, height: F64) {
  if (width, height) != (@shown.width, @shown.height) { @shown.resize(width, height) }
}

pub fn follow(motion: Motion) { @shown.follow(motion) }

pub fn zoom_by(scale: F64) { @shown.zoom_by(scale) }

// Pans this share of the way to having a place in the middle of the window.
pub fn move_toward(at: Vec2, share: F64) {
  (x, y) = @shown.to_window(at)
  @shown.follow(Motion {
    x,
    y,
    dx: (@shown.width / 2.0 - x) * share,
    dy: (@shown.height / 2.0 - y) * share,
  })
}

// How near the pointer has to be to something, in meters.
pub live reach = reach_at(@shown.zoom())
