// Lines and rings that are drawn over the scene to point things out. Daylight doesn't affect them.
import gpu
import graphics as g
import shading { Quad, Rgb, Rgba, Vec2, abs, fract, smoothstep, white }
import ../map/paths { Path }
import ../map/terrain { distance_to_segment }
import ./light { Light }
import ./shapes { Layers }

pub type Style = casing | line | arrows | ring | alarm

// A ring has both ends at its center. `passed` is how many meters of its line come before it.
pub data Mark { from: Vec2, to: Vec2, color: Rgb, style: Style, passed: F32 = 0 }

pub fn around(at: Vec2, color: Rgb, style: Style = :ring) -> Mark {
  Mark { from: at, to: at, color, style }
}

// A line with a white edge, and arrows that run along it. `color_of` is given each stretch's
// number.
pub fn along(path: Path, color_of: fn(Size) -> Rgb) -> List<Mark> {
  var marks = List<Mark>()
  for style in [Style.casing, Style.line, Style.arrows] {
    var passed: F32 = 0
    for k in 0..path.size - 1 {
      marks.push(Mark {
        from: path[k].at(),
        to: path[k + 1].at(),
        color: color_of(k),
        style,
        passed,
      })

      passed += path[k].distance_to(path[k + 1].at())
    }
  }

  marks
}

pub fn draw(edit pass: g.RenderPass, marks: List<Mark>, light: Light) {
  pass.draw_quads(
    gpu.Buffer.of(marks),
    :premultiplied,
    mark => Quad.stroke(
      mark.from,
      mark.to,
      light.unit * (if mark.style == :alarm { 35 } else { 14 }),
    ),
    (pixel, mark) => mark.color_at(pixel.position_2d(), light),
  )
}

fn Mark.color_at(self, at: Vec2, light: Light) -> Rgba {
  distance = distance_to_segment(at, @from, @to) / light.unit
  var layers = Layers { pixel: light.pixel / light.unit }
  match @style {
    :casing => layers.paint(white, distance - 5.5)
    :line => layers.paint(@color, distance - 4)
    :arrows => {
      along = (@passed + (at - @from).dot((@to - @from).normalize_or_zero())) / light.unit
      chevron = abs(fract((along + distance) / 24 - light.seconds) - 0.5) * 24 - 1.3
      layers.paint(white, max(chevron, distance - 3))
    }
    :ring => {
      layers.paint(white, abs(distance - 9) - 2.2)
      layers.paint(@color, abs(distance - 9) - 1.3)
    }
    :alarm => {
      pulse = fract(light.seconds * 0.6)
      layers.paint(
        @color,
        abs(distance - 12 - pulse * 20) - 1,
        opacity: (1 - pulse) * (1 - light.night),
      )
      layers.paint(@color, abs(distance - 12) - 1.5, opacity: 1 - light.night * 0.9)
    }
  }

  layers.color
}
