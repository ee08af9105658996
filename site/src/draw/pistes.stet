// Maps of where the runs are, and of where trees have been felled. They're drawn again when the
// resort changes. They hold distances, so their edges stay sharp at any zoom.
import gpu
import graphics as g
import shading { Quad, Rgb, Rgba, Vec2, rgba, saturate }
import ../map/paths { Spot }
import ../map/plan { Plan }
import ../map/terrain { distance_to_segment }
import ../rules/grades { Grade }
import ./palette
import ./relief { plain_sampler, whole_map }

// A map's values fall from 1 on a line to 0 at this distance.
const reach: F32 = 100

data Stretch { from: Vec2, to: Vec2, channels: Rgba }

table channel_of(grade: Grade) -> Rgba {
  :green => rgba(1, 0, 0, 0)
  :blue  => rgba(0, 1, 0, 0)
  :red   => rgba(0, 0, 1, 0)
  :black => rgba(0, 0, 0, 1)
}

pub fn map_runs(plan: Plan) -> g.Texture {
  var stretches = List<Stretch>()
  for piece in plan.pieces {
    if piece.lift is none {
      stretches.append(stretches_of(piece.path, channel_of(piece.grade())))
    }
  }

  map_of(stretches, 1800)
}

pub fn map_clearings(plan: Plan, lots: [Vec2]) -> g.Texture {
  channels = rgba(1, 0, 0, 0)
  ways = plan.pieces.flat_map(piece => stretches_of(piece.path, channels))
  map_of(ways + lots.map(at => Stretch { from: at, to: at + 1, channels }), 600)
}

fn stretches_of(path: [Spot], channels: Rgba) -> List<Stretch> {
  List.filled_by(path.size - 1, k => Stretch { from: path[k].at(), to: path[k + 1].at(), channels })
}

fn map_of(stretches: List<Stretch>, columns: g.Extent) -> g.Texture {
  g.create_texture_by_drawing(
    columns,
    columns / 2,
    shading.transparent,
    sampler: plain_sampler,
    (edit pass) => {
      pass.camera = whole_map
      pass.draw_quads(
        gpu.Buffer.of(stretches),
        :max,
        it => Quad.stroke(it.from, it.to, reach),
        (pixel, it) => it.channels
          * saturate(1 - distance_to_segment(pixel.position_2d(), it.from, it.to) / reach),
      )
    },
  )
}

// The distance to the middle of the nearest run, and that run's color.
pub fn nearest_run(runs: g.Texture, at: Vec2) -> (F32, Rgb) {
  near = runs.sample(at / terrain.size)
  nearest = max(max(near.r, near.g), max(near.b, near.a))
  shares = shading.vec4(near.r, near.g, near.b, near.a).map(it => saturate(1 + (it - nearest) * 12))
  color = palette.green * shares.x
    + palette.blue * shares.y
    + palette.red * shares.z
    + palette.black * shares.w
  ((1 - nearest) * reach, color / (shares.x + shares.y + shares.z + shares.w))
}

pub fn distance_to_clearing(clearings: g.Texture, at: Vec2) -> F32 {
  (1 - clearings.sample(at / terrain.size).r) * reach
}
