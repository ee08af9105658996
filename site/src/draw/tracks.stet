// The marks that skis leave, kept in a picture of the whole map that builds up through the day.
import gpu
import graphics as g
import shading { Quad, Vec2, abs, smoothstep, vec2 }
import ../map/terrain
import ../rules/clock { hour }
import ../world { World }
import ./figures { Atlas, Figure }
import ./light { Light }
import ./relief { plain_sampler, whole_map }

// A track is drawn in straight pieces, with this many to a tick.
const pieces_per_tick: F32 = 4
const most_pieces = 500
const track_radius: F32 = 2.4

// The picture has every track that was made on this day up to `time`.
pub type Tracks { pub readonly picture: g.Texture, day_number: Int = 1, time: F32 = 0 }

pub fn Tracks.new() -> Tracks {
  Tracks {
    picture: g.create_texture_by_drawing(
      4800,
      2400,
      shading.transparent,
      format: :r8,
      sampler: plain_sampler,
      (edit _) => {},
    ),
  }
}

pub fn Tracks.catch_up(edit self, world: World, atlas: Atlas, points: gpu.Buffer<Vec2>) {
  if @day_number != world.day_number {
    @picture.redraw(shading.transparent, (edit _) => {})
    (@day_number, @time) = (world.day_number, 0)
  }

  (from, to) = (@time, F32(world.time))
  @time = to
  fresh = world.descents.filter(descent => F32(descent.guest.until) > from)
  if fresh.is_empty() or to <= from { return }
  figures = gpu.Buffer.of(fresh.map(descent => atlas.figure(world, descent.id, descent.guest)))
  @picture.redraw(none, (edit pass) => carve(edit pass, figures, points, from, to))
}

// A track is a groove with clean snow thrown to each side, so a new one shows even over many
// others.
fn carve(
  edit pass: g.RenderPass,
  figures: gpu.Buffer<Figure>,
  points: gpu.Buffer<Vec2>,
  from: F32,
  to: F32,
) {
  pieces = ((to - from) * pieces_per_tick).ceil().to_int_clamped(1, most_pieces)
  share = 1 / F32(pieces)
  pass.draw(
    :triangle_strip,
    2 * pieces + 2,
    figures.size,
    :alpha,
    (corner, index) => {
      figure = figures.items()[index]
      time = shading.mix(max(from, figure.since), min(to, figure.until), F32(corner / 2) * share)
      at = figure.on_run(points.items(), time)
      forward = (figure.on_run(points.items(), time + 0.1) - at).normalize_or_zero()
      side = F32(corner % 2) * 2 - 1
      (whole_map.project(at + forward.perpendicular() * (side * track_radius)), side)
    },
    (_, side, _) => shading.gray(smoothstep(0.75, 0.1, abs(side)))
      .with_alpha(smoothstep(1, 0.5, abs(side)) * 0.8),
  )
}

// How deeply the snow is carved, from 0 to 1. The night's snowfall fills the tracks in.
pub fn depth_at(picture: g.Texture, at: Vec2, light: Light) -> F32 {
  var sum: F32 = 0
  for offset in [vec2(0.37, 0.12), vec2(-0.12, 0.37), vec2(-0.37, -0.12), vec2(0.12, -0.37)] {
    sum += picture.sample((at + offset * light.pixel) / terrain.size).r
  }

  (sum / 4).powi(2) * 1.9 * smoothstep(30, 22, light.time / F32(hour))
}
