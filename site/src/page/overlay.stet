// Chooses what to point out on the map.
import shading { Vec2 }
import ../draw/marks { Mark }
import ../draw/palette
import ../map/paths
import ../map/plan { Piece }
import ../map/sketch { most_climb }
import ../rules/grades { grade_of_slope }
import ../rules/traps { last_way_home }
import ./abilities
import ./focus
import ./following
import ./session
import ./tools

pub live all: List<Mark> = @alarms + @picked + @drafted + ring_at(following.place)

live alarms =
  abilities.trap_spots.map(spot => marks.around(spot.at(), palette.orange, style: :alarm))

live picked: List<Mark> = if focus.route is some(id) {
  traced(session.world.resort.routes[id].piece)
} else if focus.junction is some(id) {
  way_home(id) + ring_at(session.world.resort.junctions[id].at())
} else {
  []
}

live drafted = (tools.draft.map(piece => traced(piece)) else [])
  + ring_at(tools.joint?.at())
  + ring_at(tools.pen)

fn way_home(junction: Size) -> List<Mark> {
  last_way_home(session.world.day.timetable, abilities.chosen, junction)
    .flat_map(id => marks.along(session.world.resort.routes[id].piece.path, _ => palette.violet))
}

fn ring_at(place: Vec2?) -> List<Mark> {
  if place is some(at) { [marks.around(at, palette.violet)] } else { [] }
}

// Each stretch of a run has the color of its own slope, which shows where the run gets its grade.
// A posted run has that grade's color all the way.
fn traced(piece: Piece) -> List<Mark> {
  if piece.lift is not none { return marks.along(piece.path, _ => palette.orange) }
  posted = piece.posted_grade()
  (slopes, climbs) = (paths.slopes(piece.path), paths.climbs(piece.path))
  marks.along(piece.path, k => {
    if climbs[k + 1] > most_climb { return palette.violet }
    palette.of_level(i32(Int(posted else grade_of_slope(slopes[k]))))
  })
}
