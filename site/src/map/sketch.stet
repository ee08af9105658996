// Turns what the pointer has drawn into a lift or a run, or says why it can't be built.
import shading { Vec2 }
import ./paths { Path, Spot }
import ./plan { Lift, Piece, Plan }
import ./pointing { joint_near }
import ./terrain

const shortest_meters = 150
const longest_lift_meters = 3000
const longest_run_meters = 8000

// Skiers can coast over a rise of this many meters.
pub const most_climb: F32 = 12

// Points closer than this are left out, which smooths a shaky hand.
const point_gap: F32 = 55

const lift_names: List<Text> = [
  "Falcon", "Kestrel", "Condor", "Raven", "Osprey", "Swift", "Merlin", "Harrier",
]

const run_names: List<Text> = ["Fox", "Otter", "Badger", "Stoat", "Wolf", "Hare", "Bear", "Marten"]

pub table Flaw | advice: Str {
  in_sky       | "Keep it on the mountain."
  too_short    | "Drag farther, for at least 150 m."
  too_long     | "That's too long. Build it in stages."
  duplicate    | "There's one there already."
  uphill       | "That climbs. A run has to keep going down."
}

pub type Sketch { is_lift: Bool, points: List<Vec2>, tip: Vec2 }

pub fn Sketch.new(start: Vec2, is_lift: Bool = false) -> Sketch {
  Sketch { is_lift, points: [start], tip: start }
}

pub fn Sketch.extend(edit self, to: Vec2) {
  @tip = to
  if not @is_lift and (to - @points[@points.size - 1]).length() >= point_gap { @points.push(to) }
}

// The piece that this would add to a plan. Its ends snap to what they're on or within `reach` of.
// It can be drawn from either end, since a lift always goes up and a run down.
pub fn Sketch.piece(self, plan: Plan, reach: F32) -> Piece {
  start = joint_near(plan, @points[0], reach) else Spot.near(@points[0])
  end = joint_near(plan, @tip, reach) else Spot.near(@tip)

  // A drag can leave the map. It's brought back first, or the stretches would bunch up at the edge.
  on_map = @points.map(at => Spot.near(at).at())

  // An end can snap from beyond its reach, and the line mustn't hook back to where it was put.
  by_start = max(reach, start.distance_to(on_map[0]))
  by_end = max(reach, end.distance_to(Spot.near(@tip).at()))
  between = on_map.filter(at => start.distance_to(at) > by_start and end.distance_to(at) > by_end)
  var path: Path = if @is_lift {
    [start, end]
  } else {
    paths.through([start.at()] + between + [end.at()])
  }

  if (end.height() > start.height()) != @is_lift { path.reverse() }
  if @is_lift {
    Piece { name: unused_name(plan, lift_names), path, lift: Lift {} }
  } else {
    Piece { name: unused_name(plan, run_names), path }
  }
}

fn unused_name(plan: Plan, names: [Text]) -> Text {
  var round = 1
  loop {
    for stem in names {
      name = if round == 1 { stem } else { "{stem} {round}" }
      if not plan.pieces.any(piece => piece.name == name) { return name }
    }

    round += 1
  }
}

pub fn flaw_in(piece: Piece, plan: Plan = Plan {}) -> Flaw? {
  meters = paths.meters(piece.path)
  if not piece.path.all(spot => terrain.is_on_mountain(spot.at())) { return :in_sky }
  if plan.pieces.any(other => other.path == piece.path) { return :duplicate }
  if meters < shortest_meters or piece.start() == piece.end() { return :too_short }
  if piece.lift is not none {
    return if meters > longest_lift_meters { :too_long } else { none }
  }

  if meters > longest_run_meters { return :too_long }
  if paths.climbs(piece.path).any(climb => climb > most_climb) { :uphill } else { none }
}
