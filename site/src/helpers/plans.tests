// Plans for tests to play on, and ways to change them. Pieces are known by their names.
import ../map/paths { Spot }
import ../map/plan { ClosingTime, Lift, Model, Piece, Plan, village_spot }
import ../map/sample { three_valleys }
import ../map/sketch
import ../rules/grades { Grade }
import ../world { World }

pub fn piece_named(plan: Plan, name: Str) -> Piece {
  plan.pieces.first_where(piece => piece.name == name) else panic("there's no {name}")
}

// The number that the day's rules know the piece by.
pub fn route_named(world: World, name: Str) -> Size {
  world.resort.routes.find_where(route => route.piece.name == name) else panic("there's no {name}")
}

// Just one of the sample's lifts, Snowdrop, and its run back to the village, First Turns.
pub fn nursery_slope() -> Plan {
  Plan { pieces: ["Snowdrop", "First Turns"].map(name => piece_named(three_valleys(), name)) }
}

// A resort that the viewer made on an earlier visit. It has three signs.
pub fn own_resort() -> Plan {
  Plan { pieces: ["Midway", "Snowdrop"].map(name => piece_named(three_valleys(), name)) }
}

// A lift from the village, Up, with a run straight back under it.
pub fn up_and_down(top: Spot) -> Plan {
  down = Piece { name: "Down", path: paths.through([top.at(), village_spot.at()]) }
  Plan { pieces: [Piece { name: "Up", path: [village_spot, top], lift: Lift {} }, down] }
}

pub fn without(take plan: Plan, name: Str) -> Plan {
  plan.pieces.retain(piece => piece.name != name)
  plan
}

// Adds a lift called Falcon, as the page would name it. It splits any run that it ends on.
pub fn with_lift(
  take plan: Plan,
  to: Spot,
  from: Spot = village_spot,
  model: Model = :six,
) -> Plan {
  plan.add(Piece { name: "Falcon", path: [from, to], lift: Lift { model } })
  plan
}

// Splits a run at one of its points, by building a lift there from the village.
pub fn with_lift_onto(plan: Plan, run: Str, point: Size) -> Plan {
  built = with_lift(plan, piece_named(plan, run).path[point])
  expect sketch.flaw_in(piece_named(built, "Falcon"), plan) is none
  built
}

pub fn with_chairs(take plan: Plan, name: Str, model: Model) -> Plan {
  for edit piece in plan.pieces {
    if piece.name == name and edit piece.lift is some(lift) { lift.model = model }
  }

  plan
}

pub fn with_closing(take plan: Plan, name: Str, closes: ClosingTime) -> Plan {
  for edit piece in plan.pieces {
    if piece.name == name and edit piece.lift is some(lift) { lift.closes = closes }
  }

  plan
}

pub fn with_grade(take plan: Plan, name: Str, posted: Grade?) -> Plan {
  for edit piece in plan.pieces {
    if piece.name == name { piece.posted = posted }
  }

  plan
}
