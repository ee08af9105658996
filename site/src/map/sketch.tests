import random { Rng }
import shading { vec2 }
import ../rules/grades { Grade }
import ./plan { village_spot }
import ./sample { three_valleys }

fn drawn(plan: Plan, points: [Vec2], is_lift: Bool = false) -> Piece {
  var sketch = Sketch(points[0], is_lift: is_lift)
  for at in points { sketch.extend(at) }
  sketch.piece(plan, 80)
}

test "a lift goes up and a run goes down, whichever way they're drawn" {
  (low, high) = (vec2(3680, 3050), vec2(3650, 2300))
  for points in [[low, high], [high, low]] {
    expect drawn(Plan {}, points, is_lift: true).start() == village_spot
    expect drawn(Plan {}, points).end() == village_spot
  }
}

test "one steep stretch makes a run black, and a junction below it leaves a green half" {
  var plan = Plan {}
  plan.add(drawn(plan, [vec2(6400, 850), vec2(6300, 1300), vec2(5900, 1700), vec2(5900, 3400)]))
  expect plan.pieces[0].grade() == :black

  plan.add(drawn(plan, [vec2(5910, 2900), vec2(5000, 2200)], is_lift: true))
  [upper, lower, lift] = plan.pieces else panic("the run should be split")
  expect (upper.grade(), lower.grade()) == (:black, :green)
  expect upper.end() == lift.start() and lower.start() == lift.start()
}

test "what can't be built is refused with its reason" {
  expect flaw_in(drawn(Plan {}, [vec2(3650, 2300), vec2(3650, 3000)])) is none
  expect flaw_in(drawn(Plan {}, [vec2(3650, 200), vec2(3650, 3000)])) == :in_sky
  expect flaw_in(drawn(Plan {}, [vec2(3650, 2300)])) == :too_short
  expect flaw_in(drawn(Plan {}, [vec2(1500, 2000), vec2(3300, 2600)])) == :uphill
  expect flaw_in(drawn(Plan {}, [vec2(1000, 3000), vec2(5000, 2000)], is_lift: true)) == :too_long
}

test "a piece is at least 150 m long, a lift at most 3 km and a run at most 8 km" {
  foot = Spot { x: 3650, y: 3500 }
  flaws = [149, 150, 3000, 3001].map(meters => {
    flaw_in(Piece {
      name: "Lift",
      path: [foot, Spot { ..foot, x: foot.x + meters }],
      lift: Lift {},
    })
  })

  expect flaws == [some(Flaw.too_short), none, none, some(Flaw.too_long)]

  // This goes to and fro on a meter of ground, so it can be any length without climbing.
  for (meters, flaw) in [(8000, none), (8001, some(Flaw.too_long))] {
    path = List.filled_by(meters, k => Spot { ..foot, x: foot.x + k % 2 })
    expect flaw_in(Piece { name: "Run", path: [Spot { ..foot, y: foot.y - 1 }] + path }) == flaw
  }
}

test "the same lift can't be built twice" {
  lift = drawn(Plan {}, [vec2(3650, 2300), vec2(3650, 3000)], is_lift: true)
  expect flaw_in(lift, plan: Plan { pieces: [lift] }) == :duplicate
}

test "each new piece gets a name of its own" {
  var plan = Plan {}
  for k in 0..10 {
    plan.add(drawn(plan, [vec2(F32(k) * 300, 2800), vec2(F32(k) * 300, 3300)]))
  }

  expect Set.of(plan.pieces.map(piece => piece.name)).size == 10
}

test "a run that's dragged off the map keeps its stretches even along the edge" {
  run = drawn(Plan {}, [vec2(7018, 1340), vec2(7272, 1610), vec2(7467, 1746), vec2(7781, 1737)])
  expect flaw_in(run) is none
  expect stretches(run).all(((from, to)) => 25.0 < meters_across(from, to) < 35.0)
}

// A line such as a hand might draw. It wanders down the map, and may double back or leave it.
fn scribble(edit rng: Rng) -> List<Vec2> {
  var at = vec2(F32(rng.below(7200)), F32(900 + rng.below(2000)))
  points = List.filled_by(2 + rng.below(12), _ => {
    at += vec2(F32(rng.below(301) - 150), F32(rng.below(200) - 30))
    at
  })

  if rng.chance(0.5) { points } else { points.reversed() }
}

fn stretches(piece: Piece) -> List<(Spot, Spot)> {
  List.filled_by(piece.path.size - 1, k => (piece.path[k], piece.path[k + 1]))
}

fn meters_across(from: Spot, to: Spot) -> F64 {
  F64((to.x - from.x).pow(2) + (to.y - from.y).pow(2)).sqrt()
}

// These two go by README.md, and share only the terrain with the code.
fn plain_grade(run: Piece) -> Grade {
  is_within = [25.0, 40.0, 60.0].map(limit => stretches(run).all(((from, to)) => {
    F64(from.height() - to.height()) * 100.0 <= limit * meters_across(from, to)
  }))

  Grade.all[is_within.count(it => not it)]
}

fn rises_too_far(run: Piece) -> Bool {
  heights = run.path.map(spot => spot.height())
  for k, height in heights {
    if heights[..k].any(earlier => height - earlier > 12) { return true }
  }

  false
}

test "any run that's built follows its line downhill, in stretches of about 30 m" (seed: u32) {
  var rng = random.new(seed)
  for _ in 0..10 {
    points = scribble(edit rng)
    run = drawn(Plan {}, points)
    flaw = flaw_in(run)
    if flaw is none or flaw == :uphill { expect (flaw == :uphill) == rises_too_far(run) }
    if flaw is not none { continue }

    expect run.start().height() >= run.end().height()
    expect run.grade() == plain_grade(run)

    // A stretch is shorter where it cuts a bend, and its ends are rounded to whole meters.
    lengths = stretches(run).map(((from, to)) => meters_across(from, to))
    expect lengths.all(meters => meters < 35.0)
    expect lengths.count(meters => meters < 25.0) <= points.size
    expect (F64(paths.meters(run.path)) - lengths.sum()).abs() < 1.1

    expect_to_follow(run, points.map(at => Spot.near(at)))
  }
}

fn expect_to_follow(run: Piece, line: [Spot]) {
  (first, last) = (line[0], line[line.size - 1])
  ends = [first, last].map(end => if meters_across(end, village_spot) <= 80.0 {
    village_spot
  } else {
    end
  })

  expect Set.of([run.start(), run.end()]) == Set.of(ends)

  // Smoothing takes out the points that are close to an end or to the one before. If there are
  // none, it only cuts the corners, by at most a quarter of the longest leg and half a stretch.
  legs = List.filled_by(line.size - 1, k => meters_across(line[k], line[k + 1]))
  is_by_an_end =
    line[1..line.size - 1].any(spot => ends.any(end => meters_across(spot, end) <= 80.0))
  if ends.has(village_spot) or is_by_an_end or legs.any(leg => leg < 55.0) { return }
  most_cut = F32(legs.max() else 0.0) / 4 + 17
  expect run.path.all(spot => paths.distance_to(line, spot.at()) <= most_cut)
  expect line.all(spot => paths.distance_to(run.path, spot.at()) <= most_cut)
}

test "any lift goes straight up between the two ends of its drag" (from: Spot, to: Spot) {
  lift = drawn(Plan {}, [from.at(), vec2(3600, 1800), to.at()], is_lift: true)
  expect lift.path.size == 2 and lift.start().height() <= lift.end().height()
  expect [from, to].all(end => lift.path.any(station => station.distance_to(end.at()) <= 80))
}

test "a piece that joins runs partway down splits them there, and loses no stretch" (seed: u32) {
  var rng = random.new(seed), plan = three_valleys()
  for _ in 0..4 {
    spots = plan.pieces.flat_map(piece => piece.path)
    ends = List.filled_by(2, _ => spots[rng.below(spots.size)].at() + vec2(9, -9))
    lift = drawn(plan, ends, is_lift: true)
    expected = (plan.pieces + [lift]).flat_map(named_stretches).sorted()
    plan.add(lift)
    expect plan.pieces.flat_map(named_stretches).sorted() == expected
    expect lift.path.all(station => spots.has(station))
    for piece in plan.pieces {
      expect not piece.path[1..piece.path.size - 1].any(spot => lift.path.has(spot))
    }
  }
}

fn named_stretches(piece: Piece) -> List<Text> {
  stretches(piece).map(((from, to)) => "{piece.name} {from.x},{from.y} {to.x},{to.y}")
}

// This is the pointer's reach at the closest zoom.
const least_reach: F32 = 9

test "at the closest zoom, an end joins each of the sample's runs all along its center line" {
  set_time_limit(2m)
  plan = three_valleys()
  for run in plan.pieces.filter(piece => piece.lift is none) {
    for (from, to) in stretches(run) {
      for tenths in 0..10 {
        at = from.at().mix(to.at(), F32(tenths) / 10)
        joint = joint_near(plan, at, least_reach) else panic("nothing is joined on {run.name}")

        // Where two center lines cross, either run will do.
        expect run.path.has(joint)
          or plan.pieces.any(it => it.path.has(joint) and paths.distance_to(it.path, at) < 0.01)
      }
    }
  }
}

// A place on a run's snow, which is drawn up to 52 m to either side, and not past its two ends.
fn place_on(run: Piece, edit rng: Rng) -> Vec2 {
  (from, to) = stretches(run)[1 + rng.below(run.path.size - 3)]
  aside = (to.at() - from.at()).normalize_or_zero().perpendicular()
  from.at().mix(to.at(), F32(rng.float())) + aside * F32(rng.below(103) - 51)
}

test "at any zoom, an end that's put on a run's snow splits it, or joins a junction within reach" (
  seed: u32,
  is_lift: Bool,
  is_start: Bool,
) {
  var rng = random.new(seed)
  for run in three_valleys().pieces.filter(piece => piece.lift is none) {
    var plan = Plan { pieces: [run] }
    (at, reach) = (place_on(run, edit rng), least_reach * F32(1 + rng.below(1 + rng.below(36))))
    far = vec2(if at.x < 3600 { 6000 } else { 1200 }, at.y)
    var sketch = Sketch(if is_start { at } else { far }, is_lift: is_lift)
    sketch.extend(if is_start { far } else { at })
    piece = sketch.piece(plan, reach)
    end = if piece.start() == Spot.near(far) { piece.end() } else { piece.start() }
    plan.add(piece)

    junctions = [village_spot, run.start(), run.end()].filter(it => it.distance_to(at) <= reach)
    if junctions.is_empty() {
      expect plan.pieces.size == 3 and plan.pieces[0].end() == end and plan.pieces[1].start() == end
      expect end.distance_to(at) < 60
    } else {
      expect plan.pieces.size == 2 and junctions.has(end)
    }

    // A straight drag stays straight, with no hook from the joint to where the end was put.
    expect F32(paths.meters(piece.path)) < end.distance_to(far) + 2
  }
}
