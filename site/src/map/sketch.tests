import shading { vec2 }
import ./plan { village_spot }

fn drawn(plan: Plan, points: [Vec2], is_lift: Bool = false) -> Piece {
  var sketch = Sketch(points[0], is_lift: is_lift)
  for at in points { sketch.extend(at) }
  sketch.piece(plan, 80)
}

test "a lift goes up and a run goes down, whichever way they're drawn" {
  (low, high) = (vec2(3680, 3050), vec2(3650, 2300))
  for points in [[low, high], [high, low]] {
    expect drawn(Plan {}, points, is_lift: true).start() == village_spot
    expect drawn(Plan {}, points).end() == village_spot
  }
}

test "one steep stretch makes a run black, and a junction below it leaves a green half" {
  var plan = Plan {}
  plan.add(drawn(plan, [vec2(6400, 850), vec2(6300, 1300), vec2(5900, 1700), vec2(5900, 3400)]))
  expect plan.pieces[0].grade() == :black

  plan.add(drawn(plan, [vec2(5910, 2900), vec2(5000, 2200)], is_lift: true))
  [upper, lower, lift] = plan.pieces else panic("the run should be split")
  expect (upper.grade(), lower.grade()) == (:black, :green)
  expect upper.end() == lift.start() and lower.start() == lift.start()
}

test "what can't be built is refused with its reason" {
  expect flaw_in(drawn(Plan {}, [vec2(3650, 2300), vec2(3650, 3000)])) is none
  expect flaw_in(drawn(Plan {}, [vec2(3650, 200), vec2(3650, 3000)])) == :in_sky
  expect flaw_in(drawn(Plan {}, [vec2(3650, 2300)])) == :too_short
  expect flaw_in(drawn(Plan {}, [vec2(1500, 2000), vec2(3300, 2600)])) == :uphill
  expect flaw_in(drawn(Plan {}, [vec2(1000, 3000), vec2(5000, 2000)], is_lift: true)) == :too_long
}

test "the same lift can't be built twice" {
  lift = drawn(Plan {}, [vec2(3650, 2300), vec2(3650, 3000)], is_lift: true)
  expect flaw_in(lift, plan: Plan { pieces: [lift] }) == :duplicate
}

test "each new piece gets a name of its own" {
  var plan = Plan {}
  for k in 0..10 {
    plan.add(drawn(plan, [vec2(F32(k) * 300, 2800), vec2(F32(k) * 300, 3300)]))
  }

  expect Set.of(plan.pieces.map(piece => piece.name)).size == 10
}
