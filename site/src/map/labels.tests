import extra/gestures { Motion }
import ./plan { Lift, Plan }
import ./sample { three_valleys }
import ./terrain

fn names_in(plan: Plan, shown: Viewport) -> List<Text> {
  of_lifts(Resort(plan), shown).map(label => label.name)
}

test "all of the sample's lifts are named in a wide window, and none of its runs" {
  lifts = three_valleys().pieces.filter(piece => piece.lift is not none)
  expect names_in(three_valleys(), Viewport(1200.0, 600.0)) == lifts.map(piece => piece.name)
}

test "a name that has no room waits for a closer zoom" {
  plan = Plan {
    pieces: List.filled_by(5, k => Piece {
      name: "Lift {k}",
      path: [Spot { x: 3200 + 200 * k, y: 1900 }, Spot { x: 3200 + 200 * k, y: 1700 }],
      lift: Lift {},
    }),
  }

  var shown = Viewport(1200.0, 600.0)
  expect names_in(plan, shown).size < 5
  shown.zoom_by(4.0)
  expect names_in(plan, shown).size == 5
}

test "a lift is named even if its middle is out of the window, but not once it's removed" {
  var shown = Viewport(1200.0, 600.0), resort = Resort(three_valleys())
  shown.follow(Motion { x: 626.0, y: 110.0, scale: 12.0 })
  expect of_lifts(resort, shown).map(label => label.name) == ["Eagle"]
  resort.adopt(Plan {})
  expect of_lifts(resort, shown).is_empty()
}

test "on any resort and at any zoom, a name is in the window and beside its own lift" (
  lifts: List<(Spot, Spot)>,
  x: u8,
  y: u8,
  tenths: u8,
) {
  var plan = Plan {}, shown = Viewport(390.0, 680.0)
  for k, (foot, top) in lifts {
    plan.pieces.push(Piece { name: "{k}", path: [foot, top], lift: Lift {} })
  }

  shown.follow(Motion { x: F64(x), y: F64(y) * 2.0, scale: F64(tenths) / 20.0 })
  for label in of_lifts(Resort(plan), shown) {
    box = label.box
    expect 0 <= box.left <= 390 - box.width and 0 <= box.top <= 680 - box.height

    (foot, top) = lifts[label.name.to_int() else panic("not a number")]
    middle = shown.to_map(F64(box.left) + F64(box.width) / 2.0, F64(box.top) + 8.0)
    away = F64(terrain.distance_to_segment(middle, foot.at(), top.at())) * shown.zoom()
    expect 14.0 < away < F64(box.width) / 2.0 + 16.0
  }
}
