import ./plan { Lift }

const fox = Piece { name: "Fox", path: paths.through([vec2(1000, 2000), vec2(1000, 2300)]) }

test "a click picks a junction within 18 pixels, or from a little farther by its sign" {
  resort = Resort(Plan { pieces: [fox] })
  reach = reach_at(0.5)
  expect [1036, 1037].map(x => junction_to_pick(resort, vec2(F32(x), 2000), reach))
    == [some(fox.start()), none]

  // The sign's middle is 22 m and one reach above the junction.
  expect [1043, 1044].map(x => junction_to_pick(resort, vec2(F32(x), 1942), reach))
    == [some(fox.start()), none]
}

test "a click picks a line within 45 m, or farther when zoomed out, but not once it's removed" {
  var resort = Resort(Plan { pieces: [fox] })
  for (reach, farthest) in [(9, 45), (108, 75)] {
    expect path_to_pick(resort, vec2(F32(1000 + farthest), 2150), F32(reach)) == fox.path
    expect path_to_pick(resort, vec2(F32(1001 + farthest), 2150), F32(reach)) is none
  }

  resort.adopt(Plan {})
  expect path_to_pick(resort, vec2(1000, 2150), 9) is none
}

test "zoomed out, an end joins a run from beyond its snow, but from less far than a click picks it" {
  plan = Plan { pieces: [fox] }
  expect joint_near(plan, vec2(1064, 2150), 108) == fox.path[5]
  expect joint_near(plan, vec2(1065, 2150), 108) is none
}

test "an end joins the run whose snow it's on, and nothing if it's off the snow or under a lift" {
  otter = Piece { name: "Otter", path: paths.through([vec2(1010, 2105), vec2(1310, 2105)]) }
  lift = Piece { name: "Falcon", path: [village_spot, Spot { x: 3650, y: 2000 }], lift: Lift {} }
  plan = Plan { pieces: [fox, otter, lift] }
  expect joint_near(plan, vec2(1000, 2104), 9) == fox.path[3]
  expect joint_near(plan, vec2(1000, 2104), 11) == otter.start()
  expect joint_near(plan, vec2(948, 2200), 9) == fox.path[7]
  expect joint_near(plan, vec2(947, 2200), 9) is none
    and joint_near(plan, vec2(3650, 2020), 9) is none

  // These are out of reach of a run's top: just below it, beyond it, and on a single stretch.
  expect joint_near(plan, vec2(1000, 2012), 9) == fox.path[1]
  expect joint_near(plan, vec2(1010, 1980), 9) == fox.start()
  stub = Plan { pieces: [Piece { ..fox, path: fox.path[..2] }] }
  expect joint_near(stub, vec2(1000, 2012), 9) == fox.start()
}
