import shading { vec2 }
import ../helpers/plans { piece_named }
import ./sample { three_valleys }

test "a posted grade is the run's, unless it's easier than its slope's" {
  ribbon = piece_named(three_valleys(), "Ribbon")
  expect ribbon.grade() == :blue
  expect Grade.all.map(grade => ribbon.can_be_posted(grade)) == [false, true, true, true]
  expect Grade.all.map(posted => Piece { ..ribbon, posted }.grade()) == [:blue, :blue, :red, :black]
}

test "a plan that was saved before grades could be posted opens as it was" {
  saved = `{"pieces":[{"name":"Fox","path":[{"x":3650,"y":2300},{"x":3650,"y":2330}],"lift":null}]}`
  fox = Piece { name: "Fox", path: [Spot { x: 3650, y: 2300 }, Spot { x: 3650, y: 2330 }] }
  expect json.decode<Plan>(saved) == Plan { pieces: [fox] } and fox.posted is none
}

test "a run that's split in three keeps its posted grade on each part" {
  wall = Piece { ..piece_named(three_valleys(), "The Wall"), posted: :black }
  var plan = Plan { pieces: [wall] }
  plan.add(Piece { name: "Beside", path: [wall.path[5], wall.path[20]] })
  expect plan.pieces.map(piece => piece.posted) == [:black, :black, :black, none]
}

test "a path is posted as its hardest stretch is, and a shared stretch as its easiest run is" {
  path = piece_named(three_valleys(), "Meadow").path
  var plan = Plan {
    pieces: [
      Piece { name: "Upper", path: path[..=5], posted: :red },
      Piece { name: "Lower", path: path[5..], posted: :blue },
    ],
  }

  expect plan.posted_along(path) == :red and plan.posted_along(path[5..]) == :blue
  plan.pieces.push(Piece { name: "Twin", path: path[..=5] })
  expect plan.posted_along(path) == :blue
  expect plan.posted_along(path.reversed()) is none
}

test "an end joins the run whose snow it's on, and nothing if it's off the snow or under a lift" {
  fox = Piece { name: "Fox", path: paths.through([vec2(1000, 2000), vec2(1000, 2300)]) }
  otter = Piece { name: "Otter", path: paths.through([vec2(1010, 2105), vec2(1310, 2105)]) }
  lift = Piece { name: "Falcon", path: [village_spot, Spot { x: 3650, y: 2000 }], lift: Lift {} }
  plan = Plan { pieces: [fox, otter, lift] }
  expect plan.joint_near(vec2(1000, 2104), 9) == fox.path[3]
  expect plan.joint_near(vec2(1000, 2104), 11) == otter.start()
  expect plan.joint_near(vec2(948, 2200), 9) == fox.path[7]
  expect plan.joint_near(vec2(947, 2200), 9) is none
    and plan.joint_near(vec2(3650, 2020), 9) is none

  // These are out of reach of a run's top: just below it, beyond it, and on a single stretch.
  expect plan.joint_near(vec2(1000, 2012), 9) == fox.path[1]
  expect plan.joint_near(vec2(1010, 1980), 9) == fox.start()
  stub = Plan { pieces: [Piece { ..fox, path: fox.path[..2] }] }
  expect stub.joint_near(vec2(1000, 2012), 9) == fox.start()
}
