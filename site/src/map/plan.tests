import ../helpers/plans { piece_named }
import ./sample { three_valleys }

test "a posted grade is the run's, unless it's easier than its slope's" {
  ribbon = piece_named(three_valleys(), "Ribbon")
  expect ribbon.grade() == :blue
  expect Grade.all.map(grade => ribbon.can_be_posted(grade)) == [false, true, true, true]
  expect Grade.all.map(posted => Piece { ..ribbon, posted }.grade()) == [:blue, :blue, :red, :black]
}

test "a plan that was saved before grades could be posted opens as it was" {
  saved = `{"pieces":[{"name":"Fox","path":[{"x":3650,"y":2300},{"x":3650,"y":2330}],"lift":null}]}`
  fox = Piece { name: "Fox", path: [Spot { x: 3650, y: 2300 }, Spot { x: 3650, y: 2330 }] }
  expect json.decode<Plan>(saved) == Plan { pieces: [fox] } and fox.posted is none
}

test "a run that's split in three keeps its posted grade on each part" {
  wall = Piece { ..piece_named(three_valleys(), "The Wall"), posted: :black }
  var plan = Plan { pieces: [wall] }
  plan.add(Piece { name: "Beside", path: [wall.path[5], wall.path[20]] })
  expect plan.pieces.map(piece => piece.posted) == [:black, :black, :black, none]
}

test "a path is posted as its hardest stretch is, and a shared stretch as its easiest run is" {
  path = piece_named(three_valleys(), "Meadow").path
  var plan = Plan {
    pieces: [
      Piece { name: "Upper", path: path[..=5], posted: :red },
      Piece { name: "Lower", path: path[5..], posted: :blue },
    ],
  }

  expect plan.posted_along(path) == :red and plan.posted_along(path[5..]) == :blue
  plan.pieces.push(Piece { name: "Twin", path: path[..=5] })
  expect plan.posted_along(path) == :blue
  expect plan.posted_along(path.reversed()) is none
}
