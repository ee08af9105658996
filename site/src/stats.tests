import ./map/paths { Spot }
import ./map/plan { Lift, Piece, Plan, village_spot }
import ./map/sample { three_valleys }
import ./rules/clock { hour }
import ./world { World }

fn stats_at(edit world: World, time: Int) -> Stats {
  world.advance_to(time)
  Stats.of(world.day, world.resort)
}

fn remove(edit world: World, name: Str, time: Int) {
  world.advance_to(time)
  world.rebuild(Plan { pieces: world.plan.pieces.filter(piece => piece.name != name) })
}

fn minutes(row: GuestRow) -> List<Text> {
  [row.skiing, row.riding, row.in_line, row.resting, row.stranded].map(it => it.text())
}

test "the sample's first day has the ticket's figures, at 10:00 and in the evening" {
  set_time_limit(2m)
  var world = World(three_valleys())
  morning = stats_at(edit world, 10 * hour)
  expect morning.everyone.arrived == 24_313 and morning.everyone.no_run.text() == "1,393"
  expect morning.everyone.vertical.text() == "1,030"
  expect minutes(morning.everyone) == ["25", "14", "7", "5", "0"]

  evening = stats_at(edit world, 20 * hour)
  expect evening.everyone.vertical.text() == "6,480" and evening.everyone.no_run.text() == "0"
  expect minutes(evening.everyone) == ["165", "77", "98", "61", "0"]
  expect evening.abilities.map(row => row.vertical.text()) == ["5,000", "5,900", "7,050", "10,140"]
}

test "a day on which Last Chair is removed at noon has time spent stranded" {
  set_time_limit(2m)
  var world = World(three_valleys())
  remove(edit world, "Last Chair", 12 * hour)
  evening = stats_at(edit world, 20 * hour)
  expect world.day.guests.count(guest => guest.activity == :rescued) == 5858
  expect minutes(evening.everyone) == ["147", "69", "85", "52", "8"]
}

test "with one lift and one run, most guests never ski" {
  set_time_limit(2m)
  top = Spot { x: 3650, y: 2300 }
  var world = World(Plan {
    pieces: [
      Piece { name: "Up", path: [village_spot, top], lift: Lift {} },
      Piece { name: "Down", path: paths.through([top.at(), village_spot.at()]) },
    ],
  })

  everyone = stats_at(edit world, 20 * hour).everyone
  expect everyone.no_run.text() == "25,841" and everyone.vertical.text() == "140"
  expect minutes(everyone) == ["4", "2", "13", "345", "0"]
}

test "before anyone has arrived, every average is a dash" {
  var world = World(three_valleys(), guests: 100)
  stats = stats_at(edit world, 8 * hour)
  for row in stats.abilities + [stats.everyone] {
    expect minutes(row) + [row.vertical.text(), row.no_run.text()]
      == List<Text>.filled(6, "–") + ["0"]
  }
}
