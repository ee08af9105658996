import ./map/paths { Spot }
import ./map/plan { Lift, Piece, Plan, village_spot }
import ./map/sample { three_valleys }
import ./rules/clock { hour, opening }
import ./world { World }

fn stats_at(edit world: World, time: Int) -> Stats {
  world.advance_to(time)
  Stats.of(world.day, world.resort)
}

fn remove(edit world: World, name: Str, time: Int) {
  world.advance_to(time)
  world.rebuild(Plan { pieces: world.plan.pieces.filter(piece => piece.name != name) })
}

fn minutes(row: GuestRow) -> List<Text> {
  [row.skiing, row.riding, row.in_line, row.resting, row.stranded].map(it => it.text())
}

fn lift_named(stats: Stats, name: Str) -> LiftRow {
  stats.lifts.first_where(row => row.name == name) else panic("no such row")
}

fn figures(row: LiftRow) -> List<Text> {
  [row.rides, row.hours, row.average_wait, row.longest_wait].map(it => it.text())
}

test "the sample's first day has the ticket's figures, at 10:00 and in the evening" {
  set_time_limit(2m)
  var world = World(three_valleys())
  morning = stats_at(edit world, 10 * hour)
  expect morning.everyone.arrived == 24_313 and morning.everyone.no_run.text() == "1,393"
  expect morning.everyone.vertical.text() == "1,030"
  expect minutes(morning.everyone) == ["25", "14", "7", "5", "0"]
  busiest = morning.lifts[0]
  expect [busiest.name, busiest.rides.text(), busiest.average_wait.text()]
    == ["Sunrise", "11,952", "1.7"]

  evening = stats_at(edit world, 20 * hour)
  expect evening.everyone.vertical.text() == "6,480" and evening.everyone.no_run.text() == "0"
  expect minutes(evening.everyone) == ["165", "77", "98", "61", "0"]
  expect evening.abilities.map(row => row.vertical.text()) == ["5,000", "5,900", "7,050", "10,140"]
  expect evening.lifts.size == 18
  expect [0, 1, 17].map(k => evening.lifts[k].name) == ["Last Chair", "Homeward", "Eagle"]
  expect figures(evening.lifts[0]) == ["43,024", "6,850", "9.6", "38.3"]
  expect evening.lifts[0].last_boarding.map(time => clock.text(time)) == "16:34"
}

test "a day on which Last Chair is removed at noon has time spent stranded" {
  set_time_limit(2m)
  var world = World(three_valleys())
  remove(edit world, "Last Chair", 12 * hour)
  evening = stats_at(edit world, 20 * hour)
  expect world.day.guests.count(guest => guest.activity == :rescued) == 5858
  expect minutes(evening.everyone) == ["147", "69", "85", "52", "8"]

  gone = lift_named(evening, "Last Chair")
  expect evening.lifts.filter(row => row.is_removed) == [gone]
  expect gone.rides.text() == "17,330" and gone.average_wait.text() == "5.8"
  expect gone.last_boarding.map(time => clock.text(time)) == "12:07"
}

test "a lift that's drawn again between the same stations is one row, under its new name" {
  set_time_limit(2m)
  var world = World(three_valleys())
  remove(edit world, "Last Chair", 12 * hour)
  world.advance_to(13 * hour)
  var plan = copy world.plan
  plan.add(Piece {
    name: "Falcon",
    path: [Spot { x: 5800, y: 2150 }, Spot { x: 4770, y: 2020 }],
    lift: Lift {},
  })

  world.rebuild(plan)

  lifts = stats_at(edit world, 22 * hour).lifts
  expect lifts.size == 18 and not lifts.any(row => row.name == "Last Chair" or row.is_removed)
  first = lifts[0]
  expect [first.name, first.rides.text(), first.average_wait.text(), first.longest_wait.text()]
    == ["Falcon", "32,329", "9.3", "43.7"]
}

test "those who let their chairs go at Ibex add to its hours, and not to its rides" {
  set_time_limit(2m)
  var world = World(three_valleys())
  remove(edit world, "Silk", 11 * hour)
  id = world.resort.routes.find_where(route => route.piece.name == "Ibex") else panic("no Ibex")
  expect 146 == world.day.guests.count(guest => {
    guest.ability == :intermediate and guest.activity is :in_line(lift, _) and lift == id
  })

  ibex = lift_named(stats_at(edit world, 20 * hour), "Ibex")
  expect figures(ibex)[..2] == ["36,910", "1,137"]
  riders_ticks = world.day.logbook.links[id].waits.sum(waits => waits.ticks)
  expect Stat.hours(ibex.line_ticks - riders_ticks).text() == "11"
}

test "a lift that's removed keeps its row just if anyone has joined its line, even on that tick" {
  var world = World(three_valleys())
  world.advance_to(opening)
  id = totals.of_lines(world.day).find_where(line => line.waiting > 0) else panic("no line")
  joined = copy world.resort.routes[id].piece.name
  remove(edit world, joined, opening)
  remove(edit world, "Eagle", opening)

  // Nobody has spent any time in line yet, so the rows are in order of name.
  lifts = stats_at(edit world, opening).lifts
  names = three_valleys().pieces
    .filter(it => it.lift is not none and it.name != "Eagle")
    .map(it => it.name)
  expect lifts.map(row => row.name) == names.sorted()
  expect lifts.filter(row => row.is_removed).map(row => row.name) == [joined]
  expect lifts.all(row => figures(row) == ["0", "0", "–", "–"] and row.last_boarding is none)
}

test "with one lift and one run, most guests never ski" {
  set_time_limit(2m)
  top = Spot { x: 3650, y: 2300 }
  var world = World(Plan {
    pieces: [
      Piece { name: "Up", path: [village_spot, top], lift: Lift {} },
      Piece { name: "Down", path: paths.through([top.at(), village_spot.at()]) },
    ],
  })

  everyone = stats_at(edit world, 20 * hour).everyone
  expect everyone.no_run.text() == "25,841" and everyone.vertical.text() == "140"
  expect minutes(everyone) == ["4", "2", "13", "345", "0"]
}

test "before anyone has arrived, every average is a dash" {
  var world = World(three_valleys(), guests: 100)
  stats = stats_at(edit world, 8 * hour)
  for row in stats.abilities + [stats.everyone] {
    expect minutes(row) + [row.vertical.text(), row.no_run.text()]
      == List<Text>.filled(6, "–") + ["0"]
  }
}
