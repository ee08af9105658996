import ./helpers { with_chairs }
import ./map/paths { Path, Spot }
import ./map/plan { Lift, Piece, Plan, village_spot }
import ./map/sample { three_valleys }
import ./rules/clock { hour }

test "each ability's row has its own counts, on a day when some are late and some are rescued" {
  set_time_limit(2m)
  var world = World(with_chairs(three_valleys(), "Last Chair", :double), guests: 15_000)
  world.advance_to(15 * hour)
  world.rebuild(Plan { pieces: world.plan.pieces.filter(piece => piece.name != "Homeward") })
  world.advance_to(24 * hour)
  expect world.is_over()

  rows = Report.of(world).rows
  expect rows.map(it => it.ability) == ["Beginners", "Intermediates", "Advanced", "Experts"]
  for ability in Ability.all {
    var home = 0, late = 0, rescued = 0, last_back = 0
    for guest in world.day.guests {
      if guest.ability != ability { continue }
      if guest.activity == :home { home += 1 } else { rescued += 1 }
      if guest.was_late { late += 1 }
      last_back = max(last_back, guest.until)
    }

    // Only the weaker skiers need Homeward. Their counts all differ, so a swap would be seen.
    if ability is :beginner | :intermediate { expect Set.of([0, home, late, rescued]).size == 4 }

    shown = rows[Int(ability)]
    expect [shown.home, shown.late, shown.rescued]
      == [home, late, rescued].map(n => n.with_commas())
    expect shown.last_back == clock.text(last_back)
  }
}

test "the remarks name just the abilities that can't reach a run and get home" {
  pieces = three_valleys().pieces.filter(piece => piece.name is "Snowdrop" | "First Turns")
  expect remarks(World(Plan { pieces }, guests: 0)).is_empty()
  expect remarks(World(Plan { pieces: pieces[1..] }, guests: 0)).size == 4

  // A line straight down from the summit is black.
  path: Path = [village_spot, Spot { x: 3760, y: 640 }]
  lift = Piece { name: "Up", path, lift: Lift {} }
  run = Piece { name: "Down", path: paths.through(path.reversed().map(spot => spot.at())) }
  expect remarks(World(Plan { pieces: [lift, run] }, guests: 0))
    == ["Beginners", "Intermediates", "Advanced"].map(who => "{who} have no run to ski.")
}

test "the remark on the longest line has its minutes, its lift and its time" {
  set_time_limit(2m)
  var world = World(three_valleys()), longest = 0, joined = 0
  world.advance_to(15 * hour)
  while not world.is_over() {
    world.advance(1.0)
    for guest in world.day.guests {
      if guest.activity is :in_line(_, _) and guest.until - guest.since > longest {
        (longest, joined) = (guest.until - guest.since, guest.since)
      }
    }
  }

  minutes = (F64(longest) / F64(minute)).round().to_fixed(0)
  expect remarks(world)
    == ["The longest line was {minutes} min, for Last Chair at {clock.text(joined)}."]
}

type Crowding = Int where 300 <= it <= 900

test "the remark's minutes are the nearest to the longest that anyone waited" (guests: Crowding) {
  set_time_limit(4m)
  pieces = three_valleys().pieces.filter(piece => piece.name is "Snowdrop" | "First Turns")
  var world = World(with_chairs(Plan { pieces }, "Snowdrop", :double), guests: guests)
  world.advance_to(10 * hour)
  world.rebuild(Plan { pieces: pieces[1..] })
  world.advance_to(11 * hour)

  waited = world.day.logbook.links[0].longest_wait else panic("nobody rode")
  shown = remarks(world).last()?.words().list()[4].to_int() else panic("no minutes")
  expect -minute < 2 * (shown * minute - waited) <= minute
}
