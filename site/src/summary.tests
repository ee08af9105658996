import ./helpers/plans { nursery_slope, up_and_down, with_chairs, without }
import ./map/paths { Spot }
import ./map/sample { three_valleys }
import ./rules/clock { hour }

test "each ability's row has its own counts, on a day when some are late and some are rescued" {
  set_time_limit(2m)
  var world = World(with_chairs(three_valleys(), "Last Chair", :double), guests: 15_000)
  world.advance_to(15 * hour)
  world.rebuild(without(world.plan, "Homeward"))
  world.advance_to(24 * hour)
  expect world.is_over()

  rows = Summary.of(world).rows
  expect rows.map(it => it.ability) == ["Beginners", "Intermediates", "Advanced", "Experts"]
  for ability in Ability.all {
    var home = 0, late = 0, rescued = 0, last_back = 0
    for guest in world.day.guests {
      if guest.ability != ability { continue }
      if guest.activity == :home { home += 1 } else { rescued += 1 }
      if guest.was_late { late += 1 }
      last_back = max(last_back, guest.until)
    }

    // Only the weaker skiers need Homeward. Their counts all differ, so a swap would be seen.
    if ability is :beginner | :intermediate { expect Set.of([0, home, late, rescued]).size == 4 }

    shown = rows[Int(ability)]
    expect [shown.home, shown.late, shown.rescued]
      == [home, late, rescued].map(n => n.with_commas())
    expect shown.last_back == clock.text(last_back)
  }
}

test "the remarks name just the abilities that can't reach a run and get home" {
  expect remarks(World(nursery_slope(), guests: 0)).is_empty()
  expect remarks(World(without(nursery_slope(), "Snowdrop"), guests: 0)).size == 4

  // A line straight down from the summit is black.
  expect remarks(World(up_and_down(Spot { x: 3760, y: 640 }), guests: 0))
    == ["Beginners", "Intermediates", "Advanced"].map(who => "{who} have no run to ski.")
}

test "the remark on the longest line has its minutes, its lift and its time" {
  set_time_limit(2m)
  var world = World(three_valleys()), longest = 0, joined = 0
  world.advance_to(15 * hour)
  while not world.is_over() {
    world.advance(1.0)
    for guest in world.day.guests {
      if guest.activity is :in_line(_, _) and guest.until - guest.since > longest {
        (longest, joined) = (guest.until - guest.since, guest.since)
      }
    }
  }

  minutes = (F64(longest) / F64(minute)).round().to_fixed(0)
  expect remarks(world)
    == ["The longest line was {minutes} min, for Last Chair at {clock.text(joined)}."]
}

test "the remark gives the longest line to the nearest minute, with halves going up" {
  for (minutes, seconds, shown) in [(18, 40, 19), (18, 30, 19), (18, 25, 18), (1250, 0, 1250)] {
    line = LongestLine { ticks: minutes * minute + seconds / 5, joined: 15 * hour }
    expect remark_on(line, Resort(nursery_slope()))
      == "The longest line was {shown} min, for Snowdrop at 15:00."
  }
}

type Crowding = Int where 300 <= it <= 900

test "the remark's minutes are the nearest to the longest that anyone waited" (guests: Crowding) {
  set_time_limit(4m)
  var world = World(with_chairs(nursery_slope(), "Snowdrop", :double), guests: guests)
  world.advance_to(10 * hour)
  world.rebuild(without(world.plan, "Snowdrop"))
  world.advance_to(11 * hour)

  waited = world.day.logbook.links[0].longest_wait else panic("nobody rode")
  shown = remarks(world).last()?.words().list()[4].to_int() else panic("no minutes")
  expect -minute < 2 * (shown * minute - waited) <= minute
}

test "the day's longest line counts the wait for a lift's old chairs as well as its new ones" {
  set_time_limit(2m)
  var world = World(three_valleys())
  world.advance_to(15 * hour + 40 * minute)
  world.rebuild(with_chairs(world.plan, "Last Chair", :double))
  world.advance_to(15 * hour + 45 * minute)
  lift = world.resort.routes[world.day.logbook.longest_line.lift].piece
  newcomers = world.day.guests.count(guest => {
    :in_line(route, _) = guest.activity else return false
    world.resort.routes[route].piece.path == lift.path and guest.since > 15 * hour + 40 * minute
  })

  // The old line takes 342 chairs, of which 60 have left.
  expect lift.name == "Last Chair"
  expect world.day.logbook.longest_line.ticks == 282 + newcomers.ceil_div(2)
}

test "the longest line counts those who let their chairs go, and a lift's longest wait doesn't" {
  set_time_limit(2m)
  var world = World(nursery_slope())
  world.advance_to(8 * hour + 33 * minute)
  world.rebuild(without(world.plan, "First Turns"))
  world.play_to_evening()
  card = Summary.of(world)
  expect card.verdict == "184 had to be rescued"
  expect card.remarks.last() == "The longest line was 12 min, for Snowdrop at 8:32."
  expect card.report.lifts.map(row => "{row.name} {row.rides.text()} {row.longest_wait.text()}")
    == ["Snowdrop 216 2.5"]
}
