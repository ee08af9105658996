import ./helpers/edits { Editor, ForwardEdit }
import ./helpers/plans { route_named, up_and_down, with_chairs, with_lift, without }
import ./map/paths { Spot }
import ./map/plan { Lift, Plan }
import ./map/sample { three_valleys }
import ./rules/clock { hour, minute, opening }
import ./rules/guests { Guest }
import ./world { World }

fn report_at(edit world: World, time: Int) -> Report {
  world.advance_to(time)
  world.report()
}

fn remove_at(edit world: World, name: Str, time: Int) {
  world.advance_to(time)
  world.rebuild(without(world.plan, name))
}

fn minutes(row: GuestRow) -> List<Text> {
  [row.skiing, row.riding, row.in_line, row.resting, row.stranded].map(it => it.text())
}

fn lift_named(report: Report, name: Str) -> LiftRow {
  report.lifts.first_where(row => row.name == name) else panic("no such row")
}

fn figures(row: LiftRow) -> List<Text> {
  [row.rides, row.hours, row.average_wait, row.longest_wait].map(it => it.text())
}

test "on the sample's first day, Sunrise is the busiest lift at 10:00, and Last Chair by evening" {
  set_time_limit(2m)
  var world = World(three_valleys())
  morning = report_at(edit world, 10 * hour)
  expect morning.everyone.arrived == 24_313 and morning.everyone.no_run.text() == "1,393"
  expect morning.everyone.vertical.text() == "1,030"
  expect minutes(morning.everyone) == ["25", "14", "7", "5", "0"]
  busiest = morning.lifts[0]
  expect [busiest.name, busiest.rides.text(), busiest.average_wait.text()]
    == ["Sunrise", "11,952", "1.7"]

  evening = report_at(edit world, 20 * hour)
  expect evening.everyone.vertical.text() == "6,480" and evening.everyone.no_run.text() == "0"
  expect minutes(evening.everyone) == ["165", "77", "97", "61", "0"]
  expect evening.abilities.map(row => row.vertical.text()) == ["5,000", "5,900", "7,050", "10,130"]
  expect evening.lifts.size == 18
  expect [0, 1, 17].map(k => evening.lifts[k].name) == ["Last Chair", "Homeward", "Eagle"]
  expect figures(evening.lifts[0]) == ["42,122", "6,096", "8.7", "30.0"]
  expect evening.lifts[0].last_boarding.map(time => clock.text(time)) == "16:25"
}

test "a day on which Last Chair is removed at noon has time spent stranded" {
  set_time_limit(2m)
  var world = World(three_valleys())
  remove_at(edit world, "Last Chair", 12 * hour)
  evening = report_at(edit world, 20 * hour)
  expect world.day.guests.count(guest => guest.activity == :rescued) == 5858
  expect minutes(evening.everyone) == ["147", "69", "85", "52", "8"]

  gone = lift_named(evening, "Last Chair")
  expect evening.lifts.filter(row => row.is_removed) == [gone]
  expect gone.rides.text() == "17,330" and gone.average_wait.text() == "5.8"
  expect gone.last_boarding.map(time => clock.text(time)) == "12:07"
}

test "a lift that's drawn again between the same stations is one row, under its new name" {
  set_time_limit(2m)
  var world = World(three_valleys())
  remove_at(edit world, "Last Chair", 12 * hour)
  world.advance_to(13 * hour)
  world.rebuild(with_lift(world.plan, Spot { x: 4770, y: 2020 }, from: Spot { x: 5800, y: 2150 }))

  lifts = report_at(edit world, 22 * hour).lifts
  expect lifts.size == 18 and not lifts.any(row => row.name == "Last Chair" or row.is_removed)
  first = lifts[0]
  expect [first.name, first.rides.text(), first.average_wait.text(), first.longest_wait.text()]
    == ["Falcon", "31,701", "8.4", "35.4"]
}

test "those who let their chairs go at Ibex add to its hours, and not to its rides" {
  set_time_limit(2m)
  var world = World(three_valleys())
  remove_at(edit world, "Silk", 11 * hour)
  id = route_named(world, "Ibex")
  expect 146 == world.day.guests.count(guest => {
    guest.ability == :intermediate and guest.activity is :in_line(lift, _) and lift == id
  })

  ibex = lift_named(report_at(edit world, 20 * hour), "Ibex")
  expect figures(ibex)[..2] == ["37,239", "1,142"]
  riders_ticks = world.day.logbook.links[id].waits.sum(waits => waits.ticks)
  expect Stat.hours(ibex.line_ticks - riders_ticks).text() == "11"
}

test "a lift that's removed keeps its row just if anyone has joined its line, even on that tick" {
  var world = World(three_valleys())
  world.advance_to(opening)
  id = totals.of_lines(world.day).find_where(line => line.waiting > 0) else panic("no line")
  joined = copy world.resort.routes[id].piece.name
  remove_at(edit world, joined, opening)
  remove_at(edit world, "Eagle", opening)

  // Nobody has spent any time in line yet, so the rows are in order of name.
  lifts = report_at(edit world, opening).lifts
  names =
    without(three_valleys(), "Eagle").pieces.filter(it => it.lift is not none).map(it => it.name)
  expect lifts.map(row => row.name) == names.sorted()
  expect lifts.filter(row => row.is_removed).map(row => row.name) == [joined]
  expect lifts.all(row => figures(row) == ["0", "0", "–", "–"] and row.last_boarding is none)
}

test "with one lift and one run, most guests never ski" {
  set_time_limit(2m)
  var world = World(up_and_down(Spot { x: 3650, y: 2300 }))
  everyone = report_at(edit world, 20 * hour).everyone
  expect everyone.no_run.text() == "25,841" and everyone.vertical.text() == "140"
  expect minutes(everyone) == ["4", "2", "13", "345", "0"]
}

test "before anyone has arrived, every average is a dash" {
  var world = World(three_valleys(), guests: 100)
  report = report_at(edit world, 8 * hour)
  for row in report.abilities + [report.everyone] {
    expect minutes(row) + [row.vertical.text(), row.no_run.text()]
      == List<Text>.filled(6, "–") + ["0"]
  }
}

fn changes(row: GuestRow) -> List<Text> {
  [
    row.no_run,
    row.vertical,
    row.skiing,
    row.riding,
    row.in_line,
    row.resting,
    row.stranded,
  ].filter_map(it => it.change_text())
}

fn compares_nothing(report: Report) -> Bool {
  changes(report.everyone).is_empty()
    and report.lifts.all(row => row.average_wait.change is none and not row.is_new)
}

test "making Last Chair a gondola helps on the next day, and leaves the first day's report alone" {
  set_time_limit(2m)
  var world = World(three_valleys())
  first = report_at(edit world, 20 * hour)
  expect compares_nothing(first)
  world.rebuild(with_chairs(world.plan, "Last Chair", :gondola))
  expect world.report() == first

  world.start_next_day()
  expect compares_nothing(report_at(edit world, 16 * hour))
  second = report_at(edit world, 20 * hour)
  (vertical, in_line) = (second.everyone.vertical, second.everyone.in_line)
  expect vertical.text() == "6,590" and vertical.change_text() == "up 110"
  expect in_line.text() == "91" and in_line.change_text() == "down 6"
  expect changes(second.everyone).size == 7 and second.abilities.all(row => changes(row).is_empty())
  expect second.lifts[..2].map(
    row => "{row.name} {row.average_wait.text()} {row.average_wait.change_text() else ""}"
  ) == ["Homeward 4.8 down 0.1", "Last Chair 4.9 down 3.8"]
  expect second.lifts[1].rides.text() == "59,408"
}

test "lifts are matched with yesterday's by their stations, and not by name or number" {
  var world = World(small_resort(), guests: 800)
  first = report_at(edit world, 20 * hour)

  // Snowdrop gets another name, Sunrise another top, and Last Chair is stopped.
  var plan = Plan { pieces: world.plan.pieces.reversed() }
  for edit piece in plan.pieces {
    if piece.name == "Snowdrop" { piece.name = "Falcon" }
    if piece.name == "Sunrise" { piece.path[1] = Spot { x: 4130, y: 1960 } }
    if piece.name == "Last Chair" { piece.lift = Lift { is_running: false } }
  }

  world.rebuild(plan)
  expect world.report() == first
  world.advance_to(31 * hour)
  second = report_at(edit world, 20 * hour)
  expect second.lifts.filter(row => row.is_new).map(row => row.name) == ["Sunrise"]
  expect second.lifts.filter(row => row.average_wait.change is not none).map(row => row.name)
    == ["Falcon"]
  (now, before) =
    (lift_named(second, "Falcon").average_wait, lift_named(first, "Snowdrop").average_wait)
  expect now.change == (now.shown else 0) - (before.shown else 0)
}

test "the first day of a cleared mountain is compared with nothing, and the next one is" {
  set_time_limit(2m)
  var world = World(three_valleys())
  world.advance_to(20 * hour)
  world.rebuild(Plan {})
  world.start_afresh()
  second = report_at(edit world, 20 * hour)
  expect world.day_number == 2 and compares_nothing(second) and second.lifts.is_empty()
  expect second.everyone.no_run.text() == "30,000" and second.everyone.vertical.text() == "0"
  expect minutes(second.everyone) == ["0", "0", "0", "362", "0"]

  world.advance_to(31 * hour)
  expect changes(report_at(edit world, 20 * hour).everyone).size == 7
}

// README.md gives these limits, which were measured over 30 days.
test "the sample varies little from day to day if it's left alone" {
  set_time_limit(4m)
  var world = World(three_valleys())
  world.play_to_evening()
  for _ in 0..3 {
    world.play_to_evening()
    report = world.report()
    row = report.everyone
    expect row.no_run.change == 0 and row.vertical.change is some(-10..=10)
    for it in [row.skiing, row.riding, row.in_line, row.resting, row.stranded] {
      expect it.change is some(-1..=1)
    }

    for lift in report.lifts { expect lift.average_wait.change is some(-3..=3) }
  }
}

// A plain model of the report, which looks at every guest on every tick and knows lifts by where
// they stand. `ticks` is by the five headings, and each ride is when it was joined and boarded.
type Watched { guest: Guest, ticks: [Int; 5] = [0; 5], runs: Int = 0, meters: F64 = 0.0 }
type WatchedLine { ticks: Int = 0, rides: List<(Int, Int)> = [] }
type Watcher { guests: List<Watched>, lines: Map<Path, WatchedLine> = Map() }

fn Watcher.play_tick(edit self, edit world: World) {
  now = world.day.now
  world.advance_to(now)
  routes = world.resort.routes
  for id, guest in world.day.guests {
    edit seen = @guests[id]
    match seen.guest.activity {
      :skiing(_) => seen.ticks[0] += 1
      :riding(_, _) => seen.ticks[1] += 1
      :in_line(lift, _) => {
        seen.ticks[2] += 1
        edit line = @lines.get_or_insert(routes[lift].piece.path, WatchedLine {})
        line.ticks += 1
        if guest.activity is :riding(_, _) { line.rides.push((seen.guest.since, now)) }
      }
      :resting => seen.ticks[3] += 1
      :stranded => seen.ticks[4] += 1
      else => {}
    }

    if guest.since == now and guest.activity is :skiing(run) {
      seen.runs += 1
      seen.meters += F64(routes[run].piece.start().height() - routes[run].piece.end().height())
    }

    if guest.since == now and guest.activity is :in_line(lift, _) {
      _ = @lines.get_or_insert(routes[lift].piece.path, WatchedLine {})
    }

    seen.guest = guest
  }
}

fn nearest(total: Int, divisor: Int) -> Int? {
  if divisor == 0 { none } else { (F64(total) / F64(divisor) + 0.5).floor().to_int() }
}

fn expect_guests(row: GuestRow, guests: [Watched]) {
  arrived = guests.filter(it => it.guest.activity != :expected)
  expect row.arrived == arrived.size and row.no_run.shown == arrived.count(it => it.runs == 0)
  for k, figure in [row.skiing, row.riding, row.in_line, row.resting, row.stranded] {
    expect figure.shown == nearest(arrived.sum(it => it.ticks[k]), arrived.size * 12)
  }

  var meters = 0.0
  for it in arrived { meters += it.meters }
  expect (row.vertical.shown is none) == arrived.is_empty()
  if row.vertical.shown is some(shown) {
    expect shown % 10 == 0 and (F64(shown) - meters / F64(arrived.size)).abs() < 5.02
  }
}

fn Watcher.expect_report(self, world: World) {
  report = Report.of(world.day, world.resort)
  expect_guests(report.everyone, @guests)
  for k, row in report.abilities {
    expect_guests(row, @guests.filter(it => Int(it.guest.ability) == k))
  }

  standing = world.plan.pieces.filter(piece => piece.lift is not none).map(piece => piece.path)
  listed = Set.of(standing + @lines.keys())
  expect report.lifts.size == listed.size
    and Set.of(report.lifts.map(row => row.stations)) == listed
  for row in report.lifts {
    line = @lines.get(row.stations) else WatchedLine {}
    waits = line.rides.map(((joined, boarded)) => boarded - joined)
    expect row.is_removed == not standing.has(row.stations)
    expect row.line_ticks == line.ticks and row.hours.shown == nearest(line.ticks, 720)
    expect row.rides.shown == waits.size
    expect row.average_wait.shown == nearest(waits.sum() * 10, waits.size * 12)
    expect row.longest_wait.shown == nearest((waits.max() else 0) * 10, min(waits.size, 1) * 12)
    expect row.last_boarding == line.rides.map(ride => ride.1).max()

    id = world.resort.routes.find_where(
      it => it.piece.lift is not none and it.piece.path == row.stations
    ) else panic("no route")
    chart = waits_by_hour(world.day.logbook.links[id].waits)
    expect line.rides.all(ride => chart.any(it => it.start <= ride.0 < it.start + hour))
    for bar in chart {
      rides = line.rides.filter(ride => bar.start <= ride.0 < bar.start + hour)
      expect bar.wait.shown == nearest(rides.sum(ride => ride.1 - ride.0) * 10, rides.size * 12)
    }
  }
}

// Its lines are long even with few guests, and most of its pieces are someone's only way home.
fn small_resort() -> Plan {
  var plan = Plan {
    pieces: three_valleys().pieces.filter(piece => {
      piece.name is "Snowdrop" | "First Turns" | "Sunrise" | "Plunge" | "Balcony" | "Gentian"
        | "Panorama" | "Last Chair"
    }),
  }

  for name in ["Snowdrop", "Sunrise", "Last Chair"] { plan = with_chairs(plan, name, :double) }
  plan
}

data Turn { minutes: u8, change: ForwardEdit }
type Turns = List<Turn> where it.size <= 6

test "however the resort changes, the report is what watching every tick would give" (
  turns: Turns,
) {
  set_time_limit(4m)
  var world = World(small_resort(), guests: 800), time = 9 * hour + 30 * minute
  var watcher = Watcher { guests: world.day.guests.map(guest => Watched { guest }) }
  var editor = Editor(small_resort())
  for turn in turns {
    time += Int(turn.minutes) % 50 * minute
    while world.day.now <= time and not world.is_over() { watcher.play_tick(edit world) }
    editor.apply(turn.change)
    world.rebuild(editor.plan)
    watcher.expect_report(world)
  }

  while not world.is_over() { watcher.play_tick(edit world) }
  watcher.expect_report(world)
}
