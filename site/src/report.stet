// A day's report: how good it was for the guests, and where they stood in line. This is what the
// Report button shows.
import fields
import ./map/paths { Path }
import ./map/resort { Resort, Route }
import ./rules/clock { hour, opening }
import ./rules/day { Day }
import ./rules/grades { Ability }
import ./rules/logbook { LinkLog, Waits }
import ./rules/totals { Totals }
import ./stat { Stat }

// `no_run` is a count, and the other figures are averages of those who have arrived.
pub data GuestRow {
  who: Text,
  arrived: Int,
  no_run: Stat,
  vertical: Stat,
  skiing: Stat,
  riding: Stat,
  in_line: Stat,
  resting: Stat,
  stranded: Stat,
}

pub GuestRow is fields.Fields

// `line_ticks` is the time that `hours` shows, before it's rounded.
pub data LiftRow {
  stations: Path,
  name: Text,
  is_removed: Bool,
  is_new: Bool = false,
  line_ticks: Int,
  rides: Stat,
  hours: Stat,
  average_wait: Stat,
  longest_wait: Stat,
  last_boarding: Int?,
}

pub LiftRow is fields.Fields

pub data Report {
  abilities: List<GuestRow>,
  everyone: GuestRow,
  lifts: List<LiftRow>,
  is_compared: Bool = false,
}

pub fn Report.of(day: Day, resort: Resort) -> Report {
  proved require resort.routes.size == day.timetable.links.size

  // Before rounding, the lifts' time in line adds up to the guests'.
  claim result.lifts.sum(row => row.line_ticks) == Totals.of(day).spent.in_line
  claim result.everyone.in_line
    == Stat.minutes(Totals.of(day).spent.in_line, result.everyone.arrived)

  drops = total_drops(day, resort)
  Report {
    abilities: Ability.all.map(
      it => guest_row(it.label, Totals.of(day, ability: it), drops[Int(it)])
    ),
    everyone: guest_row("Everyone", Totals.of(day), drops.sum()),
    lifts: lift_rows(day, resort),
  }
}

pub fn Report.compare_with(edit self, yesterday: Report) {
  @is_compared = true
  @everyone.compare_with(yesterday.everyone)
  for edit row in @lifts {
    if yesterday.lifts.first_where(it => it.stations == row.stations) is some(before) {
      row.average_wait.compare_with(before.average_wait)
    } else {
      row.is_new = true
    }
  }
}

fn GuestRow.compare_with(edit self, before: GuestRow) {
  @no_run.compare_with(before.no_run)
  @vertical.compare_with(before.vertical)
  @skiing.compare_with(before.skiing)
  @riding.compare_with(before.riding)
  @in_line.compare_with(before.in_line)
  @resting.compare_with(before.resting)
  @stranded.compare_with(before.stranded)
}

// For each ability, the millimeters that its guests have set off down.
fn total_drops(day: Day, resort: Resort) -> List<Int> {
  var drops = List.filled(Ability.all.size, 0)
  for id, route in resort.routes {
    meters = F64(route.piece.start().height()) - F64(route.piece.end().height())
    drop = (meters * 1000.0).round().to_int() else panic("every place has a height")
    for level, count in day.logbook.links[id].descents { drops[level] += count * drop }
  }

  drops
}

fn guest_row(who: Str, sums: Totals, millimeters: Int) -> GuestRow {
  (arrived, spent) = (sums.arrived, sums.spent)
  GuestRow {
    who,
    arrived,
    no_run: Stat.count(sums.without_run),
    vertical: Stat.vertical(millimeters, arrived),
    skiing: Stat.minutes(spent.skiing, arrived),
    riding: Stat.minutes(spent.riding, arrived),
    in_line: Stat.minutes(spent.in_line, arrived),
    resting: Stat.minutes(spent.resting, arrived),
    stranded: Stat.minutes(spent.stranded, arrived),
  }
}

// A lift keeps its number all day, and its route has its latest name.
fn lift_rows(day: Day, resort: Resort) -> List<LiftRow> {
  proved require resort.routes.size == day.timetable.links.size
  claim result.sum(row => row.line_ticks) == totals.guests_ticks_in_line(day)
  claim every k in 1..result.size { result[k - 1].line_ticks >= result[k].line_ticks }

  lines = totals.of_lines(day)
  var rows = List<LiftRow>()
  for id, route in resort.routes {
    invariant rows.sum(row => row.line_ticks) == lines[..id].sum(line => line.ticks)

    // Someone who has only just joined a line has spent no time in it yet.
    had_anyone = lines[id].ticks != 0 or lines[id].waiting > 0
    if route.is_standing_lift() or had_anyone {
      rows.push(lift_row(route, day.logbook.links[id], lines[id].ticks))
    }
  }

  rows.sort_by(row => (-row.line_ticks, row.name[..]))
  rows
}

fn lift_row(route: Route, log: LinkLog, line_ticks: Int) -> LiftRow {
  rides = log.waits.sum(waits => waits.rides)
  LiftRow {
    stations: route.piece.path,
    name: route.piece.name,
    is_removed: route.status is :gone,
    line_ticks,
    rides: Stat.count(rides),
    hours: Stat.hours(line_ticks),
    average_wait: Stat.wait(log.waits.sum(waits => waits.ticks), rides),
    longest_wait: if log.longest_wait is some(ticks) {
      Stat.wait(ticks, 1)
    } else {
      Stat { shown: none }
    },
    last_boarding: log.last_boarding,
  }
}

// The average wait of the riders who joined a line in the hour from `start`.
pub data HourlyWait { start: Int, wait: Stat }

// From the hour of opening to the last in which any rider joined.
pub fn waits_by_hour(logged: [Waits]) -> List<HourlyWait> {
  var hours = List<HourlyWait>()
  for k in opening / hour..logged.size {
    hours.push(HourlyWait { start: k * hour, wait: Stat.wait(logged[k].ticks, logged[k].rides) })
  }

  hours
}
