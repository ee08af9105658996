// Adds up a day's logbook, as far as the tick that was played last. Nothing here is rounded.
import ./day { Day }
import ./grades { Ability }
import ./logbook { Spent }

// These are of the guests who have arrived.
pub data Totals { arrived: Int = 0, without_run: Int = 0, spent: Spent = Spent {} }

// Adds up the guests of one ability, or all of them if none is given.
pub fn Totals.of(day: Day, ability: Ability? = none) -> Totals {
  var totals = Totals {}
  for id, guest in day.guests {
    if guest.activity is :expected or guest.ability != (ability else guest.ability) { continue }
    totals.add(day.spent(id), day.logbook.diaries[id].has_skied)
  }

  totals
}

fn Totals.add(edit self, spent: Spent, has_skied: Bool) {
  @arrived += 1
  if not has_skied { @without_run += 1 }
  @spent.skiing += spent.skiing
  @spent.riding += spent.riding
  @spent.in_line += spent.in_line
  @spent.resting += spent.resting
  @spent.stranded += spent.stranded
}

// All the time that has been spent in a line, and how many are in it now.
pub data LineTotals { ticks: Int, waiting: Size = 0 }

// These are by the links' numbers.
pub fn of_lines(day: Day) -> List<LineTotals> {
  var lines = day.logbook.links.map(log => LineTotals { ticks: log.line_ticks })
  for guest in day.guests {
    if guest.activity is :in_line(lift, _) {
      lines[lift].ticks += day.now - 1 - guest.since
      lines[lift].waiting += 1
    }
  }

  lines
}
