// Adds up a day's logbook, as far as the tick that was played last. Nothing here is rounded.
import ./day { Day }
import ./grades { Ability }
import ./logbook { Spent }

// These are of the guests who have arrived.
pub data Totals { arrived: Int = 0, without_run: Int = 0, spent: Spent = Spent {} }

// Adds up the guests of one ability, or all of them if none is given.
pub fn Totals.of(day: Day, ability: Ability? = none) -> Totals {
  claim result.describes(day, range_list(0, day.guests.size), ability)
  claim if ability is none { result.spent.in_line == guests_ticks_in_line(day) }

  var totals = Totals {}
  for id, guest in day.guests {
    invariant totals.describes(day, range_list(0, id), ability)
    invariant if ability is none {
      totals.spent.in_line == range_list(0, id).sum(it => ticks_in_line(day, it))
    }

    if guest.activity is :expected or guest.ability != (ability else guest.ability) { continue }
    totals.add(day.spent(id), day.logbook.diaries[id].has_skied)
  }

  totals
}

fn Totals.add(edit self, spent: Spent, has_skied: Bool) {
  @arrived += 1
  if not has_skied { @without_run += 1 }
  @spent.skiing += spent.skiing
  @spent.riding += spent.riding
  @spent.in_line += spent.in_line
  @spent.resting += spent.resting
  @spent.stranded += spent.stranded
}

spec fn Totals.describes(self, day: Day, ids: [Int], ability: Ability?) -> Bool {
  @arrived == ids.count(id => is_counted(day, id, ability))
    and @without_run
      == ids.count(id => is_counted(day, id, ability) and not day.logbook.diaries[id].has_skied)
    and @spent.skiing == ids.sum(id => share(day, id, ability).skiing)
    and @spent.riding == ids.sum(id => share(day, id, ability).riding)
    and @spent.in_line == ids.sum(id => share(day, id, ability).in_line)
    and @spent.resting == ids.sum(id => share(day, id, ability).resting)
    and @spent.stranded == ids.sum(id => share(day, id, ability).stranded)
}

spec fn is_counted(day: Day, id: Int, ability: Ability?) -> Bool {
  day.guests[id].activity != :expected and (ability is none or ability == day.guests[id].ability)
}

spec fn share(day: Day, id: Int, ability: Ability?) -> Spent {
  if is_counted(day, id, ability) { day.spent(id) } else { Spent {} }
}

pub spec fn guests_ticks_in_line(day: Day) -> Int {
  range_list(0, day.guests.size).sum(id => ticks_in_line(day, id))
}

spec fn ticks_in_line(day: Day, id: Int) -> Int {
  guest = day.guests[id]
  so_far = if guest.activity is :in_line(_, _) { day.now - 1 - guest.since } else { 0 }
  day.logbook.diaries[id].spent.in_line + so_far
}

// All the time that has been spent in a line, and how many are in it now.
pub data LineTotals { ticks: Int, waiting: Size = 0 }

// These are by the links' numbers.
pub fn of_lines(day: Day) -> List<LineTotals> {
  claim result.size == day.timetable.links.size
  claim result.sum(line => line.ticks) == guests_ticks_in_line(day)
  claim every link, line in result {
    line.waiting == day.guests.count(guest => guest.activity is :in_line(id, _) and id == link)
  }

  var lines = day.logbook.links.map(log => LineTotals { ticks: log.line_ticks })
  for at, guest in day.guests {
    invariant lines.sum(line => line.ticks)
      == range_list(0, at).sum(id => ticks_in_line(day, id))
        + day.logbook.diaries[at..].sum(diary => diary.spent.in_line)

    if guest.activity is :in_line(lift, _) {
      lines[lift].ticks += day.now - 1 - guest.since
      lines[lift].waiting += 1
    }
  }

  lines
}
