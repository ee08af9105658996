// The ways home that have no long line, going by the lines as they stand.
import ./clock { minute, no_time, sweep }
import ./grades { Ability }
import ./lines { Line }
import ./links { Link, village }
import ./timetable { Timetable, can_get_home, is_exact }

// `timetable` has the last safe departures that there would be if each lift with a long line were
// stopped. `were_long` says which lines were long when it was worked out.
pub type ShortWays { pub readonly timetable: Timetable, were_long: List<Bool> }

pub fn ShortWays.new(links: [Link], lines: [Line], now: Int) -> ShortWays {
  proved require links.size == lines.size
  claim result.is_up_to_date(links, lines, now)

  ShortWays {
    timetable: Timetable(
      List.filled_by(links.size, id => stopped_if_long(links[id], lines[id], now))
    ),
    were_long: lines.map(line => line.is_long(now)),
  }
}

// A timetable takes a while to work out, so that's only done once a line has become long, or short.
pub fn ShortWays.watch_line(edit self, lift: Size, links: [Link], lines: [Line], now: Int) {
  proved require links.size == lines.size

  if lines[lift].is_long(now) != @were_long[lift] { self = ShortWays(links, lines, now) }
}

pub fn ShortWays.watch_all_lines(edit self, links: [Link], lines: [Line], now: Int) {
  proved require @is_up_to_date(links, lines, now - 1)
  claim @is_up_to_date(links, lines, now)

  for lift in 0..lines.size {
    invariant identical(self, old self) or @is_up_to_date(links, lines, now)
    invariant every done in 0..lift { @were_long[done] == lines[done].is_long(now) }

    @watch_line(lift, links, lines, now)
  }
}

fn stopped_if_long(link: Link, line: Line, now: Int) -> Link {
  is_running_lift = link.way is :lift(_) and link.closes > no_time
  if is_running_lift and line.is_long(now) { Link { ..link, closes: no_time } } else { link }
}

pub spec fn ShortWays.is_up_to_date(self, links: [Link], lines: [Line], now: Int) -> Bool {
  is_current(@timetable, links, lines, now)
    and @were_long.size == lines.size
    and every id, line in lines { @were_long[id] == (line.chair - now > 15 * minute) }
}

// Whether a guest who joined now would wait for over 15 minutes.
spec fn has_long_line(link: Link, line: Line, now: Int) -> Bool {
  link.way is :lift(_) and line.chair - now > 15 * minute
}

// This is a way home, as `can_get_home` has it, on which no line is long now.
pub spec fn has_short_way(
  links: [Link],
  lines: [Line],
  now: Int,
  ability: Ability,
  junction: Int,
  time: Int,
) -> Bool {
  decreases sweep - time

  if time > sweep { return false }
  junction == village or any id, link in links {
    id < lines.size
      and not has_long_line(link, lines[id], now)
      and link.from == junction
      and link.suits(ability)
      and time <= link.closes
      and has_short_way(links, lines, now, ability, link.to, time + link.allowed_ticks(ability))
  }
}

// Whether a timetable leaves out just the lines that are long now.
pub spec fn is_current(short: Timetable, links: [Link], lines: [Line], now: Int) -> Bool {
  short.links.size == links.size == lines.size and every id, link in links {
    if link.closes > no_time and has_long_line(link, lines[id], now) {
      short.links[id] == Link { ..link, closes: no_time }
    } else {
      short.links[id] == link
    }
  }
}

// There's a way home with no long line up to such a departure, and none after it.
pub proof fn is_exact_for_short_ways(
  short: Timetable,
  links: [Link],
  lines: [Line],
  now: Int,
  ability: Ability,
  junction: Int,
  time: Int,
) {
  require time >= 0 and is_current(short, links, lines, now)
  decreases sweep - time
  claim has_short_way(links, lines, now, ability, junction, time)
    == can_get_home(short.links, ability, junction, time)
  claim has_short_way(links, lines, now, ability, junction, time)
    == (time <= short.last_departure(ability, junction))

  is_exact(short, ability, junction, time)
  if time <= sweep {
    prove every link in links {
      has_short_way(links, lines, now, ability, link.to, time + link.allowed_ticks(ability))
        == can_get_home(short.links, ability, link.to, time + link.allowed_ticks(ability))
    } by {
      is_exact_for_short_ways(
        short,
        links,
        lines,
        now,
        ability,
        link.to,
        time + link.allowed_ticks(ability),
      )
    }
  }
}

// The same, of all junctions and times at once.
pub proof fn has_every_short_way(
  short: Timetable,
  links: [Link],
  lines: [Line],
  now: Int,
  ability: Ability,
) {
  require is_current(short, links, lines, now)
  claim every junction: Int {
    every time: Int {
      time < 0
        or has_short_way(links, lines, now, ability, junction, time)
          == (time <= short.last_departure(ability, junction))
    }
  } by {
    if time >= 0 {
      is_exact_for_short_ways(short, links, lines, now, ability, junction, time)
    }
  }
}
