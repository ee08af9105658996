// What's promised about a guest, and about each turn that they take. None of this runs.
// `Guest.next` and `Day` claim it of the code that does.
part of guests

pub spec fn Guest.has_chair(self, lift: Int, chair: Int) -> Bool {
  match @activity {
    :in_line(id, seat) | :riding(id, seat) => id == lift and seat.chair == chair
    else => false
  }
}

// Whether the guest would board ahead of someone who joined the same line on an earlier tick.
pub spec fn Guest.overtakes(self, other: Guest) -> Bool {
  @activity is :in_line(lift, seat)
    and other.activity is :in_line(other_lift, other_seat)
    and lift == other_lift
    and @since > other.since
    and seat.chair < other_seat.chair
}

// A skier is on a run, and a passenger is on a lift and keeps to their chair's times.
pub spec fn Guest.belongs_on(self, links: [Link]) -> Bool {
  match @activity {
    :skiing(id) => id < links.size and links[id].way is :run(_)
    :in_line(id, seat) => id < links.size and links[id].way is :lift(_) and @until == seat.chair
    :riding(id, _) => id < links.size and links[id].way is :lift(_)
    else => true
  }
}

// When the guest reaches their junction. Someone in a line still has the ride to come.
pub spec fn Guest.arrival(self, links: [Link]) -> Int {
  if @activity is :in_line(id, _) and id < links.size {
    @until + links[id].ride_ticks()
  } else {
    @until
  }
}

// Nothing is held for a guest who isn't counted as late, and they're back by the sweep.
pub spec fn Guest.keeps_time(self, links: [Link]) -> Bool {
  (@activity is not :home or (@junction == village and @since == @until))
    and @excused <= @arrival(links)
    and (@was_late or (@excused == 0 and (@junction != village or @arrival(links) <= sweep)))
}

// Whether the guest will reach their junction by its last safe departure, or has an excuse.
pub spec fn Guest.is_safe(self, timetable: Timetable) -> Bool {
  last_departure = timetable.last_departure(@ability, @junction)
  if last_departure == no_time { return false }
  deadline = last_departure + @excused
  match @activity {
    :stranded | :rescued => false
    :in_line(id, _) =>
      id < timetable.links.size and @until + timetable.links[id].ride_ticks() <= deadline
    else => @until <= deadline
  }
}

// Whether a change to the resort calls for the guest to stop what they're doing sooner than
// planned.
pub spec fn Guest.has_change_to_heed(self, now: Int, timetable: Timetable) -> Bool {
  @can_be_freed(now, timetable) or @rests_too_long(now, timetable)
}

pub spec fn Guest.heeding_any_change(self, now: Int, timetable: Timetable) -> Guest {
  if @can_be_freed(now, timetable) {
    @freed(now)
  } else if @rests_too_long(now, timetable) {
    Guest { ..self, until: @latest_rest(now, timetable) }
  } else {
    self
  }
}

// What holds of every turn that a guest takes.
pub spec fn Guest.may_become(self, next: Guest, timetable: Timetable) -> Bool {
  gets_ride_or_rescue = if @activity is :in_line(lift, seat) {
    if lift < timetable.links.size and @should_leave_line(timetable.links[lift], timetable) {
      next.activity is :resting and next.junction == timetable.links[lift].from
    } else {
      next.activity == :riding(lift, seat) and next.junction == @junction
    }
  } else if @activity is :stranded {
    next.activity is :rescued
  } else {
    next.activity is not :riding(_, _) | :rescued
  }

  heads_somewhere_safe = match next.activity {
    :skiing(id) | :in_line(id, _) => id < timetable.links.size
      and next.junction == timetable.links[id].to
      and timetable.links[id].admits(@ability, @junction, @until - @excused)
      and timetable.links[id].closes != no_time
      and next.is_safe(timetable)
    :home => @junction == village
    :stranded => next.junction == @junction
      and @until - @excused > timetable.last_departure(@ability, @junction)
    :expected => false
    else => next.junction == @junction or @activity is :in_line(_, _)
  }

  overrun = if next.activity is :in_line(_, _) { next.until - @until - line_allowance } else { 0 }
  earns_excuse = next.excused <= @excused + max(overrun, 0)
  stays_safe = next.is_safe(timetable) or not @is_safe(timetable)
  next.ability == @ability
    and next.since == @until
    and gets_ride_or_rescue
    and heads_somewhere_safe
    and earns_excuse
    and stays_safe
}

// Nobody gives up a way home. Someone in a line is still at the foot of the lift, and could be out
// of the line on the next tick.
pub spec fn Guest.keeps_way_home(self, next: Guest, timetable: Timetable) -> Bool {
  has_way_home = match @activity {
    :in_line(id, _) => id < timetable.links.size
      and @until + 1 <= timetable.last_departure(@ability, timetable.links[id].from)
    :stranded => false
    else => @until <= timetable.last_departure(@ability, @junction)
  }

  next.is_safe(timetable) or not has_way_home
}

// A guest who's free to choose, and has a way home with no long line, joins no long line and still
// has such a way after whatever they do next.
pub spec fn Guest.keeps_short_way(self, next: Guest, links: [Link], lines: [Line]) -> Bool {
  if @activity is :in_line(_, _) | :stranded { return true }
  if not has_short_way(links, lines, @until, @ability, @junction, @until) { return true }
  (next.activity is not :in_line(_, _) or next.until - @until <= 15 * minute)
    and has_short_way(links, lines, @until, @ability, next.junction, next.arrival(links))
}

// A guest becomes late on setting off to reach a junction after its last safe departure. That only
// happens in a line that takes longer than was allowed.
pub spec fn Guest.is_fairly_marked(self, next: Guest, timetable: Timetable) -> Bool {
  falls_behind = next.activity is :skiing(_) | :in_line(_, _)
    and next.arrival(timetable.links) > timetable.last_departure(@ability, next.junction)
  has_long_line = next.activity is :in_line(_, seat) and seat.chair - @until > line_allowance
  next.was_late == (@was_late or falls_behind) and (@was_late or has_long_line or not next.was_late)
}

// Once the sweep has passed nobody rests, and each link leads nearer to home.
pub spec fn Guest.stops_lingering(self, next: Guest, timetable: Timetable) -> Bool {
  @until <= sweep or match next.activity {
    :resting => false
    :skiing(_) | :in_line(_, _) => @is_nearer_home(next, timetable)
    else => true
  }
}

// The nearer a junction is to home, the later its last safe departure.
spec fn Guest.is_nearer_home(self, next: Guest, timetable: Timetable) -> Bool {
  timetable.last_departure(@ability, next.junction) > timetable.last_departure(@ability, @junction)
}

// Whether a guest who's free to choose could have their wish, and still get home.
spec fn Guest.can_have(self, wish: Wish, links: [Link], lines: [Line]) -> Bool {
  @activity is not :in_line(_, _) | :stranded and match wish {
    :follow(id) => id < links.size
      and id < lines.size
      and links[id].admits(@ability, @junction, @until)
      and can_get_home(links, @ability, links[id].to, @arrival_by(links[id], lines[id]))
    :rest(ticks) => ticks >= 1 and can_get_home(links, @ability, @junction, @until + ticks)
    :head_home => @junction == village or can_get_home(links, @ability, @junction, @until)
  }
}

// Whether the guest is doing as they wished.
spec fn Guest.is_granted(self, wish: Wish, next: Guest, timetable: Timetable) -> Bool {
  match wish {
    :follow(id) => next.activity is :skiing(taken) | :in_line(taken, _) and taken == id
    :rest(ticks) => next.activity is :resting and next.until == @until + ticks
    :head_home if @junction == village => next.activity is :home
    :head_home => @is_nearer_home(next, timetable)
  }
}

// A safe wish is granted, going by the timetable that the guest chooses by.
pub spec fn Guest.gets_safe_wish(
  self,
  wish: Wish,
  next: Guest,
  chosen: Timetable,
  lines: [Line],
) -> Bool {
  if @can_have(wish, chosen.links, lines) { @is_granted(wish, next, chosen) }
}

// A link takes as long as the guest foresaw, and so does the ride that they've waited for.
spec fn Guest.arrives_as_foreseen(self, next: Guest, links: [Link], lines: [Line]) -> Bool {
  match next.activity {
    :skiing(id) | :in_line(id, _) =>
      id < lines.size and next.arrival(links) == @arrival_by(links[id], lines[id])
    :riding(_, _) => next.until == @arrival(links)
    else => true
  }
}

// A line that makes someone late takes none of the time that they had in hand.
spec fn Guest.keeps_time_in_hand(self, next: Guest, links: [Link]) -> Bool {
  if next.activity is :skiing(id) | :in_line(id, _) and next.excused > 0 {
    next.arrival(links) - next.excused <= @until - @excused + links[id].allowed_ticks(@ability)
  }
}

// Whoever is in line and has a way home from the top gets their ride.
spec fn Guest.gets_safe_ride(self, next: Guest, timetable: Timetable) -> Bool {
  if @activity is :in_line(lift, seat) and @is_safe(timetable) {
    next.activity == :riding(lift, seat)
  }
}
