// One guest, and the rules for what they may do next. A guest can wish for anything, but a wish is
// only granted if it leaves them a way home.
import ./clock { minute, no_time, sweep }
import ./grades { Ability }
import ./lines { Line, Seat }
import ./links { Link, line_allowance, village }
import ./short_ways { has_short_way, is_current, is_exact_for_short_ways }
import ./timetable { Timetable, can_get_home, is_exact, keeps_every_departure }

// How long the ski patrol takes to fetch a stranded guest.
pub const rescue_ticks = 40 * minute

// The number in each case is a link's. Someone who is `expected` hasn't arrived yet.
pub type Activity =
  | expected
  | resting
  | skiing(Size)
  | in_line(Size, Seat)
  | riding(Size, Seat)
  | stranded
  | home
  | rescued

pub type Wish = follow(Size) | rest(ticks: Size) | head_home

// The activity lasts from `since` to `until`, and ends at `junction`. `zest` is added to the pace
// of the guest's ability. While long lines have put them behind the timetable, `excused` is how
// long those lines overran. The lifts on their way home are held for up to that long, and
// `was_late` stays true from then on.
pub data Guest {
  ability: Ability,
  zest: Size = 0,
  activity: Activity = :expected,
  junction: Size = village,
  since: Int = 0,
  until: Size,
  excused: Size = 0,
  was_late: Bool = false,
}

pub fn Guest.has_left(self) -> Bool { @activity is :home | :rescued }

pub spec fn Guest.has_chair(self, lift: Int, chair: Int) -> Bool {
  match @activity {
    :in_line(id, seat) | :riding(id, seat) => id == lift and seat.chair == chair
    else => false
  }
}

// Whether the guest would board ahead of someone who joined the same line on an earlier tick.
pub spec fn Guest.overtakes(self, other: Guest) -> Bool {
  @activity is :in_line(lift, seat)
    and other.activity is :in_line(other_lift, other_seat)
    and lift == other_lift
    and @since > other.since
    and seat.chair < other_seat.chair
}

// A skier is on a run, and a passenger is on a lift and keeps to their chair's times.
pub spec fn Guest.belongs_on(self, links: [Link]) -> Bool {
  match @activity {
    :skiing(id) => id < links.size and links[id].way is :run(_)
    :in_line(id, seat) => id < links.size and links[id].way is :lift(_) and @until == seat.chair
    :riding(id, _) => id < links.size and links[id].way is :lift(_)
    else => true
  }
}

// When the guest reaches their junction. Someone in a line still has the ride to come.
pub spec fn Guest.arrival(self, links: [Link]) -> Int {
  if @activity is :in_line(id, _) and id < links.size {
    @until + links[id].ride_ticks()
  } else {
    @until
  }
}

// Nothing is held for a guest who isn't counted as late, and they're back by the sweep.
pub spec fn Guest.keeps_time(self, links: [Link]) -> Bool {
  (@activity is not :home or (@junction == village and @since == @until))
    and @excused <= @arrival(links)
    and (@was_late or (@excused == 0 and (@junction != village or @arrival(links) <= sweep)))
}

// Whether the guest will reach their junction by its last safe departure, or has an excuse.
pub spec fn Guest.is_safe(self, timetable: Timetable) -> Bool {
  last_departure = timetable.last_departure(@ability, @junction)
  if last_departure == no_time { return false }
  deadline = last_departure + @excused
  match @activity {
    :stranded | :rescued => false
    :in_line(id, _) =>
      id < timetable.links.size and @until + timetable.links[id].ride_ticks() <= deadline
    else => @until <= deadline
  }
}

// Whether a change to the resort has left a guest in line with no way home from the top of the
// lift, while they still have one from its foot.
pub fn Guest.should_leave_line(self, lift: Link, timetable: Timetable) -> Bool {
  @until + lift.ride_ticks() - @excused > timetable.last_departure(@ability, @junction)
    and @until < timetable.last_departure(@ability, lift.from)
}

// Whether the guest would have no way home if they set off from their junction at this time.
fn Guest.is_stuck(self, time: Int, timetable: Timetable) -> Bool {
  time - @excused > timetable.last_departure(@ability, @junction)
}

// Whether a change to the resort has given a stranded guest a way home, or means that a resting one
// would sit through their last safe departure.
pub fn Guest.should_leave_sooner(self, now: Int, timetable: Timetable) -> Bool {
  not @is_stuck(now, timetable) and match @activity {
    :stranded => true
    :resting => @until > @latest_rest(now, timetable)
    else => false
  }
}

// A wait for the patrol gives way to a rest of no length, so the guest goes on like anyone at their
// junction. A rest is cut short.
pub fn Guest.leaving_sooner(self, now: Int, timetable: Timetable) -> Guest {
  if @activity is :stranded {
    return Guest { ..self, activity: :resting, since: now, until: now }
  }

  Guest { ..self, until: @latest_rest(now, timetable) }
}

// A rest can last until the sign's time. Someone for whom the lifts are held may be past that.
fn Guest.latest_rest(self, now: Int, timetable: Timetable) -> Int {
  max(timetable.last_departure(@ability, @junction), now)
}

// What holds of every turn that a guest takes.
pub spec fn Guest.may_become(self, next: Guest, timetable: Timetable) -> Bool {
  gets_ride_or_rescue = if @activity is :in_line(lift, seat) {
    if lift < timetable.links.size and @should_leave_line(timetable.links[lift], timetable) {
      next.activity is :resting and next.junction == timetable.links[lift].from
    } else {
      next.activity == :riding(lift, seat) and next.junction == @junction
    }
  } else if @activity is :stranded {
    next.activity is :rescued
  } else {
    next.activity is not :riding(_, _) | :rescued
  }

  heads_somewhere_safe = match next.activity {
    :skiing(id) | :in_line(id, _) => id < timetable.links.size
      and next.junction == timetable.links[id].to
      and timetable.links[id].admits(@ability, @junction, @until - @excused)
      and timetable.links[id].closes != no_time
      and next.is_safe(timetable)
    :home => @junction == village
    :stranded => next.junction == @junction
      and @until - @excused > timetable.last_departure(@ability, @junction)
    :expected => false
    else => next.junction == @junction or @activity is :in_line(_, _)
  }

  overrun = if next.activity is :in_line(_, _) { next.until - @until - line_allowance } else { 0 }
  earns_excuse = next.excused <= @excused + max(overrun, 0)
  stays_safe = next.is_safe(timetable) or not @is_safe(timetable)
  next.ability == @ability
    and next.since == @until
    and gets_ride_or_rescue
    and heads_somewhere_safe
    and earns_excuse
    and stays_safe
}

// Nobody gives up a way home. Someone in a line is still at the foot of the lift, and could be out
// of the line on the next tick.
pub spec fn Guest.keeps_way_home(self, next: Guest, timetable: Timetable) -> Bool {
  has_way_home = match @activity {
    :in_line(id, _) => id < timetable.links.size
      and @until + 1 <= timetable.last_departure(@ability, timetable.links[id].from)
    :stranded => false
    else => @until <= timetable.last_departure(@ability, @junction)
  }

  next.is_safe(timetable) or not has_way_home
}

// A guest who's free to choose, and has a way home with no long line, joins no long line and still
// has such a way after whatever they do next.
pub spec fn Guest.keeps_short_way(self, next: Guest, links: [Link], lines: [Line]) -> Bool {
  if @activity is :in_line(_, _) | :stranded { return true }
  if not has_short_way(links, lines, @until, @ability, @junction, @until) { return true }
  (next.activity is not :in_line(_, _) or next.until - @until <= 15 * minute)
    and has_short_way(links, lines, @until, @ability, next.junction, next.arrival(links))
}

// A guest becomes late on setting off to reach a junction after its last safe departure. That only
// happens in a line that takes longer than was allowed.
pub spec fn Guest.is_fairly_marked(self, next: Guest, timetable: Timetable) -> Bool {
  falls_behind = next.activity is :skiing(_) | :in_line(_, _)
    and next.arrival(timetable.links) > timetable.last_departure(@ability, next.junction)
  has_long_line = next.activity is :in_line(_, seat) and seat.chair - @until > line_allowance
  next.was_late == (@was_late or falls_behind) and (@was_late or has_long_line or not next.was_late)
}

// Once the sweep has passed nobody rests, and each link leads nearer to home.
pub spec fn Guest.stops_lingering(self, next: Guest, timetable: Timetable) -> Bool {
  @until <= sweep or match next.activity {
    :resting => false
    :skiing(_) | :in_line(_, _) => @is_nearer_home(next, timetable)
    else => true
  }
}

// The nearer a junction is to home, the later its last safe departure.
spec fn Guest.is_nearer_home(self, next: Guest, timetable: Timetable) -> Bool {
  timetable.last_departure(@ability, next.junction) > timetable.last_departure(@ability, @junction)
}

// Whether a guest who's free to choose could have their wish, and still get home.
pub spec fn Guest.can_have(self, wish: Wish, links: [Link], lines: [Line]) -> Bool {
  @activity is not :in_line(_, _) | :stranded and match wish {
    :follow(id) => id < links.size
      and id < lines.size
      and links[id].admits(@ability, @junction, @until)
      and can_get_home(links, @ability, links[id].to, @arrival_by(links[id], lines[id]))
    :rest(ticks) => ticks >= 1 and can_get_home(links, @ability, @junction, @until + ticks)
    :head_home => @junction == village or can_get_home(links, @ability, @junction, @until)
  }
}

// Whether the guest is doing as they wished.
pub spec fn Guest.is_granted(self, wish: Wish, next: Guest, timetable: Timetable) -> Bool {
  match wish {
    :follow(id) => next.activity is :skiing(taken) | :in_line(taken, _) and taken == id
    :rest(ticks) => next.activity is :resting and next.until == @until + ticks
    :head_home if @junction == village => next.activity is :home
    :head_home => @is_nearer_home(next, timetable)
  }
}

// A guest chooses by the timetable that has no long lines for as long as they're in time for it.
pub fn Guest.goes_by(self, timetable: Timetable, short: Timetable) -> read Timetable {
  if @until <= short.last_departure(@ability, @junction) { short } else { timetable }
}

// What the rules let a guest do on reaching a junction.
pub type Move = follow(Size) | rest(ticks: Size) | leave | call_patrol

pub fn Guest.decide(self, wish: Wish, timetable: Timetable, lines: [Line]) -> Move {
  deadline = timetable.last_departure(@ability, @junction)
  match wish {
    :follow(id) if @can_afford(id, timetable, lines) => return :follow(id)
    :rest(ticks) if 1 <= ticks <= deadline - @until => return :rest(ticks)
    else => {}
  }

  if @junction == village { return :leave }
  if @is_stuck(@until, timetable) { return :call_patrol }
  :follow(timetable.last_link(@ability, @junction) else return :call_patrol)
}

// Whether a link is open to the guest, and gets them to its far end in time with its line as it is.
fn Guest.can_afford(self, id: Size, timetable: Timetable, lines: [Line]) -> Bool {
  link = timetable.links.get(id) else return false
  link.admits(@ability, @junction, @until)
    and @arrival_by(link, lines[id]) <= timetable.last_departure(@ability, link.to)
}

// When the guest would reach the far end of a link, if they took it next.
pub fn Guest.arrival_by(self, link: Link, line: Line) -> Int {
  // The timetable allows enough time for everything but a long line.
  claim if link.way is :run(_) or line.wait(@until) <= line_allowance {
    @until < result <= @until + link.allowed_ticks(@ability)
  }

  match link.way {
    :run(_) => @until + link.meters / (@ability.pace + @zest) + 1
    :lift(_) => @until + line.wait(@until) + link.ride_ticks()
  }
}

// The guest once their present activity has ended.
pub fn Guest.next(
  self,
  wish: Wish,
  timetable: Timetable,
  short: Timetable,
  edit lines: [Line],
) -> Guest {
  proved require is_current(short, timetable.links, lines, @until)
  proved require @belongs_on(timetable.links) and not @has_left()
  proved require @keeps_time(timetable.links)
  claim @is_fairly_marked(result, timetable) and result.keeps_time(timetable.links)
  claim @may_become(result, timetable) and result.belongs_on(timetable.links)
  claim result.has_left() or result.until > @until
  claim @keeps_way_home(result, timetable)
  claim @keeps_short_way(result, timetable.links, old lines)
  claim @stops_lingering(result, timetable)
  claim not result.should_leave_sooner(@until, timetable)

  // A safe wish is granted, and a link takes as long as was foreseen.
  spec chosen = @goes_by(timetable, short)
  claim if @can_have(wish, chosen.links, old lines) { @is_granted(wish, result, chosen) }
  claim if result.activity is :skiing(id) | :in_line(id, _) {
    id < lines.size
      and result.arrival(timetable.links) == @arrival_by(timetable.links[id], (old lines)[id])
  }

  // A line that makes someone late takes none of the time that they had in hand.
  claim if result.activity is :skiing(id) | :in_line(id, _) and result.excused > 0 {
    result.arrival(timetable.links) - result.excused
      <= @until - @excused + timetable.links[id].allowed_ticks(@ability)
  }

  claim if result.activity is :riding(_, _) { result.until == @arrival(timetable.links) }

  // Whoever is in line and has a way home from the top gets their ride.
  claim if @activity is :in_line(lift, seat) and @is_safe(timetable) {
    result.activity == :riding(lift, seat)
  }

  proof {
    is_exact(chosen, @ability, @junction, @until)
    if wish is :rest(ticks) { is_exact(chosen, @ability, @junction, @until + ticks) }
    if wish is :follow(id) and id < timetable.links.size and id < lines.size {
      is_exact(
        chosen,
        @ability,
        timetable.links[id].to,
        @arrival_by(timetable.links[id], lines[id]),
      )
    }
  }

  proof keeps_every_departure(short, timetable)
  prove every junction: Int {
    every time: Int {
      time < 0
        or has_short_way(timetable.links, lines, @until, @ability, junction, time)
          == (time <= short.last_departure(@ability, junction))
    }
  } by {
    if time >= 0 {
      is_exact_for_short_ways(short, timetable.links, lines, @until, @ability, junction, time)
    }
  }

  if @activity is :in_line(lift, seat) {
    link = timetable.links[lift]
    if @should_leave_line(link, timetable) {
      return Guest { ..@then(:resting, 1), junction: link.from, excused: 0 }
    }

    return @then(:riding(lift, seat), link.ride_ticks())
  }

  if @activity is :stranded { return @then(:rescued, 0) }
  match @decide(wish, @goes_by(timetable, short), lines) {
    :follow(id) => @set_off(id, timetable, edit lines[id])
    :rest(ticks) => @then(:resting, ticks)
    :leave => @then(:home, 0)
    :call_patrol => @then(:stranded, rescue_ticks)
  }
}

fn Guest.then(self, activity: Activity, ticks: Int) -> Guest {
  Guest { ..self, activity, since: @until, until: @until + ticks }
}

fn Guest.set_off(self, id: Size, timetable: Timetable, edit line: Line) -> Guest {
  link = timetable.links[id]
  arrival = @arrival_by(link, line)
  started = if link.way is :lift(seats) {
    seat = line.join(@until, seats)
    @then(:in_line(id, seat), seat.chair - @until)
  } else {
    @then(:skiing(id), arrival - @until)
  }

  is_behind = arrival > timetable.last_departure(@ability, link.to)
  overrun = max(arrival - @until - link.allowed_ticks(@ability), 0)
  excused = if is_behind { @excused + overrun } else { 0 }
  Guest { ..started, junction: link.to, excused, was_late: @was_late or is_behind }
}
