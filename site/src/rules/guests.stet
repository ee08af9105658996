// One guest, and the rules for what they may do next. A guest can wish for anything, but a wish is
// only granted if it leaves them a way home. guest_promises.stet has what's claimed of these rules.
import ./clock { minute, no_time, sweep }
import ./grades { Ability }
import ./lines { Line, Seat }
import ./links { Link, line_allowance, village }
import ./short_ways { has_short_way, is_current, has_every_short_way }
import ./timetable { Timetable, can_get_home, is_exact_everywhere, keeps_every_departure }

part guest_promises

// How long the ski patrol takes to fetch a stranded guest.
pub const rescue_ticks = 40 * minute

// The number in each case is a link's. Someone who is `expected` hasn't arrived yet.
pub type Activity =
  | expected
  | resting
  | skiing(Size)
  | in_line(Size, Seat)
  | riding(Size, Seat)
  | stranded
  | home
  | rescued

pub type Wish = follow(Size) | rest(ticks: Size) | head_home

// The activity lasts from `since` to `until`, and ends at `junction`. `zest` is added to the pace
// of the guest's ability. While long lines have put them behind the timetable, `excused` is how
// long those lines overran. The lifts on their way home are held for up to that long, and
// `was_late` stays true from then on.
pub data Guest {
  ability: Ability,
  zest: Size = 0,
  activity: Activity = :expected,
  junction: Size = village,
  since: Int = 0,
  until: Size,
  excused: Size = 0,
  was_late: Bool = false,
}

pub fn Guest.has_left(self) -> Bool { @activity is :home | :rescued }

// The guest once their present activity has ended.
pub fn Guest.next(
  self,
  wish: Wish,
  timetable: Timetable,
  short: Timetable,
  edit lines: [Line],
) -> Guest {
  proved require is_current(short, timetable.links, lines, @until)
  proved require @belongs_on(timetable.links) and @keeps_time(timetable.links) and not @has_left()
  spec links = timetable.links
  claim result.belongs_on(links) and result.keeps_time(links)
  claim result.has_left() or result.until > @until
  claim @may_become(result, timetable) by { keeps_every_departure(short, timetable) }
  claim not result.has_change_to_heed(@until, timetable)
  claim @keeps_way_home(result, timetable)
  claim @is_fairly_marked(result, timetable)
  claim @stops_lingering(result, timetable)
  claim @gets_safe_ride(result, timetable)
  claim @keeps_time_in_hand(result, links)
  claim @arrives_as_foreseen(result, links, old lines)
  claim @gets_safe_wish(wish, result, @goes_by(timetable, short), old lines) by {
    is_exact_everywhere(@goes_by(timetable, short), @ability)
  }

  claim @keeps_short_way(result, links, old lines) by {
    has_every_short_way(short, links, old lines, @until, @ability)
  }

  if @activity is :in_line(lift, seat) {
    link = timetable.links[lift]
    if @should_leave_line(link, timetable) {
      return Guest { ..@then(:resting, 1), junction: link.from, excused: 0 }
    }

    return @then(:riding(lift, seat), link.ride_ticks())
  }

  if @activity is :stranded { return @then(:rescued, 0) }
  match @decide(wish, @goes_by(timetable, short), lines) {
    :follow(id) => @set_off(id, timetable, edit lines[id])
    :rest(ticks) => @then(:resting, ticks)
    :leave => @then(:home, 0)
    :call_patrol => @then(:stranded, rescue_ticks)
  }
}

// Whether a change to the resort has left a guest in line with no way home from the top of the
// lift, while they still have one from its foot.
fn Guest.should_leave_line(self, lift: Link, timetable: Timetable) -> Bool {
  @until + lift.ride_ticks() - @excused > timetable.last_departure(@ability, @junction)
    and @until < timetable.last_departure(@ability, lift.from)
}

// A guest chooses by the timetable that has no long lines for as long as they're in time for it.
pub fn Guest.goes_by(self, timetable: Timetable, short: Timetable) -> read Timetable {
  if @until <= short.last_departure(@ability, @junction) { short } else { timetable }
}

// What the rules let a guest do on reaching a junction.
pub type Move = follow(Size) | rest(ticks: Size) | leave | call_patrol

pub fn Guest.decide(self, wish: Wish, timetable: Timetable, lines: [Line]) -> Move {
  deadline = timetable.last_departure(@ability, @junction)
  match wish {
    :follow(id) if @can_afford(id, timetable, lines) => return :follow(id)
    :rest(ticks) if 1 <= ticks <= deadline - @until => return :rest(ticks)
    else => {}
  }

  if @junction == village { return :leave }
  if @is_stuck(@until, timetable) { return :call_patrol }
  :follow(timetable.last_link(@ability, @junction) else return :call_patrol)
}

// Whether a link is open to the guest, and gets them to its far end in time with its line as it is.
fn Guest.can_afford(self, id: Size, timetable: Timetable, lines: [Line]) -> Bool {
  link = timetable.links.get(id) else return false
  link.admits(@ability, @junction, @until)
    and @arrival_by(link, lines[id]) <= timetable.last_departure(@ability, link.to)
}

// When the guest would reach the far end of a link, if they took it next.
pub fn Guest.arrival_by(self, link: Link, line: Line) -> Int {
  // The timetable allows enough time for everything but a long line.
  claim if link.way is :run(_) or line.wait(@until) <= line_allowance {
    @until < result <= @until + link.allowed_ticks(@ability)
  }

  match link.way {
    :run(_) => @until + link.meters / (@ability.pace + @zest) + 1
    :lift(_) => @until + line.wait(@until) + link.ride_ticks()
  }
}

// Whether the guest would have no way home if they set off from their junction at this time.
fn Guest.is_stuck(self, time: Int, timetable: Timetable) -> Bool {
  time - @excused > timetable.last_departure(@ability, @junction)
}

fn Guest.then(self, activity: Activity, ticks: Int) -> Guest {
  Guest { ..self, activity, since: @until, until: @until + ticks }
}

fn Guest.set_off(self, id: Size, timetable: Timetable, edit line: Line) -> Guest {
  link = timetable.links[id]
  arrival = @arrival_by(link, line)
  started = if link.way is :lift(seats) {
    seat = line.join(@until, seats)
    @then(:in_line(id, seat), seat.chair - @until)
  } else {
    @then(:skiing(id), arrival - @until)
  }

  is_behind = arrival > timetable.last_departure(@ability, link.to)
  overrun = max(arrival - @until - link.allowed_ticks(@ability), 0)
  excused = if is_behind { @excused + overrun } else { 0 }
  Guest { ..started, junction: link.to, excused, was_late: @was_late or is_behind }
}

// Whether a change to the resort has given a stranded guest a way home.
pub fn Guest.can_be_freed(self, now: Int, timetable: Timetable) -> Bool {
  @activity is :stranded and not @is_stuck(now, timetable)
}

// The wait for the patrol gives way to a rest of no length, so the guest goes on like anyone else
// at their junction.
pub fn Guest.freed(self, now: Int) -> Guest {
  Guest { ..self, activity: :resting, since: now, until: now }
}

// Whether a change to the resort means that a resting guest would sit through a last safe departure
// that they can still make.
pub fn Guest.rests_too_long(self, now: Int, timetable: Timetable) -> Bool {
  @activity is :resting and not @is_stuck(now, timetable) and @until > @latest_rest(now, timetable)
}

// A rest can last until the sign's time. Someone for whom the lifts are held may be past that.
pub fn Guest.latest_rest(self, now: Int, timetable: Timetable) -> Int {
  max(timetable.last_departure(@ability, @junction), now)
}
