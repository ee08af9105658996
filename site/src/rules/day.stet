// One day at the resort. Only this module can change a Day, so its claims hold whatever the guests
// wish for and whatever is built.
import ./clock { opening, sweep }
import ./grades { Ability }
import ./guests { Guest, Wish }
import ./lines { Line }
import ./links { Link, Seats, line_allowance }
import ./logbook { Logbook, Spent }
import ./short_ways { ShortWays }
import ./timetable {
  Timetable, can_get_home, closes_nothing_earlier, is_exact, keeps_every_departure,
}

pub type ArrivalTime = Int where opening <= it <= sweep
pub data Booking { ability: Ability, zest: Size = 0, arrives: ArrivalTime = opening }

// `now` is the next tick to be played. `came_in` and `went_out` are the counts at the village gate.
// There's a line for each link, though a run's is never used. For each guest, `cut_off` says
// whether the latest change to the resort left them with no way home. It stays true unless they're
// freed, or their rest is shortened. `is_altered` says whether there's been a change since the last
// tick. The signs show `timetable`, and `short` is the same without the long lines.
pub type Day {
  pub readonly timetable: Timetable,
  pub readonly short: ShortWays,
  pub readonly lines: List<Line>,
  pub readonly guests: List<Guest>,
  pub readonly logbook: Logbook,
  pub readonly now: Int = opening,
  pub readonly came_in: Int = 0,
  pub readonly went_out: Int = 0,
  pub readonly cut_off: ProofOnly<List<Bool>>,
  is_altered: Bool = false,
}
  claim @now >= opening
  claim @lines.size == @timetable.links.size
  claim @short.is_up_to_date(@timetable.links, @lines, @now)
  claim every guest in @guests { guest.belongs_on(@timetable.links) }
  // Everyone has a way home, unless a change to the resort took theirs away.
  claim @cut_off.size == @guests.size
  claim every id, guest in @guests { @cut_off[id] or guest.is_safe(@timetable) }
  // Whoever isn't counted as late has kept to the timetable.
  claim every guest in @guests { guest.keeps_time(@timetable.links) }
  // No chair has more guests than its line put there, which is at most its seats.
  claim every lift in 0..@lines.size {
    every chair: Int {
      @guests.count(guest => guest.has_chair(lift, chair))
        <= @lines[lift].load(chair, seats_of(@timetable.links[lift]))
    }
  }
  // The chairs fill up, so a line is no longer than its guests make it.
  claim every lift, line in @lines { line.taken < seats_of(@timetable.links[lift]) }
  claim every lift in 0..@lines.size {
    every chair: Int {
      chair <= @now
        or @guests.count(guest => guest.has_chair(lift, chair))
          >= @lines[lift].least_load(chair, seats_of(@timetable.links[lift]))
    }
  }
  // A rider's chair has already left.
  claim every guest in @guests {
    if guest.activity is :riding(_, seat) { seat.chair <= @now }
  }
  // Nobody overtakes in a line, since the next free seat is behind everyone in it.
  claim every guest in @guests {
    every other in @guests { not guest.overtakes(other) }
  }
  claim every guest in @guests {
    if guest.activity is :in_line(lift, seat) {
      seat.chair <= @lines[lift].chair and guest.since <= @now
    }
  }
  // The gate's counts agree with where the guests are.
  claim @came_in == @guests.count(guest => guest.activity is not :expected)
  claim @went_out == @guests.count(guest => guest.has_left())
  // Nobody's turn is ever missed.
  claim every guest in @guests { guest.has_left() or guest.until >= @now }
  // A rest or a wait for the patrol has already begun, so it can be ended on any tick.
  claim every guest in @guests {
    if guest.activity is :resting | :stranded { guest.excused <= guest.since <= @now }
  }
  // Only a change can end one of those early, so the other ticks needn't look at them.
  claim @is_altered or every guest in @guests { not guest.has_change_to_heed(@now, @timetable) }
  // The logbook has all of each guest's day, up to what they're doing now.
  claim @logbook.diaries.size == @guests.size and @logbook.links.size == @lines.size
  claim every id, guest in @guests { @logbook.diaries[id].is_up_to_date(guest) }

spec fn seats_of(link: Link) -> Seats {
  if link.way is :lift(seats) { seats } else { 1 }
}

// The size of the chair that leaves a lift at this tick.
pub spec fn Day.seats_on(self, lift: Int, chair: Int) -> Int {
  @lines[lift].seats_on(chair, seats_of(@timetable.links[lift]))
}

pub fn Day.new(take links: List<Link>, bookings: [Booking]) -> Day {
  claim result.timetable.links == links and result.guests.size == bookings.size
  claim every guest in result.guests { guest.activity is :expected and not guest.was_late }
  claim every is_cut_off in result.cut_off { not is_cut_off }
  claim every id, booking in bookings { result.logbook.diaries[id].arrives == booking.arrives }

  guests = bookings.map(booking => Guest {
    ability: booking.ability,
    zest: booking.zest,
    until: booking.arrives,
  })

  empty_lines = List.filled(links.size, Line())
  Day {
    short: ShortWays(links, empty_lines, opening),
    lines: empty_lines,
    logbook: Logbook(bookings.map(booking => Int(booking.arrives)), links.size),
    timetable: Timetable(links),
    cut_off: proof_only(guests.map(_ => false)),
    guests,
  }
}

// How a guest has spent their day, up to the tick that was played last.
pub fn Day.spent(self, id: Size) -> Spent { @logbook.diaries[id].spent_by(@guests[id], @now - 1) }

pub fn Day.is_over(self) -> Bool {
  claim result == every guest in @guests { guest.has_left() }

  @went_out == @guests.size
}

// Plays one tick. `choose` is asked for the wish of each guest whose activity has ended, or who no
// longer has to wait for the patrol.
pub fn Day.step(edit self, choose: fn(Day, Size) -> Wish) {
  claim @now == old @now + 1 and @guests.size == old @guests.size
  claim identical(@timetable, old @timetable)
  claim every id, before in old @guests {
    @cut_off[id] == ((old @cut_off)[id] and not before.has_change_to_heed(old @now, @timetable))
  }

  claim every lift, line in @lines { line.retired == (old @lines)[lift].retired }
  claim every id, before in old @guests { played_tick(before, @guests[id], old @now, @timetable) }
  claim every id, before in old @guests {
    waits_only_if_stuck(before, @guests[id], old @now, @timetable)
  }

  // Nobody rests past a last safe departure that they could still have made.
  claim every guest in @guests { not rests_through_departure(guest, old @now, @timetable) }
  claim every guest in @guests { not guest.has_change_to_heed(@now, @timetable) }

  // Nobody sets off down a run above their ability. Someone who's on one when it's posted harder
  // carries on as they were.
  claim every id, guest in @guests {
    guest == (old @guests)[id] or skis_within_ability(guest, @timetable.links)
  }

  // Each guest's day grows by a tick, under what they were doing.
  claim every id, before in old @guests {
    @spent(id) == (old self).spent(id).plus(before.activity, 1)
      and @logbook.diaries[id].arrives == (old @logbook).diaries[id].arrives
  }

  for id in 0..@guests.size {
    invariant every done in 0..id {
      played_tick((old @guests)[done], @guests[done], @now, @timetable)
        and waits_only_if_stuck((old @guests)[done], @guests[done], @now, @timetable)
    }

    invariant every k, before in old @guests {
      @cut_off[k]
        == ((old @cut_off)[k] and not (k < id and before.has_change_to_heed(@now, @timetable)))
    }

    invariant every k, before in old @guests {
      @logbook.diaries[k].agrees_with(@guests[k], (old @logbook).diaries[k], before, @now)
    }

    invariant every done in 0..id { not @guests[done].has_change_to_heed(@now, @timetable) }
    invariant every later in id..@guests.size { @guests[later] == (old @guests)[later] }

    // For `waits_only_if_stuck`, which speaks of ways home where the code goes by departures.
    proof is_exact(
      @timetable,
      @guests[id].ability,
      @guests[id].junction,
      max(@now - @guests[id].excused, 0),
    )

    if @is_altered {
      if @guests[id].can_be_freed(@now, @timetable) { @free_stranded(id) }
      if @guests[id].rests_too_long(@now, @timetable) { @shorten_rest(id) }
    }

    if @guests[id].until == @now and not @guests[id].has_left() { @move_on(id, choose(self, id)) }
  }

  @now += 1
  @is_altered = false

  // A chair has left each lift, so a line that was long may no longer be.
  @short.watch_all_lines(@timetable.links, @lines, @now)
}

// Whether the guest stayed resting on the last tick at which they had a way home.
spec fn rests_through_departure(guest: Guest, tick: Int, timetable: Timetable) -> Bool {
  guest.activity is :resting and tick == timetable.last_departure(guest.ability, guest.junction)
}

pub spec fn skis_within_ability(guest: Guest, links: [Link]) -> Bool {
  :skiing(id) = guest.activity else return true
  id < links.size and match links[id].way {
    :run(:green) => true
    :run(:blue) => guest.ability != :beginner
    :run(:red) => guest.ability is :advanced | :expert
    :run(:black) => guest.ability == :expert
    :lift(_) => false
  }
}

spec fn played_tick(before: Guest, after: Guest, now: Int, timetable: Timetable) -> Bool {
  took_turn(before.heeding_any_change(now, timetable), after, now, timetable)
}

spec fn took_turn(before: Guest, after: Guest, now: Int, timetable: Timetable) -> Bool {
  if before.has_left() or before.until != now { return after == before }
  before.may_become(after, timetable)
    and before.keeps_way_home(after, timetable)
    and before.stops_lingering(after, timetable)
    and before.is_fairly_marked(after, timetable)
    and (after.has_left() or after.until > now)
}

// The patrol never fetches a guest who has a way home, and nor is one left waiting for it. They go
// on with a way home, and only a long line can make them late. The others keep their time.
spec fn waits_only_if_stuck(before: Guest, after: Guest, now: Int, timetable: Timetable) -> Bool {
  if before.activity is not :stranded {
    after.activity is not :rescued or before.activity is :rescued
  } else if can_get_home(timetable.links, before.ability, before.junction, now - before.excused) {
    has_long_line = after.activity is :in_line(_, seat) and seat.chair - now > line_allowance
    after.activity is not :stranded | :rescued
      and after.since == now
      and after.is_safe(timetable)
      and (after.was_late == before.was_late or has_long_line)
  } else if before.until == now {
    after.activity is :rescued
  } else {
    after == before
  }
}

fn Day.free_stranded(edit self, id: Size) {
  proved require id < @guests.size and @guests[id].can_be_freed(@now, @timetable)

  freed = @guests[id].freed(@now)
  @logbook.note(id, @guests[id], freed)
  @guests[id] = freed
  @cut_off = proof_only(@cut_off[..id] + [false] + @cut_off[id + 1..])
}

fn Day.shorten_rest(edit self, id: Size) {
  proved require id < @guests.size and @guests[id].rests_too_long(@now, @timetable)

  @guests[id].until = @guests[id].latest_rest(@now, @timetable)
  @cut_off = proof_only(@cut_off[..id] + [false] + @cut_off[id + 1..])
}

fn Day.move_on(edit self, id: Size, wish: Wish) {
  proved require id < @guests.size and @guests[id].until == @now and not @guests[id].has_left()
  claim @now == old @now and @guests.size == old @guests.size
  claim identical(@timetable, old @timetable) and @cut_off == old @cut_off
  claim every lift, line in @lines { line.retired == (old @lines)[lift].retired }
  claim took_turn(old @guests[id], @guests[id], @now, @timetable)
  claim not @guests[id].has_change_to_heed(@now, @timetable)
  claim (old @guests[id]).keeps_short_way(@guests[id], @timetable.links, old @lines)
  spec chosen = (old @guests[id]).goes_by(old @timetable, old @short.timetable)
  claim (old @guests[id]).gets_safe_wish(wish, @guests[id], chosen, old @lines)
  claim every other in 0..@guests.size { other == id or @guests[other] == (old @guests)[other] }
  claim every k, before in old @guests {
    @logbook.diaries[k].agrees_with(@guests[k], (old @logbook).diaries[k], before, @now)
  }

  next = @guests[id].next(wish, @timetable, @short.timetable, edit @lines)

  // If this guest has made a line long, the next to choose sees that, even on the same tick.
  if next.activity is :in_line(lift, _) { @short.watch_line(lift, @timetable.links, @lines, @now) }

  if @guests[id].activity is :expected { @came_in += 1 }
  if next.has_left() { @went_out += 1 }
  @logbook.note(id, @guests[id], next)
  @guests[id] = next
}

// Gives the links new closing times, chairs or grades, and adds more links. None is ever removed,
// so those who are on one or in its line carry on. To take one out of use, close it at `no_time`.
pub fn Day.alter(edit self, take links: List<Link>) {
  proved require links.size >= @timetable.links.size
  proved require every id, link in @timetable.links { link.may_become(links[id]) }
  claim @guests == old @guests and @timetable.links == links
  claim @now == old @now and @logbook.diaries == old @logbook.diaries

  // A change only cuts off those whose way home it takes, and undoing it in time restores them.
  claim every id, guest in @guests { @cut_off[id] == not guest.is_safe(@timetable) }
  claim if closes_nothing_earlier(old @timetable.links, links) {
    every id, is_cut_off in @cut_off { (old @cut_off)[id] or not is_cut_off }
  }

  // Everyone who has a chair keeps it, at the size that it was.
  claim every guest in @guests {
    if guest.activity is :in_line(lift, seat) | :riding(lift, seat) {
      @seats_on(lift, seat.chair) == (old self).seats_on(lift, seat.chair)
    }
  }

  for id, link in @timetable.links {
    if link.way is :lift(seats) and links[id].way != link.way { @lines[id].retire_chairs(seats) }
  }

  @logbook.add_links(links.size - @lines.size)
  @lines.grow_by(links.size - @lines.size, Line())
  spec before = @timetable
  @timetable = Timetable(links)
  @short = ShortWays(@timetable.links, @lines, @now)
  @is_altered = true
  @cut_off = proof_only(@guests.map(guest => not guest.is_safe(@timetable)))

  // For the claim that a change which closes nothing earlier cuts nobody off.
  proof if closes_nothing_earlier(before.links, @timetable.links) {
    keeps_every_departure(before, @timetable)
  }
}
