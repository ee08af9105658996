// What the guests want. These are only wishes, and rules/guests.stet decides which are granted.
import random { Rng }
import ./map/resort { Resort }
import ./rules/clock { hour, minute, opening }
import ./rules/day { Booking, Day }
import ./rules/grades { Ability }
import ./rules/guests { Guest, Wish }
import ./rules/links { Link, village }

// Each wait of this long makes a lift about a third as likely to be picked.
const patience = F64(3 * minute)

// A guest only joins a longer line than this to get home.
const longest_wait_for_fun = 12 * minute

// Until this time, a guest in the village who finds nothing to ride waits there and looks again.
const last_loitering = 15 * hour + 30 * minute

// `caution` is how much time the guest likes to have in hand, and `leaves` is when they tire.
data Habits { lunch: Int?, leaves: Int, caution: Int }

// For each ability and junction, `outlook` is about how long the next lines from there would take.
pub type Crowd { habits: List<Habits>, outlook: List<List<F64>>, rng: Rng }

pub fn bookings(count: Size, seed: Int) -> List<Booking> {
  var rng = random.stream(seed, 0)
  List.filled_by(count, id => Booking {
    ability: ability_of(id),
    zest: rng.below(8),
    arrives: opening + min(rng.below(160 * minute), rng.below(160 * minute)),
  })
}

fn ability_of(id: Int) -> Ability {
  match id * 37 % 100 {
    0..=24 => :beginner
    25..=61 => :intermediate
    62..=87 => :advanced
    else => :expert
  }
}

pub fn Crowd.new(count: Size, seed: Int) -> Crowd {
  var rng = random.stream(seed, 1)
  habits = List.filled_by(count, _ => Habits {
    lunch: 11 * hour + rng.below(80 * minute) + rng.below(80 * minute),
    leaves: 17 * hour - min(rng.below(3 * hour), rng.below(3 * hour)),
    caution: rng.below(30 * minute),
  })

  Crowd { habits, outlook: List.filled(4, List<F64>()), rng }
}

// Word of the lines spreads by one junction at each call. The lift after next counts for half.
pub fn Crowd.watch_lines(edit self, day: Day, junction_count: Size) {
  for ability in Ability.all {
    var best = List<F64?>.filled(junction_count, none)
    for id, link in day.timetable.links {
      if not link.admits(ability, link.from, day.now) { continue }
      if day.timetable.last_departure(ability, link.to) < day.now { continue }
      wait = @wait_by(id, ability, day)
      best[link.from] = min(best[link.from] else wait, wait)
    }

    @outlook[Int(ability)] = best.map(wait => wait else 0.0)
  }
}

fn Crowd.wait_by(self, id: Size, ability: Ability, day: Day) -> F64 {
  link = day.timetable.links[id]
  beyond = @outlook[Int(ability)].get(link.to) else 0.0
  if link.way is :lift(_) { F64(day.lines[id].wait(day.now)) + beyond / 2.0 } else { beyond }
}

pub fn Crowd.wish(edit self, day: Day, resort: Resort, id: Size) -> Wish {
  guest = day.guests[id]
  if guest.activity is :in_line(_, _) { return :head_home }
  if guest.activity is :riding(_, _) and @pause_at_top(id, day.now) is some(ticks) {
    return :rest(ticks)
  }

  is_tired = day.now >= @habits[id].leaves
  if not is_tired and @pick(day, resort, guest, caution: @habits[id].caution) is some(link) {
    return :follow(link)
  }

  if not is_tired and guest.junction == village and day.now < last_loitering {
    return :rest(minute + @rng.below(8 * minute))
  }

  if @pick(day, resort, guest, is_homeward: true) is some(link) {
    :follow(link)
  } else {
    :head_home
  }
}

fn Crowd.pause_at_top(edit self, id: Size, now: Int) -> Size? {
  if @habits[id].lunch is some(time) and time <= now {
    @habits[id].lunch = none
    return 20 * minute + @rng.below(20 * minute)
  }

  if @rng.chance(0.25) { minute + @rng.below(9 * minute) } else { none }
}

// Picks among the links that the guest has time for. The nearer a junction is to home, the later
// its deadline, so someone who only moves to later ones can't go round in circles.
fn Crowd.pick(
  edit self,
  day: Day,
  resort: Resort,
  guest: Guest,
  caution: Int = 0,
  is_homeward: Bool = false,
) -> Size? {
  timetable = guest.goes_by(day.timetable, day.short.timetable)
  deadline_here = timetable.last_departure(guest.ability, guest.junction)
  var favorite: Size? = none, top_score = -1e9
  for id, link in timetable.links {
    if not link.admits(guest.ability, guest.junction, day.now) { continue }

    // A leftover is only for getting home, or its snow would be picked twice as often.
    if resort.routes[id].status is :leftover { continue }
    deadline = timetable.last_departure(guest.ability, link.to)
    if guest.arrival_by(link, day.lines[id]) + caution > deadline { continue }
    if is_homeward and deadline <= deadline_here { continue }
    if not is_homeward and day.lines[id].wait(day.now) > longest_wait_for_fun { continue }
    score = appeal(link, guest.ability)
      - @wait_by(id, guest.ability, day) / patience
      + @rng.normal() * 1.3
    if score > top_score { (favorite, top_score) = (id, score) }
  }

  favorite
}

// Guests like the runs at their own level best.
fn appeal(link: Link, ability: Ability) -> F64 {
  if link.way is :run(grade) { F64(Int(grade) - Int(ability.hardest)) * 0.6 } else { 0.2 }
}
