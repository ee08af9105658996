import random
import ./census { Census }
import ./clock { hour, minute }
import ./ending { play_out }
import ./grades
import ./links
import ./logbook { LongestLine, Waits }

fn run(from: Size, to: Size, grade: grades.Grade = :green) -> Link {
  Link { from, to, way: :run(grade), meters: 600, closes: sweep }
}

fn lift(from: Size, to: Size, closes: Int, seats: links.Seats = 2) -> Link {
  Link { from, to, way: :lift(seats), meters: 600, closes }
}

fn beginners(count: Size) -> List<Booking> { List.filled(count, Booking { ability: :beginner }) }

fn play_until(edit day: Day, time: Int, choose: fn(Guest) -> Wish) {
  while day.now < time { day.step((seen, id) => choose(seen.guests[id])) }
}

test "everyone in line at closing rides, two to a chair, and a latecomer doesn't" {
  late = Booking { ability: :expert, arrives: opening + 1 }
  var day = Day([lift(0, 1, opening), run(1, 0)], beginners(7) + [late])
  play_until(edit day, opening + 3, _ => :follow(0))
  expect day.guests.count(guest => guest.activity is :riding(_, _)) == 4
  expect day.guests[7].activity == :home

  play_until(edit day, opening + 5, _ => :follow(0))
  expect day.guests.count(guest => guest.activity is :riding(_, _)) == 7
}

test "a beginner who wishes for a black run is sent down the green" {
  var day = Day([lift(0, 1, opening), run(1, 0, grade: :black), run(1, 0)], beginners(1))
  play_until(edit day, opening + 30, guest => :follow(guest.junction))
  expect day.guests[0].activity == :skiing(2)
}

test "a lift to a place with only a blue run takes an intermediate, and not a beginner" {
  bookings = beginners(1) + [Booking { ability: :intermediate }]
  var day = Day([lift(0, 1, opening), run(1, 0, grade: :blue)], bookings)
  play_until(edit day, opening + 1, _ => :follow(0))
  expect day.guests[0].activity == :home
  expect day.guests[1].activity is :in_line(0, _)
}

test "when a line overruns its allowance, the connecting lift is held for those in it" {
  way_round = [run(0, 1), lift(1, 2, 16 * hour, seats: 1), lift(2, 3, 9 * hour), run(3, 0)]
  var day = Day(way_round, beginners(600))
  play_until(edit day, 9 * hour + 10 * minute, _ => :follow(0))
  expect day.guests.any(guest => guest.activity is :in_line(2, _) and guest.since > 9 * hour)

  play_until(edit day, 10 * hour, _ => :follow(0))
  expect day.guests.all(guest => guest.activity == :home)

  // The run takes 51 ticks and the ride 21, so 288 chairs arrive in the 360 before closing.
  expect day.guests.count(guest => guest.was_late) == 600 - 288
  expect (day.came_in, day.went_out) == (600, 600)
}

// A valley with a lift of one seat, and a run from its foot to a bigger lift that closes earlier.
fn two_ways_out(closes: Int) -> List<Link> {
  [run(0, 1), lift(1, 0, 16 * hour, seats: 1), run(1, 2), lift(2, 0, closes, seats: 100)]
}

test "those who come together join a line until it's over 15 minutes, if they've time to go round" {
  // Each run takes 51 ticks, and 15 minutes are 180.
  for (closes, in_line) in [(opening + 102, 180), (opening + 101, 300)] {
    var day = Day(two_ways_out(closes), beginners(300))
    play_until(edit day, opening + 52, guest => :follow(guest.junction))
    expect Census.of(day.guests) == Census { in_line, skiing: 300 - in_line }
    expect day.timetable.last_departure(:beginner, 1) == 16 * hour
  }
}

test "a guest may rest until the last safe departure, and no longer" {
  var day = Day([run(0, 1), lift(1, 0, 9 * hour)], beginners(1))
  play_until(edit day, 9 * hour, guest => if guest.junction == 0 { :follow(0) } else { :rest(1) })
  expect day.guests[0].activity == :resting

  play_until(edit day, 9 * hour + 1, _ => :rest(1))
  expect day.guests[0].activity is :in_line(1, _)
}

test "closing the only lift out strands those behind it, but not those in its line" {
  late = Booking { ability: :beginner, arrives: opening + 20 }
  var day = Day([run(0, 1), lift(1, 0, 16 * hour)], beginners(9) + [late])
  play_until(edit day, opening + 52, _ => :follow(0))
  day.alter([run(0, 1), lift(1, 0, clock.no_time)])
  play_until(edit day, 9 * hour, _ => :follow(0))
  expect Census.of(day.guests) == Census { home: 9, stranded: 1 }

  play_until(edit day, 10 * hour, _ => :follow(0))
  expect Census.of(day.guests) == Census { home: 9, rescued: 1 }
  expect Census.of(day.guests, ability: :expert) == Census {}
}

test "those whom a lift would now trap leave its line, and the others ride though it has closed" {
  (up, steep) = (lift(0, 1, opening, seats: 1), run(1, 0, grade: :black))
  var day = Day([up, run(1, 0), steep], beginners(2) + [Booking { ability: :expert }])
  play_until(edit day, opening + 1, _ => :follow(0))
  day.alter([up, Link { ..run(1, 0), closes: clock.no_time }, steep])
  play_until(edit day, opening + 4, _ => :follow(0))
  expect Census.of(day.guests) == Census { home: 2, riding: 1 }
  expect day.guests[2].activity is :riding(0, _)
}

test "those in line who have no way home from either end of the lift still get their ride" {
  var day = Day([run(0, 1), lift(1, 2, 16 * hour), run(2, 0)], beginners(4))
  play_until(edit day, opening + 52, guest => :follow(guest.junction))
  day.alter([run(0, 1), lift(1, 2, 16 * hour), Link { ..run(2, 0), closes: clock.no_time }])
  play_until(edit day, opening + 54, _ => :head_home)
  expect Census.of(day.guests) == Census { riding: 4 }
}

test "a closure that's undone before anyone reaches the lift strands nobody" {
  var day = Day([run(0, 1), lift(1, 0, 16 * hour)], beginners(9))
  play_until(edit day, opening + 10, _ => :follow(0))
  day.alter([run(0, 1), lift(1, 0, clock.no_time)])
  play_until(edit day, opening + 50, _ => :head_home)
  day.alter([run(0, 1), lift(1, 0, 16 * hour, seats: 4)])
  play_until(edit day, 9 * hour, _ => :head_home)
  expect Census.of(day.guests) == Census { home: 9 }
}

// A valley whose only way out is a lift with one seat.
fn valley(closes: Int) -> List<Link> { [run(0, 1), lift(1, 0, closes, seats: 1)] }

// The lift is stopped while the guests are skiing down, so they're all stranded on this tick.
const stranded_at = opening + 51

fn stranded_in_valley(bookings: [Booking]) -> Day {
  var day = Day(valley(16 * hour), bookings)
  play_until(edit day, opening + 1, _ => :follow(0))
  day.alter(valley(clock.no_time))
  play_until(edit day, stranded_at + 1, _ => :head_home)
  expect day.guests.all(guest => guest.activity == :stranded)
  day
}

test "a lift that reopens frees a guest up to the tick that it closes, or that the patrol comes" {
  fetched_at = stranded_at + 40 * minute
  for (reopens, closes, end) in [
    (9 * hour, 9 * hour, Census { home: 1 }),
    (9 * hour, 9 * hour - 1, Census { rescued: 1 }),
    (fetched_at, 16 * hour, Census { home: 1 }),
    (fetched_at + 1, 16 * hour, Census { rescued: 1 }),
  ] {
    var day = stranded_in_valley(beginners(1))
    play_until(edit day, reopens, _ => :head_home)
    day.alter(valley(closes))
    play_until(edit day, 10 * hour, _ => :head_home)
    expect Census.of(day.guests) == end
    expect day.guests[0].since == (if end.home == 1 { reopens + 22 } else { fetched_at })
  }
}

test "a rest ends at a sign that's brought forward, unless that time has already passed" {
  rest_ends = opening + 51 + hour
  for (closes, end, back) in [
    (9 * hour - 1, Census { rescued: 1 }, rest_ends + 40 * minute),
    (9 * hour, Census { home: 1 }, 9 * hour + 22),
    (rest_ends - 1, Census { home: 1 }, rest_ends + 21),
    (rest_ends + 1, Census { home: 1 }, rest_ends + 22),
  ] {
    var day = Day(valley(16 * hour), beginners(1))
    play_until(edit day, opening + 1, _ => :follow(0))
    play_until(edit day, 9 * hour, _ => :rest(hour))
    day.alter(valley(closes))
    play_until(edit day, 11 * hour, _ => :head_home)
    expect Census.of(day.guests) == end and day.guests[0].since == back
  }
}

test "a guest who's stranded a second time waits the whole 40 minutes again" {
  var day = stranded_in_valley(beginners(1))
  play_until(edit day, 9 * hour, _ => :head_home)
  day.alter(valley(16 * hour))
  play_until(edit day, 9 * hour + 1, _ => :rest(minute))
  day.alter(valley(clock.no_time))
  play_until(edit day, 10 * hour, _ => :head_home)
  expect day.guests[0].activity == :rescued and day.guests[0].since == 9 * hour + 41 * minute
}

test "a way home that's given and taken again between two ticks doesn't move the rescue" {
  var day = stranded_in_valley(beginners(1))
  play_until(edit day, 9 * hour, _ => :head_home)
  day.alter(valley(16 * hour))
  day.alter(valley(clock.no_time))
  play_until(edit day, 10 * hour, _ => :head_home)
  expect day.guests[0].activity == :rescued and day.guests[0].since == stranded_at + 40 * minute
}

test "guests who stop waiting join a line behind those who were left in it" {
  late = Booking { ability: :beginner, arrives: opening + 5 }
  var day = Day(valley(16 * hour), [late, late] + beginners(30))
  play_until(edit day, opening + 52, _ => :follow(0))
  day.alter(valley(clock.no_time))
  play_until(edit day, opening + 60, _ => :head_home)
  expect Census.of(day.guests).stranded == 2

  day.alter(valley(16 * hour))
  play_until(edit day, opening + 61, _ => :head_home)
  expect day.guests[..2].map(guest => guest.until) == [opening + 82, opening + 83]
  expect day.guests[2..].map(guest => guest.until).max() == opening + 81
}

test "a late guest who stops waiting still has the lift held for as long as their line overran" {
  way_round = [run(0, 1), lift(1, 2, 16 * hour, seats: 1), lift(2, 3, 9 * hour), run(3, 0)]
  var day = Day(way_round, beginners(600))
  play_until(edit day, 9 * hour + 10 * minute, _ => :follow(0))
  day.alter(way_round[..3] + [Link { ..run(3, 0), closes: clock.no_time }])
  play_until(edit day, 9 * hour + 20 * minute, _ => :head_home)

  // The line's overrun grows by a tick for each guest, and so each has until 9 minutes after they
  // reach the second lift.
  waiting = day.guests.filter(guest => guest.activity == :stranded and guest.junction == 2)
  in_time = waiting.count(guest => day.now - guest.excused <= 9 * hour)
  expect (waiting.size, in_time) == (120, 108)

  day.alter(way_round)
  play_until(edit day, day.now + 1, _ => :head_home)
  expect day.guests.count(guest => guest.activity == :stranded and guest.junction == 2) == 12
}

test "a guest who never wants to stop goes round until there's no time for another lap" {
  var day = Day([lift(0, 1, sweep), run(1, 0)], beginners(1)), wishes = Map<(Size, Int), Wish>()
  for time in opening..2 * sweep { wishes[(0, time)] = :follow(0) }
  play_out(edit day, wishes)

  // A lap is a tick in line, 21 on the lift and 51 on the run, so 88 fit into the nine hours.
  expect day.guests[0].activity == :home and day.guests[0].since == opening + 88 * 73
}

test "the logbook has a guest's time as it passes, and nothing once they're home" {
  var day = Day([lift(0, 1, opening), run(1, 0)], beginners(3))
  play_until(edit day, opening + 11, _ => :follow(0))
  expect day.spent(2) == Spent { in_line: 2, riding: 8 }
  expect not day.logbook.diaries[2].has_skied

  play_until(edit day, 10 * hour, guest => if guest.activity is :riding(_, _) {
    :rest(5)
  } else {
    :follow(1)
  })

  expect day.spent(2) == Spent { in_line: 2, riding: 21, resting: 5, skiing: 51 }
  expect day.logbook.diaries[2].has_skied and day.logbook.links[1].descents == [3, 0, 0, 0]
}

test "a wait for the patrol is logged as stranded, whether a change or the patrol ends it" {
  var freed = stranded_in_valley(beginners(1)), fetched = stranded_in_valley(beginners(1))
  play_until(edit freed, stranded_at + 100, _ => :head_home)
  freed.alter(valley(16 * hour))
  play_until(edit freed, 10 * hour, _ => :head_home)
  expect freed.spent(0) == Spent { skiing: 51, stranded: 100, in_line: 1, riding: 21 }

  play_until(edit fetched, 10 * hour, _ => :head_home)
  expect fetched.spent(0) == Spent { skiing: 51, stranded: 40 * minute }
}

test "those who leave a line add to its time, but are no ride or wait" {
  (up, steep) = (lift(0, 1, opening, seats: 1), run(1, 0, grade: :black))
  var day = Day([up, run(1, 0), steep], [Booking { ability: :expert }] + beginners(2))
  play_until(edit day, opening + 1, _ => :follow(0))
  day.alter([up, Link { ..run(1, 0), closes: clock.no_time }, steep])
  play_until(edit day, 9 * hour, _ => :follow(0))
  log = day.logbook.links[0]
  expect log.line_ticks == 1 + 2 + 3 and log.waits[8..] == [Waits { rides: 1, ticks: 1 }]
  expect log.longest_wait == 1 and log.last_boarding == opening + 1
  expect day.logbook.longest_line == LongestLine { lift: 0, ticks: 3, joined: opening }
}

test "of lines that are as long as each other, the longest is the earliest, at the first lift" {
  late = Booking { ability: :beginner, arrives: opening + 1 }
  lifts = List.filled(3, lift(0, 1, 9 * hour))
  var day = Day(lifts + [run(1, 0)], beginners(2) + [late])
  while day.now < opening + 2 { day.step((_, id) => :follow(2 - id)) }
  expect day.logbook.longest_line == LongestLine { lift: 1, ticks: 1, joined: opening }
}

type Junction = Int where 0 <= it < 4
data Sketch { from: Junction, to: Junction, way: links.Way, meters: u8, open_for: u8 }

test "on any resort, with any wishes, everyone gets home" (sketches: List<Sketch>, seed: u32) {
  links = sketches.map(it => Link {
    from: it.from,
    to: it.to,
    way: it.way,
    meters: it.meters,
    closes: opening + 4 * Int(it.open_for),
  })

  var day = Day(links, List.filled_by(40, k => Booking { ability: Ability.all[k % 4] }))
  var rng = random.new(seed)
  play_until(edit day, 11 * hour, _ => :follow(rng.below(links.size + 1)))
  expect Census.of(day.guests).home == 40
}
