import ./helpers/plans {
  nursery_slope, route_named, with_chairs, with_grade, with_lift, with_lift_onto, without,
}
import ./map/paths { Spot }
import ./map/plan { Lift, Model, Piece, village_spot }
import ./map/sample { three_valleys }
import ./report { Report }
import ./rules/census { Census }
import ./rules/clock { minute }
import ./rules/day { Booking }

test "on a bare mountain the guests wait in the village, and come again the next day" {
  var world = World(Plan {}, guests: 100)
  world.advance_to(12 * hour)
  expect Census.of(world.day.guests) == Census { resting: 100 }
  world.advance_to(16 * hour)
  expect world.is_over()

  world.advance_to(31 * hour)
  expect world.day_number == 2
  expect Census.of(world.day.guests) == Census { expected: 100 }
}

// It's noon, and there's only a double chair to bring everyone back up to the village. The run has
// just been drawn, and is so long that they all set off down it before there's any line.
fn stuck_below_village() -> World {
  below = Spot { x: 3650, y: 3500 }
  bends = [(4400, 3300), (2900, 3380), (4400, 3440)].map(((x, y)) => Spot { x, y }.at())
  var world = World(Plan {})
  world.advance_to(12 * hour)
  world.rebuild(Plan {
    pieces: [
      Piece { name: "Down", path: paths.through([village_spot.at()] + bends + [below.at()]) },
      Piece { name: "Back", path: [below, village_spot], lift: Lift { model: :double } },
    ],
  })

  world
}

test "a day whose line lasts past the next dawn is seen to end, so it gets its evening's card" {
  set_time_limit(3m)
  var world = stuck_below_village()

  // An hour is the most that the page lets pass between two looks at the world.
  while not world.is_over() and world.day_number == 1 { world.advance(F64(hour)) }
  expect world.day_number == 1 and world.day.now > dawn + 24 * hour
  expect Census.of(world.day.guests).home == 30_000

  world.advance(F64(hour))
  expect world.day_number == 2
}

test "playing to evening stops as the last guest is back, even if that's after the next dawn" {
  set_time_limit(3m)
  var world = stuck_below_village()
  world.play_to_evening()
  expect world.day_number == 1 and world.is_over() and world.time > F64(dawn + 24 * hour)
  expect world.day.guests.map(guest => F64(guest.since)).max() == world.time
}

type Pace = Int where 1 <= it <= 7200

test "a day and its report are the same at any speed, or skipped" (tenths: Pace) {
  set_time_limit(2m)
  var skipped = World(three_valleys(), guests: 100), played = World(three_valleys(), guests: 100)
  for day in 1..=2 {
    skipped.play_to_evening()
    while played.day_number < day or not played.is_over() { played.advance(F64(tenths) / 10.0) }
    expect skipped.day_number == day and skipped.day.guests == played.day.guests
    expect skipped.stats() == played.stats() and skipped.stats().is_compared == (day == 2)
  }
}

test "each descent is noted once for its track, and the next day starts with none" {
  var world = World(three_valleys(), guests: 50)
  world.advance_to(11 * hour)
  for id, guest in world.day.guests {
    noted = world.descents.count(descent => descent == Descent { id, guest })
    expect noted == (if guest.activity is :skiing(_) { 1 } else { 0 })
  }

  world.advance_to(31 * hour)
  expect world.descents.is_empty()
}

// The guests who left a lift's bottom station on the last tick. This goes by where the lift stands,
// as a viewer would, and not by its number.
fn just_boarded(world: World, lift: Piece) -> List<Int> {
  var found = List<Int>()
  for id, guest in world.day.guests {
    :riding(route, _) = guest.activity else continue
    if guest.since == world.day.now - 1 and world.resort.routes[route].piece.path == lift.path {
      found.push(id)
    }
  }

  found
}

test "when Last Chair becomes a gondola in the rush, its line leaves first, on the old chairs" {
  set_time_limit(2m)
  var world = World(three_valleys()), waiting = Set<Int>()
  world.advance_to(15 * hour + 40 * minute)
  route = route_named(world, "Last Chair")
  lift = world.resort.routes[route].piece
  for id, guest in world.day.guests {
    if guest.activity is :in_line(joined, _) and joined == route { waiting.add(id) }
  }

  expect waiting.size == 2730

  world.rebuild(with_chairs(world.plan, "Last Chair", :gondola))
  while waiting.size > 0 {
    world.advance(1.0)
    riders = just_boarded(world, lift)
    expect riders.size == min(8, waiting.size)
    for id in riders { expect waiting.swap_remove(id) }
  }

  expect clock.text(world.day.now - 1) == "16:08"

  var fullest = 0
  while not world.is_over() {
    world.advance(1.0)
    fullest = max(fullest, just_boarded(world, lift).size)
  }

  expect fullest == 12
  expect Census.of(world.day.guests) == Census { home: 30_000 }
}

test "the day's longest line counts the wait for a lift's old chairs as well as its new ones" {
  set_time_limit(2m)
  var world = World(three_valleys())
  world.advance_to(15 * hour + 40 * minute)
  world.rebuild(with_chairs(world.plan, "Last Chair", :double))
  world.advance_to(15 * hour + 45 * minute)
  lift = world.resort.routes[world.longest_line.lift].piece
  newcomers = world.day.guests.count(guest => {
    :in_line(route, _) = guest.activity else return false
    world.resort.routes[route].piece.path == lift.path and guest.since > 15 * hour + 40 * minute
  })

  // The old line takes 342 chairs, of which 60 have left.
  expect lift.name == "Last Chair"
  expect world.longest_line.wait == 282 + newcomers.ceil_div(2)
}

fn remark_on_line(wait: Int) -> Text? {
  var world = nursery(:quad, [])
  world.longest_line = LongLine { wait, time: 15 * hour }
  Report.of(world).remarks.last()
}

test "the evening's card gives the longest line to the nearest minute, with halves going up" {
  for (seconds, shown) in [(40, 19), (30, 19), (25, 18)] {
    expect remark_on_line(18 * minute + seconds / 5)
      == "The longest line was {shown} min, for Snowdrop at 15:00."
  }
}

// A resort with one lift, Snowdrop, where so many guests arrive on each tick from opening.
fn nursery(model: Model, arrivals: [Size]) -> World {
  var world = World(with_chairs(nursery_slope(), "Snowdrop", model), guests: 0)
  var bookings = List<Booking>()
  for tick, count in arrivals {
    bookings.grow_by(count, Booking { ability: :expert, arrives: opening + tick })
  }

  world.day = Day(world.resort.links(), bookings)
  world
}

fn standing_lift(world: World) -> Size? {
  world.resort.routes.find_where(it => it.piece.lift is not none and not it.is_removed)
}

// Plays a tick at the nursery, where each guest wants one ride as soon as they arrive.
fn play_tick(edit world: World) {
  lift = standing_lift(world)
  world.day.step((day, id) => {
    if day.guests[id].activity is :expected and lift is some(route) {
      :follow(route)
    } else {
      :head_home
    }
  })
}

// Each group joins the line on a tick of its own, just after the lift has been given those chairs.
// This returns how many are on each chair from the next on, and expects them to board in order.
fn loads(groups: [(Model, Size)]) -> List<Int> {
  var world = nursery(:double, groups.map(group => group.1)), chairs = List<List<Int>>()
  while chairs.sum(riders => riders.size) < world.day.guests.size {
    if groups.get(chairs.size) is some((model, _)) {
      world.rebuild(with_chairs(world.plan, "Snowdrop", model))
    }

    play_tick(edit world)
    chairs.push(just_boarded(world, world.plan.pieces[0]))
  }

  expect chairs.flat_map(riders => riders) == List.filled_by(world.day.guests.size, id => id)
  chairs[1..].map(riders => riders.size)
}

test "new chairs start after the last old one that has a guest" {
  expect loads([(:quad, 10), (:six, 7)]) == [4, 4, 2, 6, 1]
}

test "chairs that are changed back start after those that replaced them" {
  expect loads([(:quad, 10), (:six, 7), (:quad, 5)]) == [4, 4, 2, 6, 1, 4, 1]
}

test "new chairs start at once if nobody is waiting" { expect loads([(:eight, 9)]) == [8, 1] }

test "a line's minutes count a last chair that isn't full" {
  for (waiting, minutes) in [(0, 0), (1, 1), (48, 1), (49, 2)] {
    var world = nursery(:quad, [waiting])
    play_tick(edit world)
    expect census.traffic(world.day.guests, 2)[0].minutes_to_board(opening) == minutes
  }
}

// A plain model of one lift. `fitting` counts the times that its chairs have been changed.
data Waiter { id: Int, fitting: Int, seats: Int }
type PlainLift { seats: Int, fitting: Int = 0, line: List<Waiter> = [] }

// A chair takes guests from the front, until it's full or the next joined after a change.
fn PlainLift.send_chair(edit self) -> List<Int> {
  front = copy (@line.first() else return [])
  var riders = List<Int>()
  while riders.size < front.seats and @line.first()?.fitting == front.fitting {
    riders.push(@line[0].id)
    _ = @line.remove(0)
  }

  riders
}

// To fit chairs to a lift that has been removed is to draw it again.
type Change = fit(Model) | remove | stop | close_early | undo
type Arrivals = Size where it <= 30
data Turn { changes: List<Change>, arrivals: Arrivals }
type Turns = List<Turn> where it.size <= 12

fn changed(lift: Lift?, change: Change, before: Lift?) -> Lift? {
  match change {
    :fit(model) => Lift { model }
    :remove => none
    :stop => Lift { ..try lift, is_running: false }
    :close_early => Lift { ..try lift, closes: 10 * hour }
    :undo => before
  }
}

test "however a lift is changed, it has one line and sends off one chair at a time" (turns: Turns) {
  set_time_limit(2m)
  var world = nursery(:quad, turns.map(turn => turn.arrivals)), plain = PlainLift { seats: 4 }
  (piece, run) = (copy world.plan.pieces[0], copy world.plan.pieces[1])
  var lift = piece.lift, before = piece.lift, arrived = 0, departures = List<Int>()
  for tick in 0..turns.size + turns.sum(turn => turn.arrivals) {
    turn = turns.get(tick) else Turn { changes: [], arrivals: 0 }
    for change in turn.changes {
      (lift, before) = (changed(lift, change, before), lift)
      world.rebuild(Plan {
        pieces: if lift is none { [run] } else { [Piece { ..piece, lift }, run] },
      })

      if lift is some(built) and built.model.seats != plain.seats {
        (plain.seats, plain.fitting) = (built.model.seats, plain.fitting + 1)
      }

      expect_traffic(world, plain, departures)
    }

    play_tick(edit world)
    riders = plain.send_chair()
    expect just_boarded(world, piece) == riders

    departures.grow_by(riders.size, opening + tick)
    for id in arrived..arrived + turn.arrivals {
      if lift?.is_running == true {
        plain.line.push(Waiter { id, fitting: plain.fitting, seats: plain.seats })
      }
    }

    arrived += turn.arrivals
    expect_traffic(world, plain, departures)
  }

  expect Census.of(world.day.guests).in_line == 0
}

// Checks what the card of the nursery's lift is given, unless the lift has been removed.
fn expect_traffic(world: World, plain: PlainLift, departures: [Int]) {
  id = standing_lift(world) else return
  traffic = census.traffic(world.day.guests, world.resort.routes.size)[id]
  ride = world.resort.routes[id].link.ride_ticks()
  expect traffic.waiting == plain.line.size
  expect traffic.moving == departures.count(time => time + ride >= world.day.now)

  var ahead = copy plain, ticks = 0
  while not ahead.send_chair().is_empty() { ticks += 1 }
  expect traffic.minutes_to_board(world.day.now - 1) == ticks.ceil_div(12)
}
