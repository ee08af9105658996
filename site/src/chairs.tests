// These change a lift's chairs, or the lift itself, while it has a line.
import ./helpers/plans { nursery_slope, route_named, with_chairs }
import ./map/plan { Lift, Model, Piece, Plan }
import ./map/sample { three_valleys }
import ./rules/census { Census }
import ./rules/clock { hour, minute, opening }
import ./rules/day { Booking }
import ./world { World, booked_world, play_wishes }

// The guests who left a lift's bottom station on the last tick. This goes by where the lift stands,
// as a viewer would, and not by its number.
fn just_boarded(world: World, lift: Piece) -> List<Int> {
  var found = List<Int>()
  for id, guest in world.day.guests {
    :riding(route, _) = guest.activity else continue
    if guest.since == world.day.now - 1 and world.resort.routes[route].piece.path == lift.path {
      found.push(id)
    }
  }

  found
}

test "when Last Chair becomes a gondola in the rush, its line leaves first, on the old chairs" {
  set_time_limit(2m)
  var world = World(three_valleys()), waiting = Set<Int>()
  world.advance_to(15 * hour + 40 * minute)
  route = route_named(world, "Last Chair")
  lift = world.resort.routes[route].piece
  for id, guest in world.day.guests {
    if guest.activity is :in_line(joined, _) and joined == route { waiting.add(id) }
  }

  expect waiting.size == 2730

  world.rebuild(with_chairs(world.plan, "Last Chair", :gondola))
  while waiting.size > 0 {
    world.advance(1.0)
    riders = just_boarded(world, lift)
    expect riders.size == min(8, waiting.size)
    for id in riders { expect waiting.swap_remove(id) }
  }

  expect clock.text(world.day.now - 1) == "16:08"

  var fullest = 0
  while not world.is_over() {
    world.advance(1.0)
    fullest = max(fullest, just_boarded(world, lift).size)
  }

  expect fullest == 12
  expect Census.of(world.day.guests) == Census { home: 30_000 }
}

// A resort with one lift, Snowdrop, where so many guests arrive on each tick from opening.
fn nursery(model: Model, arrivals: [Size]) -> World {
  var bookings = List<Booking>()
  for tick, count in arrivals {
    bookings.grow_by(count, Booking { ability: :expert, arrives: opening + tick })
  }

  booked_world(with_chairs(nursery_slope(), "Snowdrop", model), bookings)
}

fn standing_lift(world: World) -> Size? {
  world.resort.routes.find_where(it => it.is_standing_lift())
}

// Plays a tick at the nursery, where each guest wants one ride as soon as they arrive.
fn play_tick(edit world: World) {
  lift = standing_lift(world)
  play_wishes(edit world, (day, id) => {
    if day.guests[id].activity is :expected and lift is some(route) {
      :follow(route)
    } else {
      :head_home
    }
  })
}

// Each group joins the line on a tick of its own, just after the lift has been given those chairs.
// This returns how many are on each chair from the next on, and expects them to board in order.
fn loads(groups: [(Model, Size)]) -> List<Int> {
  var world = nursery(:double, groups.map(group => group.1)), chairs = List<List<Int>>()
  while chairs.sum(riders => riders.size) < world.day.guests.size {
    if groups.get(chairs.size) is some((model, _)) {
      world.rebuild(with_chairs(world.plan, "Snowdrop", model))
    }

    play_tick(edit world)
    chairs.push(just_boarded(world, world.plan.pieces[0]))
  }

  expect chairs.flat_map(riders => riders) == List.filled_by(world.day.guests.size, id => id)
  chairs[1..].map(riders => riders.size)
}

test "new chairs start after the last old one that has a guest" {
  expect loads([(:quad, 10), (:six, 7)]) == [4, 4, 2, 6, 1]
}

test "chairs that are changed back start after those that replaced them" {
  expect loads([(:quad, 10), (:six, 7), (:quad, 5)]) == [4, 4, 2, 6, 1, 4, 1]
}

test "new chairs start at once if nobody is waiting" { expect loads([(:eight, 9)]) == [8, 1] }

test "a line's minutes count a last chair that isn't full" {
  for (waiting, minutes) in [(0, 0), (1, 1), (48, 1), (49, 2)] {
    var world = nursery(:quad, [waiting])
    play_tick(edit world)
    expect census.traffic(world.day.guests, 2)[0].minutes_to_board(opening) == minutes
  }
}

// A plain model of one lift. `fitting` counts the times that its chairs have been changed.
data Waiter { id: Int, fitting: Int, seats: Int }
type PlainLift { seats: Int, fitting: Int = 0, line: List<Waiter> = [] }

// A chair takes guests from the front, until it's full or the next joined after a change.
fn PlainLift.send_chair(edit self) -> List<Int> {
  front = copy (@line.first() else return [])
  var riders = List<Int>()
  while riders.size < front.seats and @line.first()?.fitting == front.fitting {
    riders.push(@line[0].id)
    _ = @line.remove(0)
  }

  riders
}

// To fit chairs to a lift that has been removed is to draw it again.
type Change = fit(Model) | remove | stop | close_early | undo
type Arrivals = Size where it <= 30
data Turn { changes: List<Change>, arrivals: Arrivals }
type Turns = List<Turn> where it.size <= 12

fn changed(lift: Lift?, change: Change, before: Lift?) -> Lift? {
  match change {
    :fit(model) => Lift { model }
    :remove => none
    :stop => Lift { ..try lift, is_running: false }
    :close_early => Lift { ..try lift, closes: 10 * hour }
    :undo => before
  }
}

test "however a lift is changed, it has one line and sends off one chair at a time" (turns: Turns) {
  set_time_limit(2m)
  var world = nursery(:quad, turns.map(turn => turn.arrivals)), plain = PlainLift { seats: 4 }
  (piece, run) = (copy world.plan.pieces[0], copy world.plan.pieces[1])
  var lift = piece.lift, before = piece.lift, arrived = 0, departures = List<Int>()
  for tick in 0..turns.size + turns.sum(turn => turn.arrivals) {
    turn = turns.get(tick) else Turn { changes: [], arrivals: 0 }
    for change in turn.changes {
      (lift, before) = (changed(lift, change, before), lift)
      world.rebuild(Plan {
        pieces: if lift is none { [run] } else { [Piece { ..piece, lift }, run] },
      })

      if lift is some(built) and built.model.seats != plain.seats {
        (plain.seats, plain.fitting) = (built.model.seats, plain.fitting + 1)
      }

      expect_traffic(world, plain, departures)
    }

    play_tick(edit world)
    riders = plain.send_chair()
    expect just_boarded(world, piece) == riders

    departures.grow_by(riders.size, opening + tick)
    for id in arrived..arrived + turn.arrivals {
      if lift?.is_running == true {
        plain.line.push(Waiter { id, fitting: plain.fitting, seats: plain.seats })
      }
    }

    arrived += turn.arrivals
    expect_traffic(world, plain, departures)
  }

  expect Census.of(world.day.guests).in_line == 0
}

// Checks what the card of the nursery's lift is given, unless the lift has been removed.
fn expect_traffic(world: World, plain: PlainLift, departures: [Int]) {
  id = standing_lift(world) else return
  traffic = census.traffic(world.day.guests, world.resort.routes.size)[id]
  ride = world.resort.routes[id].link.ride_ticks()
  expect traffic.waiting == plain.line.size
  expect traffic.moving == departures.count(time => time + ride >= world.day.now)

  var ahead = copy plain, ticks = 0
  while not ahead.send_chair().is_empty() { ticks += 1 }
  expect traffic.minutes_to_board(world.day.now - 1) == ticks.ceil_div(12)
}
