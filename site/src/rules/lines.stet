// A lift's line. A chair leaves on every tick and the line is first come, first served, so a
// guest's chair is known as soon as they join. The line only has to remember the next free seat.
import ./links { Seats }

// A chair is named by the tick on which it leaves.
pub data Seat { chair: Int, place: Size }

// Every chair before `chair` has left or is full, and that one has `taken` guests.
pub type Line { pub readonly chair: Int = 0, pub readonly taken: Size = 0 }

pub fn Line.new() -> Line { Line {} }

// How long a guest who joined now would wait.
pub fn Line.wait(self, now: Int) -> Int { max(@chair - now, 1) }

// The most guests that this line can have put on a chair.
pub spec fn Line.load(self, chair: Int, seats: Int) -> Int {
  if chair < @chair { seats } else if chair == @chair { min(@taken, seats - 1) } else { 0 }
}

pub fn Line.join(edit self, now: Int, seats: Seats) -> Seat {
  claim result.chair == now + (old self).wait(now)
  claim @load(result.chair, seats) > (old self).load(result.chair, seats)
  claim every chair: Int { @load(chair, seats) >= (old self).load(chair, seats) }

  // Whoever joins next can't leave before this guest does.
  claim @chair >= result.chair

  if @chair <= now { self = Line { chair: now + 1 } }
  seat = Seat { chair: @chair, place: @taken }
  @taken += 1
  if @taken >= seats { self = Line { chair: @chair + 1 } }
  seat
}

test "chairs fill in order, and one that has left can't be boarded" {
  var line = Line()
  seats = List.filled_by(5, _ => line.join(100, 2))
  expect seats.map(seat => (seat.chair, seat.place))
    == [(101, 0), (101, 1), (102, 0), (102, 1), (103, 0)]
  expect line.wait(100) == 3
  expect line.join(103, 2) == Seat { chair: 104, place: 0 }
}
