// A lift's line. A chair leaves on every tick and the line is first come, first served, so a
// guest's chair is known as soon as they join. The line only has to remember the next free seat,
// and the sizes of any chairs that have since been changed. `seats` is always the lift's size now.
import ./links { Seats, line_allowance }

// A chair is named by the tick on which it leaves.
pub data Seat { chair: Int, place: Size }

// Chairs that a lift no longer offers. They follow any that were retired earlier, and `end` is the
// first chair after them.
pub data OldChairs { seats: Seats, end: Int }

// Every chair before `chair` has left, is full or is an old one, and that one has `taken` guests.
pub type Line {
  pub readonly chair: Int = 0,
  pub readonly taken: Size = 0,
  pub readonly retired: List<OldChairs> = [],
}
  claim every chairs in @retired { chairs.end <= @chair }

pub fn Line.new() -> Line { Line {} }

// How long a guest who joined now would wait.
pub fn Line.wait(self, now: Int) -> Int { max(@chair - now, 1) }

pub fn Line.is_long(self, now: Int) -> Bool { @wait(now) > line_allowance }

// The old chairs from this one on. It searches backward, so that changes long past cost nothing.
pub fn Line.retired_from(self, chair: Int) -> [OldChairs] {
  last_gone = @retired.find_last_where(chairs => chairs.end <= chair) else -1
  @retired[last_gone + 1..]
}

pub fn Line.seats_on(self, chair: Int, seats: Seats) -> Seats {
  @retired_from(chair).first()?.seats else seats
}

// How many seats there are on the chairs from `first` up to `end`, which is left out.
pub fn Line.seats_between(self, first: Int, end: Int, seats: Seats) -> Int {
  var total = 0, next = first
  for chairs in @retired_from(first) {
    stop = chairs.end.clamp(next, end)
    total += (stop - next) * chairs.seats
    next = stop
  }

  total + (end - next) * seats
}

// The most guests that this line can have put on a chair.
pub spec fn Line.load(self, chair: Int, seats: Seats) -> Int {
  if chair < @chair {
    @seats_on(chair, seats)
  } else if chair == @chair {
    min(@taken, seats - 1)
  } else {
    0
  }
}

// The fewest that it has put on a chair that's still to leave. Only the last of the old chairs
// before a change may have been passed over with seats to spare.
pub spec fn Line.least_load(self, chair: Int, seats: Seats) -> Int {
  if @is_last_old(chair) { 1 } else { @load(chair, seats) }
}

pub spec fn Line.is_last_old(self, chair: Int) -> Bool {
  any chairs in @retired { chairs.end == chair + 1 }
}

pub fn Line.join(edit self, now: Int, seats: Seats) -> Seat {
  claim result.chair == now + (old self).wait(now)
  claim @load(result.chair, seats) > (old self).load(result.chair, seats)
  claim every chair: Int { @load(chair, seats) >= (old self).load(chair, seats) }
  claim @seats_on(result.chair, seats) == seats and @retired == old @retired

  // A chair's seats are given out in order, and the next chair is started once they're all taken.
  claim result.place == (if result.chair == old @chair { old @taken } else { 0 })
  claim if result.place + 1 < seats {
    @chair == result.chair and @taken == result.place + 1
  } else {
    @chair == result.chair + 1 and @taken == 0
  }

  if @chair <= now { @start_chair(now + 1) }
  seat = Seat { chair: @chair, place: @taken }
  @taken += 1
  if @taken >= seats { @start_chair(@chair + 1) }
  seat
}

// Those in line keep their chairs, and the new ones start after the last that has a guest.
pub fn Line.retire_chairs(edit self, seats: Seats) {
  claim @chair == old @chair + min(old @taken, 1) and @taken == 0
  claim @retired == old @retired + [OldChairs { seats, end: @chair }]
  claim every chair: Int {
    every next: Seats {
      @seats_on(chair, next)
        == (if chair < @chair { (old self).seats_on(chair, seats) } else { next })
    }
  }

  if @taken > 0 { @start_chair(@chair + 1) }
  @retired.push(OldChairs { seats, end: @chair })
}

fn Line.start_chair(edit self, chair: Int) {
  proved require chair > @chair

  (@chair, @taken) = (chair, 0)
}

test "chairs fill in order, and one that has left can't be boarded" {
  var line = Line()
  seats = List.filled_by(5, _ => line.join(100, 2))
  expect seats.map(seat => (seat.chair, seat.place))
    == [(101, 0), (101, 1), (102, 0), (102, 1), (103, 0)]
  expect line.wait(100) == 3
  expect line.join(103, 2) == Seat { chair: 104, place: 0 }
}

test "each chair keeps its size through changes that are made before any leaves" {
  var line = Line(), chairs = List<Int>()
  for _ in 0..10 { chairs.push(line.join(100, 4).chair) }
  line.retire_chairs(4)
  for _ in 0..7 { chairs.push(line.join(100, 6).chair) }
  line.retire_chairs(6)
  for _ in 0..5 { chairs.push(line.join(100, 4).chair) }
  expect List.filled_by(7, k => chairs.count(chair => chair == 101 + k)) == [4, 4, 2, 6, 1, 4, 1]
  expect List.filled_by(7, k => line.seats_on(101 + k, 4)) == [4, 4, 4, 6, 6, 4, 4]
  expect line.seats_between(103, 107, 4) == 4 + 6 + 6 + 4
}
