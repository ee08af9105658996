// The resort as the rules see it: numbered junctions, and the lifts and runs that link them.
import ./clock { minute }
import ./grades { Ability, Grade }

// Every guest's day begins and ends at this junction.
pub const village = 0

// How far a chair travels in a tick, which is also how far apart the chairs hang.
pub const cable_pace = 30

// A plan for getting home leaves this long for the line at each lift.
pub const line_allowance = 15 * minute

pub type Seats = Int where 1 <= it <= 100
pub type Way = run(Grade) | lift(Seats)

// `closes` is the last time at which a guest may start down a run, or join a lift's line.
pub data Link { from: Size, to: Size, way: Way, meters: Size, closes: Int }

pub fn Link.suits(self, ability: Ability) -> Bool {
  match @way {
    :run(grade) => ability.can_ski(grade)
    :lift(_) => true
  }
}

// During a day, only a link's closing time, a lift's chairs and a run's grade can change.
pub fn Link.may_become(self, next: Link) -> Bool {
  (@from, @to, @meters) == (next.from, next.to, next.meters)
    and (@way is :lift(_)) == (next.way is :lift(_))
}

pub fn Link.ride_ticks(self) -> Int { @meters / cable_pace + 1 }

// How long a plan leaves for getting from one end to the other.
pub fn Link.allowed_ticks(self, ability: Ability) -> Int {
  claim result >= 1

  match @way {
    :run(_) => @meters / ability.pace + 1
    :lift(_) => line_allowance + @ride_ticks()
  }
}

// Whether a guest who stands at this junction at this time may set off along the link.
pub fn Link.admits(self, ability: Ability, junction: Int, time: Int) -> Bool {
  spec is_too_hard = @way is :run(grade) and not ability.can_ski(grade)
  claim result == not (junction != @from or time > @closes or is_too_hard)

  @from == junction and @suits(ability) and time <= @closes
}
