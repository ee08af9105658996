// Works backward from the closing times to each ability's last safe departure from each junction.
import ./clock { no_time, sweep }
import ./grades { Ability }
import ./links { Link, village }

// What it means to have a way home: some chain of links, each of which suits the guest and is still
// open when they reach it, ends in the village before the sweep.
pub spec fn can_get_home(links: [Link], ability: Ability, junction: Int, time: Int) -> Bool {
  decreases sweep - time

  if time > sweep { return false }
  junction == village or any link in links {
    link.from == junction
      and link.suits(ability)
      and time <= link.closes
      and can_get_home(links, ability, link.to, time + link.allowed_ticks(ability))
  }
}

pub type Deadline = Int where no_time <= it <= sweep

// `departures` has a list for each ability, with a deadline for each junction.
pub type Timetable { pub readonly links: List<Link>, departures: List<List<Deadline>> }
  where departures.size == 4
  claim every ability: Ability { is_sound(@links, ability, @departures[Int(ability)]) }
  claim every ability: Ability { is_settled(@links, ability, @departures[Int(ability)]) }

pub fn Timetable.new(take links: List<Link>) -> Timetable {
  claim result.links == links

  departures: List<List<Deadline>> = [
    work_backward(links, :beginner),
    work_backward(links, :intermediate),
    work_backward(links, :advanced),
    work_backward(links, :expert),
  ]
  Timetable { links, departures }
}

pub fn Timetable.last_departure(self, ability: Ability, junction: Int) -> Deadline {
  deadline_at(@departures[Int(ability)], junction)
}

// The link to take from a junction at its last safe departure.
pub fn Timetable.last_link(self, ability: Ability, junction: Int) -> Size? {
  spec last = @last_departure(ability, junction)
  claim if junction != village and last != no_time { result is not none }
  claim if result is some(id) {
    id < @links.size
      and @links[id].admits(ability, junction, last)
      and last + @links[id].allowed_ticks(ability) <= @last_departure(ability, @links[id].to)
  }

  @links.find_where(link => supports(link, ability, @departures[Int(ability)], junction))
}

// A junction that's past the end of the list has no links.
fn deadline_at(deadlines: [Deadline], junction: Int) -> Deadline {
  deadlines.get(junction) else no_time
}

// The last time to set off along a link, and still meet the deadline at its far end.
fn last_start(link: Link, ability: Ability, deadlines: [Deadline]) -> Int {
  min(link.closes, deadline_at(deadlines, link.to) - link.allowed_ticks(ability))
}

fn supports(link: Link, ability: Ability, deadlines: [Deadline], junction: Int) -> Bool {
  link.from == junction
    and link.suits(ability)
    and deadline_at(deadlines, junction) <= last_start(link, ability, deadlines)
}

fn improves(link: Link, ability: Ability, deadlines: [Deadline]) -> Bool {
  link.suits(ability) and last_start(link, ability, deadlines) > deadline_at(deadlines, link.from)
}

// No deadline is too late.
spec fn is_sound(links: [Link], ability: Ability, deadlines: [Deadline]) -> Bool {
  deadline_at(deadlines, village) == sweep and every junction in 1..deadlines.size {
    deadlines[junction] == no_time
      or any link in links { supports(link, ability, deadlines, junction) }
  }
}

// No deadline is too early.
spec fn is_settled(links: [Link], ability: Ability, deadlines: [Deadline]) -> Bool {
  every link in links { not improves(link, ability, deadlines) }
}

fn work_backward(links: [Link], ability: Ability) -> List<Deadline> {
  claim is_sound(links, ability, result) and is_settled(links, ability, result)
  claim terminates

  highest = links.map(link => link.from).max() else village
  var deadlines = List<Deadline>.filled(highest + 1, no_time), id: Size = 0
  deadlines[village] = sweep
  loop {
    // Deadlines only get later, so the link that supports each one goes on supporting it.
    invariant is_sound(links, ability, deadlines)
    decreases deadlines.sum(deadline => sweep - deadline)

    // This runs whenever a line becomes long or short, so each search goes on from the last.
    if links[id..].find_where(link => improves(link, ability, deadlines)) is some(farther) {
      id += farther
    } else {
      id = links.find_where(link => improves(link, ability, deadlines)) else return deadlines
    }

    deadlines[links[id].from] = last_start(links[id], ability, deadlines)
  }
}

// There's a way home at the last safe departure and at any time before it, and at no time after.
pub proof fn is_exact(timetable: Timetable, ability: Ability, junction: Int, time: Int) {
  require time >= 0
  decreases sweep - time
  claim can_get_home(timetable.links, ability, junction, time)
    == (time <= timetable.last_departure(ability, junction))

  if time <= sweep {
    prove every link in timetable.links {
      can_get_home(timetable.links, ability, link.to, time + link.allowed_ticks(ability))
        == (time + link.allowed_ticks(ability) <= timetable.last_departure(ability, link.to))
    } by {
      is_exact(timetable, ability, link.to, time + link.allowed_ticks(ability))
    }
  }
}

// The same, of all junctions and times at once.
pub proof fn is_exact_everywhere(timetable: Timetable, ability: Ability) {
  claim every junction: Int {
    every time: Int {
      time < 0
        or can_get_home(timetable.links, ability, junction, time)
          == (time <= timetable.last_departure(ability, junction))
    }
  } by {
    if time >= 0 { is_exact(timetable, ability, junction, time) }
  }
}

// Whether all the old links are still there, and none closes any earlier than it did. A run that's
// posted harder has closed to those who can no longer ski it.
pub spec fn closes_nothing_earlier(before: [Link], after: [Link]) -> Bool {
  before.size <= after.size and every id, link in before {
    link.may_become(after[id])
      and link.closes <= after[id].closes
      and every ability: Ability { after[id].suits(ability) or not link.suits(ability) }
  }
}

// New chairs, new links, later closing times and easier grades never bring a last safe departure
// forward.
pub proof fn keeps_every_departure(before: Timetable, after: Timetable) {
  require closes_nothing_earlier(before.links, after.links)
  claim every ability: Ability {
    every junction: Int {
      before.last_departure(ability, junction) <= after.last_departure(ability, junction)
    }
  } by {
    keeps_departure(before, after, ability, junction)
  }
}

proof fn keeps_departure(before: Timetable, after: Timetable, ability: Ability, junction: Int) {
  require closes_nothing_earlier(before.links, after.links)
  decreases sweep - before.last_departure(ability, junction)
  claim before.last_departure(ability, junction) <= after.last_departure(ability, junction)

  if junction != village
      and before.last_departure(ability, junction) != no_time
      and before.last_link(ability, junction) is some(id) {
    keeps_departure(before, after, ability, before.links[id].to)
    prove not improves(after.links[id], ability, after.departures[Int(ability)])
  }
}
