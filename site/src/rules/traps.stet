// What the timetable says about the resort as a whole: where the traps are, and the ways round
// them.
import ./clock { opening, sweep }
import ./grades { Ability }
import ./links { Link, village }
import ./timetable { Timetable, can_get_home, is_exact }

// A trap is a place with no way home, even for someone who set off as the resort opened.
pub fn is_trap(timetable: Timetable, ability: Ability, junction: Size) -> Bool {
  claim result == not can_get_home(timetable.links, ability, junction, opening)

  proof is_exact(timetable, ability, junction, opening)
  timetable.last_departure(ability, junction) < opening
}

// The links that lead home from a junction at its last safe departure, in order.
pub fn last_way_home(timetable: Timetable, ability: Ability, junction: Size) -> List<Size> {
  claim terminates
  claim if is_trap(timetable, ability, junction) {
    result.is_empty()
  } else {
    leads(result, timetable.links, ability, junction, village)
  }

  if is_trap(timetable, ability, junction) { return [] }
  var way = List<Size>(), at = junction
  while at != village and timetable.last_link(ability, at) is some(id) {
    invariant leads(way, timetable.links, ability, junction, at)
    decreases sweep - timetable.last_departure(ability, at)

    way.push(id)
    at = timetable.links[id].to
  }

  way
}

// Whether each link suits the guest and starts where the one before it ends.
spec fn leads(way: [Size], links: [Link], ability: Ability, from: Int, to: Int) -> Bool {
  if way.is_empty() { return from == to }
  (every id in way { id < links.size and links[id].suits(ability) })
    and links[way[0]].from == from
    and links[way[way.size - 1]].to == to
    and every k in 1..way.size { links[way[k]].from == links[way[k - 1]].to }
}

// The links that such a guest can reach from the village without entering a trap.
pub fn usable_links(timetable: Timetable, ability: Ability) -> List<Size> {
  var usable = List<Size>(), reached = Set<Size>.of([village]), unexplored: List<Size> = [village]
  while unexplored.pop() is some(junction) {
    for id, link in timetable.links {
      if not link.admits(ability, junction, opening) or is_trap(timetable, ability, link.to) {
        continue
      }

      usable.push(id)
      if not reached.has(link.to) { unexplored.push(link.to) }
      reached.add(link.to)
    }
  }

  usable
}
