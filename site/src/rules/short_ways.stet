// The ways home that have no long line, going by the lines as they stand.
import ./clock { sweep }
import ./grades { Ability }
import ./lines { Line }
import ./links { Link, village }

// This is a way home, as `can_get_home` has it, on which no line is over 15 minutes now.
pub spec fn has_short_way(
  links: [Link],
  lines: [Line],
  now: Int,
  ability: Ability,
  junction: Int,
  time: Int,
) -> Bool {
  decreases sweep - time

  if time > sweep { return false }
  junction == village or any id, link in links {
    id < lines.size
      and (link.way is :run(_) or lines[id].chair - now <= 15 * clock.minute)
      and link.from == junction
      and link.suits(ability)
      and time <= link.closes
      and has_short_way(links, lines, now, ability, link.to, time + link.allowed_ticks(ability))
  }
}
