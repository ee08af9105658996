import ./clock { hour, sweep }
import ./links { Link }

// Junction 1 is halfway up, and 2 is a summit with only a red run down.
const two_stages: List<Link> = [
  Link { from: 0, to: 1, way: :lift(4), meters: 900, closes: 16 * hour },
  Link { from: 1, to: 2, way: :lift(4), meters: 900, closes: 16 * hour },
  Link { from: 2, to: 1, way: :run(:red), meters: 900, closes: sweep },
  Link { from: 1, to: 0, way: :run(:green), meters: 900, closes: sweep },
]

test "a summit with only a red run traps those who can't ski it" {
  timetable = Timetable(two_stages)
  expect Ability.all.map(ability => is_trap(timetable, ability, 2)) == [true, true, false, false]
  expect last_way_home(timetable, :advanced, 2) == [2, 3]
  expect last_way_home(timetable, :beginner, 2).is_empty()
  expect usable_links(timetable, :beginner).sorted() == [0, 3]
  expect usable_links(timetable, :expert).size == 4
}

test "a place is given no way home if its way would mean leaving before the resort opens" {
  chain = List.filled_by(6, k => Link {
    from: k + 1,
    to: k,
    way: :lift(4),
    meters: 1799,
    closes: 10 * hour,
  })

  timetable = Timetable(chain)
  expect not is_trap(timetable, :expert, 5) and last_way_home(timetable, :expert, 5).size == 5
  expect is_trap(timetable, :expert, 6) and last_way_home(timetable, :expert, 6).is_empty()
}
