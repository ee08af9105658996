import ./clock { hour, minute }

// Junction 1 is a ridge above the village, 2 is the next valley, and 3 is a valley beyond that.
// Each ride takes five minutes.
const three_valleys: List<Link> = [
  Link { from: 1, to: 0, way: :run(:green), meters: 1439, closes: sweep },
  Link { from: 2, to: 1, way: :lift(4), meters: 1799, closes: 16 * hour },
  Link { from: 3, to: 2, way: :lift(4), meters: 1799, closes: 17 * hour },
  Link { from: 3, to: 0, way: :run(:black), meters: 2159, closes: sweep },
  Link { from: 4, to: 1, way: :run(:blue), meters: 500, closes: sweep },
]

test "deadlines are worked backward through runs, closing times and connections" {
  timetable = Timetable(three_valleys)
  expect clock.text(timetable.last_departure(:beginner, 1)) == "17:20"
  expect clock.text(timetable.last_departure(:beginner, 2)) == "16:00"
  expect timetable.last_departure(:beginner, 3) == 16 * hour - 20 * minute
  expect timetable.last_link(:beginner, 3) == 2
}

test "a steep way home only helps those who can ski it" {
  timetable = Timetable(three_valleys)
  expect clock.text(timetable.last_departure(:expert, 3)) == "17:20"
  expect timetable.last_departure(:beginner, 4) == no_time
  expect timetable.last_link(:beginner, 4) is none
  expect timetable.last_departure(:intermediate, 4) > 17 * hour
}

test "with no links, only the village is safe" {
  expect Timetable([]).last_departure(:expert, village) == sweep
  expect Timetable([]).last_departure(:expert, 1) == no_time
}
