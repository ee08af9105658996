// Every day ends. Up to the sweep a guest may do as they like, and after it each move takes them
// nearer to home.
import ./clock { sweep }
import ./day { Day }
import ./guests { Guest, Wish }
import ./timetable { Timetable }

// Plays the rest of a day. `wishes` has each guest's wish for each tick, so it can stand for any
// crowd, however stubborn. The page plays the same ticks one frame at a time.
pub fn play_out(edit day: Day, wishes: Map<(Size, Int), Wish>) {
  claim terminates
  claim day.is_over()

  for id in 0..day.guests.size {
    invariant every earlier in 0..id { day.guests[earlier].has_left() }

    while not day.guests[id].has_left() {
      invariant every earlier in 0..id { day.guests[earlier].has_left() }
      decreases (
        changes_to_heed(day, id),
        most_moves_left(day.guests[id], day.timetable),
        day.guests[id].until - day.now,
      )

      day.step((seen, guest) => wishes.get((guest, seen.now)) else :head_home)
    }
  }
}

// Only a change to the resort frees a guest or shortens their rest, so that can happen at most once
// from here.
spec fn changes_to_heed(day: Day, id: Int) -> Int {
  if day.guests[id].has_change_to_heed(day.now, day.timetable) { 1 } else { 0 }
}

// More than a guest can make after the sweep: two for each link, and two to end the day.
const most_moves_after_sweep = 2 * (sweep + 1) + 4

spec fn most_moves_left(guest: Guest, timetable: Timetable) -> Int {
  if guest.has_left() { return 0 }
  from_home = sweep - timetable.last_departure(guest.ability, guest.junction)
  after_sweep = match guest.activity {
    :stranded => 1
    :in_line(_, _) => 2 * from_home + 3
    else => 2 * from_home + 2
  }

  max(sweep + 1 - guest.until, 0) * most_moves_after_sweep + after_sweep
}
