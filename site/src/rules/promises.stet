// The resort's promises in plain terms. Each is proved of every Day, from that type's claims.
import ./census { Census }
import ./clock { sweep }
import ./day { Day }
import ./grades { Ability }
import ./guests { Activity }
import ./logbook { Spent }
import ./timetable { Timetable, can_get_home, is_exact, keeps_every_departure }

pub proof fn no_chair_carries_more_than_its_seats(day: Day, lift: Size, chair: Int) {
  require lift < day.timetable.links.size
  claim day.guests.count(guest => guest.has_chair(lift, chair)) <= day.seats_on(lift, chair)

  // That's the lift's own size, unless it's one of the old chairs from before a change.
  spec line = day.lines[lift]
  claim if day.timetable.links[lift].way is :lift(seats)
      and (line.retired.is_empty() or chair >= line.chair) {
    day.seats_on(lift, chair) == seats
  }
}

// A change of chairs is the only thing that can leave a seat empty ahead of someone who's waiting.
pub proof fn nobody_waits_behind_a_spare_seat(day: Day, id: Size, chair: Int) {
  require id < day.guests.size
  claim if day.guests[id].activity is :in_line(lift, seat) and day.now < chair < seat.chair {
    spec riders = day.guests.count(guest => guest.has_chair(lift, chair))
    riders == day.seats_on(lift, chair) or (riders >= 1 and day.lines[lift].is_last_old(chair))
  }
}

pub proof fn nobody_boards_before_someone_who_joined_earlier(day: Day) {
  claim every guest in day.guests {
    every other in day.guests { not guest.overtakes(other) }
  }
}

// A guest can get home from where they're heading, once the time that lines overran is given back.
pub proof fn everyone_has_a_way_home(day: Day, id: Size) {
  require id < day.guests.size and not day.cut_off[id]

  spec guest = day.guests[id]
  spec time = max(guest.until - guest.excused, 0)
  claim can_get_home(day.timetable.links, guest.ability, guest.junction, time)

  is_exact(day.timetable, guest.ability, guest.junction, time)
}

// Everyone in a line holds a seat on a chair that's still to leave, whenever the lift closes.
// Day.step claims that they're on it once its tick has been played, unless it would trap them.
pub proof fn everyone_in_line_has_a_chair_coming(day: Day) {
  claim every guest in day.guests {
    if guest.activity is :in_line(_, seat) { guest.until == seat.chair >= day.now }
  }
}

pub proof fn only_those_whom_a_change_cut_off_are_stranded(day: Day) {
  claim every id, guest in day.guests {
    day.cut_off[id] or guest.activity is not :stranded | :rescued
  }
}

pub proof fn new_chairs_move_no_departure(before: Timetable, after: Timetable) {
  require before.links.size == after.links.size
  require every id, link in before.links {
    link.may_become(after.links[id])
      and link.closes == after.links[id].closes
      and (link.way is :lift(_) or link.way == after.links[id].way)
  }

  claim every ability: Ability {
    every junction: Int {
      after.last_departure(ability, junction) == before.last_departure(ability, junction)
    }
  }

  keeps_every_departure(before, after)
  keeps_every_departure(after, before)
}

// This holds even on a day when the resort was changed.
pub proof fn whoever_is_home_after_the_sweep_is_counted_as_late(day: Day) {
  claim every guest in day.guests {
    if guest.activity is :home and guest.since > sweep { guest.was_late }
  }
}

pub proof fn the_guest_count_balances(day: Day) {
  spec count = Census.of(day.guests)
  spec on_mountain = count.skiing + count.in_line + count.riding + count.resting + count.stranded
  claim on_mountain == count.on_mountain() == day.came_in - day.went_out
  claim count.expected + on_mountain + count.home + count.rescued == day.guests.size
}

// The five headings come to the whole of a guest's day, from arriving until they're home or
// fetched. Day.step claims that each tick goes under the heading for what they were doing.
pub proof fn every_moment_of_a_day_is_counted_once(day: Day, id: Size) {
  require id < day.guests.size

  spec guest = day.guests[id]
  spec arrives = day.logbook.diaries[id].arrives
  spec length = match guest.activity {
    :expected => 0
    :home | :rescued => guest.since - arrives
    else => day.now - 1 - arrives
  }

  claim if day.spent(id) returns spent { spent.total() == length }
}

pub proof fn time_goes_under_its_own_heading(before: Spent, activity: Activity, ticks: Int) {
  claim if before.plus(activity, ticks) returns after {
    after.skiing - before.skiing == (if activity is :skiing(_) { ticks } else { 0 })
      and after.riding - before.riding == (if activity is :riding(_, _) { ticks } else { 0 })
      and after.in_line - before.in_line == (if activity is :in_line(_, _) { ticks } else { 0 })
      and after.resting - before.resting == (if activity is :resting { ticks } else { 0 })
      and after.stranded - before.stranded == (if activity is :stranded { ticks } else { 0 })
  }
}
