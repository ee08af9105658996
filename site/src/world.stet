// The resort, its guests and the passing days. Nothing here knows how it's drawn.
import ./crowd { Crowd }
import ./map/plan { Plan }
import ./map/resort { Resort }
import ./report { Report }
import ./rules/clock { hour, opening }
import ./rules/day { Day }
import ./rules/guests { Guest }

pub const guest_count = 30_000

// One day gives way to the next at this time.
pub const dawn = 7 * hour

// Only this many guests leave tracks, since everyone's would cover the runs within minutes.
const carver_count = 400

// A guest as they were on setting off down a run.
pub data Descent { id: Size, guest: Guest }

// `time` is in ticks, and runs on past midnight until dawn. `revision` counts the changes to
// `resort`. `final_report` is the day's report as it was on the tick that the day ended, and
// `yesterday` is the one that it's compared with.
pub type World {
  pub readonly plan: Plan,
  pub readonly resort: Resort,
  pub readonly day: Day,
  pub readonly day_number: Int,
  pub readonly time: F64 = F64(dawn),
  pub readonly revision: Int = 0,
  pub readonly descents: List<Descent> = [],
  pub readonly final_report: Report? = none,
  pub readonly yesterday: Report? = none,
  crowd: Crowd,
}
  // The day is played on the links of the resort, and the resort is the plan that's shown.
  claim @day.timetable.links.size == @resort.routes.size
  claim every id, route in @resort.routes { @day.timetable.links[id] == route.link }
  claim @resort.shows(@plan)
  // A run may be posted harder while guests are on it, but it's never too steep for them.
  claim every guest in @day.guests {
    if guest.activity is :skiing(id) {
      id < @resort.routes.size and @resort.routes[id].piece.is_gentle_enough_for(guest.ability)
    }
  }
  // A day has its final report from the moment that its last guest is back, and not before.
  claim (@final_report is not none) == (@day.guests.size > 0 and @day.went_out == @day.guests.size)

pub fn World.new(take plan: Plan, guests: Size = guest_count, day_number: Int = 1) -> World {
  claim result.plan == plan and result.day.guests.size == guests and result.day_number == day_number

  resort = Resort(plan)
  day = Day(resort.links(), crowd.bookings(guests, day_number))
  World { plan, resort, day, day_number, crowd: Crowd(guests, day_number) }
}

// Changes the resort in the middle of a day.
pub fn World.rebuild(edit self, take plan: Plan) {
  claim @plan == plan and @day.guests == old @day.guests
  claim @final_report == old @final_report and @yesterday == old @yesterday

  @resort.adopt(plan)
  @day.alter(@resort.links())
  @plan = plan
  @revision += 1
}

pub fn World.is_over(self) -> Bool { @day.is_over() }

pub fn World.is_asleep(self) -> Bool { @is_over() or @time < F64(opening) }

pub fn World.advance(edit self, ticks: F64) {
  claim if old @is_over() and @day_number == old @day_number { @final_report == old @final_report }

  @time += ticks
  while F64(@day.now) <= @time and not @is_over() { @play_tick() }

  // A line can last all night. The resort then stays empty for an hour, so the day gets its card.
  if @is_over() and @time >= F64(max(dawn + 24 * hour, @day.now + hour)) { @start_next_day() }
}

fn World.play_tick(edit self) {
  proved require not @is_over()

  @crowd.watch_lines(@day, @resort.junctions.size)
  @day.step((seen, id) => @crowd.wish(seen, @resort, id))
  if @day.is_over() { @final_report = compared_report(@day, @resort, @yesterday) }
  @note_descents()
}

fn compared_report(day: Day, resort: Resort, yesterday: Report?) -> Report {
  proved require resort.routes.size == day.timetable.links.size

  var today = Report.of(day, resort)
  if yesterday is some(before) { today.compare_with(before) }
  today
}

// Today's report, so far.
pub fn World.report(self) -> Report { @final_report else Report.of(@day, @resort) }

fn World.note_descents(edit self) {
  for id in 0..min(carver_count, @day.guests.size) {
    guest = @day.guests[id]
    if guest.since == @day.now - 1 and guest.activity is :skiing(_) {
      @descents.push(Descent { id, guest })
    }
  }
}

pub fn World.advance_to(edit self, time: Int) { @advance(max(F64(time) - @time, 0.0)) }

// Plays the rest of the day, or all of the next if this one has ended. The clock stops on the tick
// that the last guest is back, however late that is.
pub fn World.play_to_evening(edit self) {
  claim @is_over()

  if @is_over() { @start_next_day() }
  while not @is_over() { @play_tick() }
  @time = F64(@day.now - 1)
}

pub fn World.start_next_day(edit self) {
  claim @plan == old @plan and @day.guests.size == old @day.guests.size
  claim @day_number == old @day_number + 1 and @yesterday == old @final_report

  next = World(@plan, guests: @day.guests.size, day_number: @day_number + 1)
  self = World { ..next, revision: @revision + 1, yesterday: @final_report }
}

// The next day, for a whole new resort, so it isn't compared with this one.
pub fn World.start_afresh(edit self) {
  claim @yesterday is none

  @start_next_day()
  @yesterday = none
}
