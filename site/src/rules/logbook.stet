// What has happened so far in a day. An activity's time is written down when it ends, so the log
// costs nothing on the ticks between.
import ./clock { hour }
import ./guests { Activity, Guest }

// Ticks, by what they were spent on.
pub data Spent {
  skiing: Int = 0,
  riding: Int = 0,
  in_line: Int = 0,
  resting: Int = 0,
  stranded: Int = 0,
}

pub spec fn Spent.total(self) -> Int { @skiing + @riding + @in_line + @resting + @stranded }

// Time before arriving or after leaving is no part of a guest's day.
pub fn Spent.plus(self, activity: Activity, ticks: Int) -> Spent {
  match activity {
    :skiing(_) => Spent { ..self, skiing: @skiing + ticks }
    :riding(_, _) => Spent { ..self, riding: @riding + ticks }
    :in_line(_, _) => Spent { ..self, in_line: @in_line + ticks }
    :resting => Spent { ..self, resting: @resting + ticks }
    :stranded => Spent { ..self, stranded: @stranded + ticks }
    :expected | :home | :rescued => self
  }
}

// One guest's day. `spent` goes up to the start of their present activity.
pub data Diary { arrives: Int, spent: Spent = Spent {}, has_skied: Bool = false }

// The same with the present activity too, as far as this time.
pub fn Diary.spent_by(self, guest: Guest, time: Int) -> Spent {
  @spent.plus(guest.activity, time - guest.since)
}

pub spec fn Diary.is_up_to_date(self, guest: Guest) -> Bool {
  if guest.activity is :expected {
    @spent == Spent {} and @arrives == guest.until
  } else {
    @spent.total() == guest.since - @arrives
  }
}

// Whether an earlier copy of the diary and its guest gives the same day up to this time.
pub spec fn Diary.agrees_with(self, guest: Guest, earlier: Diary, was: Guest, time: Int) -> Bool {
  @arrives == earlier.arrives and @spent_by(guest, time) == earlier.spent_by(was, time)
}

// A number of rides, and how long their riders waited between them.
pub data Waits { rides: Int = 0, ticks: Int = 0 }

// A run only has `descents`, which counts those of each ability who set off down it. `line_ticks`
// is the time of all who have boarded a lift or left its line. `waits` is by the hour in which the
// riders joined, counted from midnight. Like those, `longest_wait` is only of guests who boarded.
pub data LinkLog {
  descents: [Int; 4] = [0; 4],
  line_ticks: Int = 0,
  waits: List<Waits> = [],
  longest_wait: Int? = none,
  last_boarding: Int? = none,
}

fn LinkLog.note_ride(edit self, joined: Int, boarded: Int) {
  claim @line_ticks == old @line_ticks

  while @waits.size <= joined / hour { @waits.push(Waits {}) }
  @waits[joined / hour].rides += 1
  @waits[joined / hour].ticks += boarded - joined
  @longest_wait = max(@longest_wait else 0, boarded - joined)
  @last_boarding = boarded
}

// The most ticks that anyone has had to stand in a line, which is known as soon as they join it. It
// can be more than any lift's `longest_wait`, since that leaves out those who let their chairs go.
pub data LongestLine { lift: Size = 0, ticks: Int = 0, joined: Int = 0 }

// A tie goes to the earlier line, and then to the lift with the lower number.
fn LongestLine.note(edit self, lift: Size, joined: Int, ticks: Int) {
  if ticks > @ticks or (ticks == @ticks and joined == @joined and lift < @lift) {
    self = LongestLine { lift, ticks, joined }
  }
}

// The diaries are by the guests' numbers, and the logs by the links'.
pub type Logbook {
  pub readonly diaries: List<Diary>,
  pub readonly links: List<LinkLog>,
  pub readonly longest_line: LongestLine = LongestLine {},
}
  claim @links.sum(log => log.line_ticks) == @diaries.sum(diary => diary.spent.in_line)

pub fn Logbook.new(arrivals: [Int], link_count: Size) -> Logbook {
  Logbook {
    diaries: arrivals.map(arrives => Diary { arrives }),
    links: List.filled(link_count, LinkLog {}),
  }
}

pub fn Logbook.add_links(edit self, count: Size) { @links.grow_by(count, LinkLog {}) }

// Notes that a guest has gone on from one activity to the next.
pub fn Logbook.note(edit self, id: Size, before: Guest, after: Guest) {
  @diaries[id].spent = @diaries[id].spent_by(before, after.since)
  if before.activity is :in_line(lift, _) {
    @links[lift].line_ticks += after.since - before.since
    if after.activity is :riding(_, _) { @links[lift].note_ride(before.since, after.since) }
  }

  if after.activity is :in_line(lift, _) {
    @longest_line.note(lift, after.since, after.until - after.since)
  }

  if after.activity is :skiing(run) {
    @diaries[id].has_skied = true
    @links[run].descents[Int(after.ability)] += 1
  }
}
