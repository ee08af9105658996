// The resort's time is a whole number of ticks since midnight. A tick is five seconds, which is
// the gap between one chair and the next.

pub const minute = 12
pub const hour = 60 * minute

pub const opening = 8 * hour + 30 * minute

// The ski patrol sweeps the runs at this time, so every journey home is planned to end by then.
pub const sweep = 17 * hour + 30 * minute

// This is earlier than any time of day, so as a deadline it can't be met.
pub const no_time = -1

pub fn text(time: Int) -> Text { "{time / hour % 24}:{(time % hour / minute).zero_pad(2)}" }

expect text(opening) == "8:30"
expect text(16 * hour + 6 * minute - 1) == "16:05"
expect text(25 * hour) == "1:00"
