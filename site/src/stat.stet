// One figure of a day's report, rounded as it's shown.
import fields
import ./rules/clock { hour, minute }

pub const dash = "–"

// `shown` is none for an average of nobody. `change` is from the day before.
pub data Stat { shown: Int?, is_in_tenths: Bool = false, change: Int? = none }
pub Stat is fields.Fields

pub fn Stat.count(number: Int) -> Stat { Stat { shown: number } }

pub fn Stat.hours(ticks: Int) -> Stat { Stat { shown: rounded(ticks, hour) } }

// These three are averages, of a total that so many guests or rides share.
pub fn Stat.minutes(ticks: Int, guests: Int) -> Stat {
  Stat { shown: rounded(ticks, guests * minute) }
}

pub fn Stat.wait(ticks: Int, rides: Int) -> Stat {
  Stat { shown: rounded(ticks * 10, rides * minute), is_in_tenths: true }
}

pub fn Stat.vertical(millimeters: Int, guests: Int) -> Stat {
  Stat { shown: rounded(millimeters, guests * 10_000).map(tens => tens * 10) }
}

// The nearest whole number to a fraction, with halves going up.
fn rounded(total: Int, divisor: Int) -> Int? {
  claim (result is none) == (divisor <= 0)
  claim if result is some(whole) { -divisor < 2 * (whole * divisor - total) <= divisor }

  if divisor <= 0 { none } else { (2 * total + divisor).floor_div(2 * divisor) }
}

// A change is the difference between the two figures as shown, and a dash has none.
pub fn Stat.compare_with(edit self, before: Stat) {
  claim @shown == old @shown and (@change is none) == (@shown is none or before.shown is none)
  claim if (@shown, before.shown, @change) is (some(now), some(then), some(rise)) {
    then + rise == now
  }

  @change = if (@shown, before.shown) is (some(now), some(then)) { now - then } else { none }
}

pub fn Stat.text(self) -> Text { @shown.map(amount => @written(amount)) else dash }

pub fn Stat.change_text(self) -> Text? {
  change = try @change
  if change == 0 { return "unchanged" }
  "{if change > 0 { "up" } else { "down" }} {@written(change.abs())}"
}

fn Stat.written(self, amount: Int) -> Text {
  if @is_in_tenths { "{(amount / 10).with_commas()}.{amount % 10}" } else { amount.with_commas() }
}
