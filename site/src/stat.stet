// One figure of a day's report, rounded as it's shown.
import fields
import ./rules/clock { hour, minute }

pub const dash = "–"

// `shown` is none for an average of nobody.
pub data Stat { shown: Int?, is_in_tenths: Bool = false }
pub Stat is fields.Fields

pub fn Stat.count(number: Int) -> Stat { Stat { shown: number } }

pub fn Stat.hours(ticks: Int) -> Stat { Stat { shown: rounded(ticks, hour) } }

// These three are averages, of a total that so many guests or rides share.
pub fn Stat.minutes(ticks: Int, guests: Int) -> Stat {
  Stat { shown: rounded(ticks, guests * minute) }
}

pub fn Stat.wait(ticks: Int, rides: Int) -> Stat {
  Stat { shown: rounded(ticks * 10, rides * minute), is_in_tenths: true }
}

pub fn Stat.vertical(millimeters: Int, guests: Int) -> Stat {
  Stat { shown: rounded(millimeters, guests * 10_000).map(tens => tens * 10) }
}

// The nearest whole number to a fraction, with halves going up.
fn rounded(total: Int, divisor: Int) -> Int? {
  claim (result is none) == (divisor <= 0)
  claim if result is some(whole) { -divisor < 2 * (whole * divisor - total) <= divisor }

  if divisor <= 0 { none } else { (2 * total + divisor).floor_div(2 * divisor) }
}

pub fn Stat.text(self) -> Text { @shown.map(amount => @written(amount)) else dash }

fn Stat.written(self, amount: Int) -> Text {
  if @is_in_tenths { "{(amount / 10).with_commas()}.{amount % 10}" } else { amount.with_commas() }
}

test "each kind of figure is rounded to its own step, with halves going up" {
  expect [29, 30].map(ticks => Stat.minutes(ticks, 1).text()) == ["2", "3"]
  expect [1079, 1080].map(ticks => Stat.hours(ticks).text()) == ["1", "2"]
  expect [2, 3, 24_000].map(ticks => Stat.wait(ticks, 1).text()) == ["0.2", "0.3", "2,000.0"]
  expect [2_009_999, 2_010_000].map(total => Stat.vertical(total, 2).text()) == ["1,000", "1,010"]
  expect [-5001, -5000].map(total => Stat.vertical(total, 1).text()) == ["-10", "0"]
}

test "an average of nobody is a dash, and a count of nobody isn't" {
  expect [Stat.minutes(0, 0), Stat.wait(0, 0), Stat.vertical(0, 0)].all(it => it.text() == "–")
  expect Stat.count(0).text() == "0"
}
