test "each kind of figure is rounded to its own step, with halves going up" {
  expect [29, 30].map(ticks => Stat.minutes(ticks, 1).text()) == ["2", "3"]
  expect [1079, 1080].map(ticks => Stat.hours(ticks).text()) == ["1", "2"]
  expect [2, 3, 24_000].map(ticks => Stat.wait(ticks, 1).text()) == ["0.2", "0.3", "2,000.0"]
  expect [2_009_999, 2_010_000].map(total => Stat.vertical(total, 2).text()) == ["1,000", "1,010"]
  expect [-5001, -5000].map(total => Stat.vertical(total, 1).text()) == ["-10", "0"]
}

test "an average of nobody is a dash, and a count of nobody isn't" {
  expect [Stat.minutes(0, 0), Stat.wait(0, 0), Stat.vertical(0, 0)].all(it => it.text() == "–")
  expect Stat.count(0).text() == "0"
}

fn change_between(take today: Stat, yesterday: Stat) -> Text? {
  today.compare_with(yesterday)
  today.change_text()
}

test "a change is between the figures as they're shown, and a dash has none" {
  expect change_between(Stat.minutes(30, 1), Stat.minutes(29, 1)) == "up 1"
  expect change_between(Stat.minutes(41, 1), Stat.minutes(30, 1)) == "unchanged"
  expect change_between(Stat.wait(1, 1), Stat.wait(6, 1)) == "down 0.4"
  expect change_between(Stat.count(0), Stat.count(25_841)) == "down 25,841"
  expect change_between(Stat.wait(0, 0), Stat.wait(6, 1)) is none
  expect change_between(Stat.wait(6, 1), Stat.wait(0, 0)) is none
}
