import ./logs { plain_horizon }
import ./samples { day }

// Returns the horizon after the last of these (day, count) readings, for a limit of 100.
fn horizon_after(readings: [(Int, Count)]) -> Horizon? {
  var trend = Trend.new(), last: Horizon? = none
  for (number, count) in readings { last = trend.add(day(number), count, 100) }
  last
}

test "a horizon is the days to the limit at the recent rate, rounded up" {
  expect horizon_after([(1, 0), (2, 10)]) == 9
  expect horizon_after([(1, 0), (3, 30)]) == 5
  expect horizon_after([(1, 9), (2, 10)]) == 90
  expect horizon_after([(1, 8), (2, 9)]) is none
}

test "a count that's below the limit and isn't rising predicts nothing" {
  expect horizon_after([(1, 99)]) is none
  expect horizon_after([(1, 99), (2, 99)]) is none
  expect horizon_after([(1, 5000), (2, 99)]) is none
}

test "a count that's at or past the limit is due now, even if it's new, flat or falling" {
  expect horizon_after([(1, 100)]) == 0
  expect horizon_after([(1, 5000)]) == 0
  expect horizon_after([(1, 5000), (2, 5000)]) == 0
  expect horizon_after([(1, 5000), (2, 100)]) == 0
}

test "a count that rises past the limit is due now" {
  expect horizon_after([(1, 99), (2, 100)]) == 0
  expect horizon_after([(1, 0), (2, Int.max_value())]) == 0
}

test "a rise is forgotten after a week" {
  expect horizon_after([(1, 0), (2, 50), (8, 50)]) == 7
  expect horizon_after([(1, 0), (2, 50), (9, 50)]) is none
}

test "readings that are over a week apart still show a rise" {
  expect horizon_after([(1, 0), (31, 50)]) == 30
  expect horizon_after([(-700_000, 0), (2_900_000, 99)]) is none
}

test "a quiet gap in the log doesn't hide the rise that follows it" {
  // That's 75 in the last week, and 25 to go.
  expect horizon_after([(-364, 0), (1, 0), (2, 25), (3, 50), (4, 75)]) == 3
}

test "a rise before a gap in the log is forgotten too" {
  expect horizon_after([(1, 0), (1, 90), (32, 90)]) is none
}

test "a rise across a gap is spread evenly over it" {
  // Of the first 40, the last week has 5 days' worth, which is 10. With the next 4 that's 2 a day.
  expect horizon_after([(1, 0), (21, 40), (23, 44)]) == 28
}

test "the largest count can follow the longest gap" {
  expect horizon_after([(-700_000, 0), (2_900_000, 1), (2_900_001, Int.max_value())]) == 0
}

test "a rise within one day counts as a day's" {
  expect horizon_after([(1, 0), (1, 5), (1, 10)]) == 9
}

test "a count that falls starts again" {
  expect horizon_after([(1, 0), (2, 80), (3, 40)]) is none
  expect horizon_after([(1, 80), (2, 0), (3, 10)]) == 9
}

type Gap = Int where 0 <= it <= 9
type Gain = Int where -3 <= it <= 20

test "a trend agrees with a search of the whole history" (changes: List<(Gap, Gain)>) {
  var trend = Trend.new(), history = List<(Int, Int)>(), today = 1, count = 0
  for (gap, gain) in changes {
    today += gap
    count = max(count + gain, 0)
    history.push((today, count))
    expect trend.add(day(today), count, 100) == plain_horizon(history, 100)
  }
}

table Pause | days: Int {
  same_day  | 0
  next_day  | 1
  weekend   | 3
  week      | 7
  over_week | 8
  month     | 30
  year      | 365
}

type Rise = Int where 0 <= it <= 30

// This doesn't work out a rate, so it can't share a mistake in one. Since the count never falls
// here, each earlier reading puts a bound on what it gained in the last week.
test "a horizon is neither later nor sooner than the last week's readings allow" (
  changes: List<(Pause, Rise)>,
) {
  var trend = Trend.new(), history = List<(Int, Int)>(), today = 1, count = 0
  for (pause, rise) in changes {
    today += pause.days
    count += rise
    history.push((today, count))
    left = trend.add(day(today), count, 100)

    for (then, count_then) in history {
      gain = count - count_then
      if today - then <= 7 {
        // It gained at least this much, so the warning mustn't be missing or late.
        expect not reaches_100(count, gain, (left else 91) - 1) or left == 0
      } else if left is some(days) {
        // It gained at most this much, so that has to be enough.
        expect reaches_100(count, gain, days)
      }
    }
  }
}

fn reaches_100(count: Int, weekly_gain: Int, after_days: Int) -> Bool {
  count * 7 + weekly_gain * after_days >= 100 * 7
}
