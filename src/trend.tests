import ./logs { plain_horizon }
import ./samples { day }

// Returns the horizon after the last of these (day, count) readings, for a limit of 100.
fn horizon_after(readings: [(Int, Count)]) -> Horizon? {
  var trend = Trend.new(), last: Horizon? = none
  for (number, count) in readings { last = trend.add(day(number), count, 100) }
  last
}

test "a horizon is the days to the limit at the recent rate, rounded up" {
  expect horizon_after([(1, 0), (2, 10)]) == 9
  expect horizon_after([(1, 0), (3, 30)]) == 5
  expect horizon_after([(1, 9), (2, 10)]) == 90
  expect horizon_after([(1, 8), (2, 9)]) is none
}

test "a count that isn't rising predicts nothing, however high it is" {
  expect horizon_after([(1, 5000)]) is none
  expect horizon_after([(1, 5000), (2, 5000)]) is none
}

test "a count that rises past the limit is due now" {
  expect horizon_after([(1, 99), (2, 100)]) == 0
  expect horizon_after([(1, 0), (2, Int.max_value())]) == 0
}

test "a rise is forgotten after a week" {
  expect horizon_after([(1, 0), (2, 50), (8, 50)]) == 7
  expect horizon_after([(1, 0), (2, 50), (9, 50)]) is none
}

test "readings that are over a week apart still show a rise" {
  expect horizon_after([(1, 0), (31, 50)]) == 30
  expect horizon_after([(-700_000, 0), (2_900_000, 99)]) is none
}

test "a quiet gap in the log doesn't hide the rise that follows it" {
  // That's 75 in the last week, and 25 to go.
  expect horizon_after([(-364, 0), (1, 0), (2, 25), (3, 50), (4, 75)]) == 3
}

test "a rise before a gap in the log is forgotten too" {
  expect horizon_after([(1, 0), (1, 90), (32, 90)]) is none
}

test "a rise within one day counts as a day's" {
  expect horizon_after([(1, 0), (1, 5), (1, 10)]) == 9
}

test "a count that falls starts again" {
  expect horizon_after([(1, 0), (2, 80), (3, 40)]) is none
  expect horizon_after([(1, 80), (2, 0), (3, 10)]) == 9
}

type Gap = Int where 0 <= it <= 9
type Gain = Int where -3 <= it <= 20

test "a trend agrees with a search of the whole history" (changes: List<(Gap, Gain)>) {
  var trend = Trend.new(), history = List<(Int, Int)>(), today = 1, count = 0
  for (gap, gain) in changes {
    today += gap
    count = max(count + gain, 0)
    history.push((today, count))
    expect trend.add(day(today), count, 100) == plain_horizon(history, 100)
  }
}
