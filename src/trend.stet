// Turns the rise of one of a drive's counts into a horizon.
import time
import ./drives { Horizon, max_horizon_days }

const window_days = 7

pub type Count = Int where it >= 0
pub type Limit = Int where 1 <= it <= 1_000_000
type Days = Int where 1 <= it <= 4_000_000  // No two dates are further apart.

data Sample { day: time.DayNumber, count: Count }

// `samples` has each day's first count, back to the last day that's at least a window old.
pub type Trend { samples: Deque<Sample> = Deque(), latest: Count = 0 }

pub fn Trend.new() -> Trend { Trend {} }

// Adds a reading, which mustn't be older than the last. Returns the days until the count reaches
// `limit`, or none if it isn't rising fast enough to predict a failure.
pub fn Trend.add(edit self, date: time.Date, count: Count, limit: Limit) -> Horizon? {
  today = date.day_number()

  // A count only falls when it's reset, and the old counts would then hide a new rise.
  if count < @latest { @samples.clear() }
  @latest = count

  if @samples.last()?.day != today { @samples.push_back(Sample { day: today, count }) }
  while @samples.size > 1 and @samples[1].day <= today - window_days { _ = @samples.pop_front() }

  baseline = @samples[0]
  horizon(count, count - baseline.count, max(today - baseline.day, 1), limit)
}

// Returns the days until `count` reaches `limit`, if it goes on gaining `rise` every `days`.
fn horizon(count: Count, rise: Count, days: Days, limit: Limit) -> Horizon? {
  claim (result is not none) == (rise > 0 and reaches(count, rise, days, limit, max_horizon_days))
  claim if result is some(left) {
    reaches(count, rise, days, limit, left)
      and (left == 0 or not reaches(count, rise, days, limit, left - 1))
  }

  if rise == 0 { return none }
  if count >= limit { return 0 }
  Horizon.of(((limit - count) * days).ceil_div(rise))
}

spec fn reaches(count: Int, rise: Int, days: Int, limit: Int, after_days: Int) -> Bool {
  count * days + rise * after_days >= limit * days
}
