// Turns the rise of one of a drive's counts into a horizon.
import time
import ./drives { Horizon, max_horizon_days }

const window_days = 7

pub type Count = Int where it >= 0
pub type Limit = Int where 1 <= it <= 1_000_000

// A count gains `rise` every `days`. Both may be scaled up by the days between two readings, to
// keep them whole, and no two dates are 4,000,000 days apart.
data Rate { rise: WideCount, days: Days }
type WideCount = i128 where it >= 0
type Days = Int where 1 <= it <= window_days * 4_000_000

// A day's first and last counts.
data Sample { day: time.DayNumber, first: Count, last: Count }

// `samples` goes back to the last day that's at least a window old.
pub type Trend { samples: Deque<Sample> = Deque() }

pub fn Trend.new() -> Trend { Trend {} }

// Adds a reading, which mustn't be older than the last. Returns the days until the count reaches
// `limit`, or none if it's below that and isn't rising fast enough to predict a failure.
pub fn Trend.add(edit self, date: time.Date, count: Count, limit: Limit) -> Horizon? {
  today = date.day_number()

  // A count only falls when it's reset, and the old counts would then hide a new rise.
  if @samples.last() is some(latest) and count < latest.last { @samples.clear() }

  if @samples.last()?.day == today {
    @samples[@samples.size - 1].last = count
  } else {
    @samples.push_back(Sample { day: today, first: count, last: count })
  }

  while @samples.size > 1 and @samples[1].day <= today - window_days { _ = @samples.pop_front() }
  horizon(count, @rate(today, count), limit)
}

// Returns the rate over the window that ends with today's count, or over as much as there is of it.
fn Trend.rate(self, today: time.DayNumber, count: Count) -> Rate {
  start = today - window_days
  oldest = @samples[0]
  if oldest.day >= start {
    return Rate { rise: count - oldest.first, days: max(today - oldest.day, 1) }
  }

  // The window starts in a gap between readings, so it gets only its share of the gap's rise.
  next = @samples[1]
  gap = next.day - oldest.day
  share = i128(next.first - oldest.last) * (next.day - start)
  Rate { rise: share + i128(count - next.first) * gap, days: window_days * gap }
}

// Returns the days until `count` reaches `limit`, if it goes on at this rate.
fn horizon(count: Count, rate: Rate, limit: Limit) -> Horizon? {
  claim (result is not none) == reaches(count, rate, limit, max_horizon_days)
  claim if result is some(left) {
    reaches(count, rate, limit, left) and (left == 0 or not reaches(count, rate, limit, left - 1))
  }

  if count >= limit { return 0 }
  if rate.rise == 0 { return none }
  Horizon.of(((limit - count) * rate.days - 1) / rate.rise + 1)  // This rounds up.
}

spec fn reaches(count: Int, rate: Rate, limit: Int, after_days: Int) -> Bool {
  count * rate.days + rate.rise * after_days >= limit * rate.days
}
