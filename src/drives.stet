// The terms that the scanners, the pool and the report share.
import time

pub const max_horizon_days = 90
const max_quantity = 10_000

pub type Gigabytes = Int where it >= 1
pub type Horizon = Int where 0 <= it <= max_horizon_days
pub type Quantity = Int where 1 <= it <= max_quantity

// A spare fits a drive if their kinds are equal.
pub data Kind { capacity_gb: Gigabytes, interface: Text }

pub data Drive { site: Text, name: Text, kind: Kind }
pub data Spare { site: Text, serial: Text, kind: Kind }

// What an order or a minimum is for.
pub data Item { site: Text, kind: Kind }

pub fn Item.sort_key(self) -> (Str, Int, Str) { (@site, @kind.capacity_gb, @kind.interface) }

pub type Minimums = Map<Item, Quantity>

// Spares that have been ordered, and are still to come.
pub data Delivery { order: Text, site: Text, kind: Kind, count: Quantity, arrives: time.Date }

// Why a drive needs a spare. A horizon counts days from the date of the reading that gave it.
pub type Need = failed(on: time.Date) | predicted(on: time.Date, horizon: Horizon)

// Returns the day on which the drive failed or is expected to. Horizons are compared by this, since
// 30 days from last month's reading may be sooner than 10 days from today's.
pub fn Need.due_day(self) -> Int {
  claim if self is :failed(on) { result == on.day_number() }
  claim if self is :predicted(on, horizon) { result - on.day_number() == horizon }

  match self {
    :failed(on) => on.day_number()
    :predicted(on, horizon) => on.day_number() + horizon
  }
}

// Failures come before predictions, and then the earlier day comes first.
pub fn Need.is_more_urgent_than(self, other: Need) -> Bool {
  claim result
    == if self is :failed(_) {
      other is :predicted(_, _) or @due_day() < other.due_day()
    } else {
      other is :predicted(_, _) and @due_day() < other.due_day()
    }

  if (self is :failed(_)) != (other is :failed(_)) { return self is :failed(_) }
  @due_day() < other.due_day()
}

// What a log line changed. `need` is none if the drive no longer needs a spare.
pub data Event { date: time.Date, drive: Drive, need: Need? }
