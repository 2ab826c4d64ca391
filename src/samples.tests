// Short ways to write files, drives, spares and needs in tests.
import time
import ./drives { Delivery, Drive, Event, Horizon, Kind, Need, Quantity, Spare }
import ./fleet { GivenKind }
import ./pool { Pool }

pub const spares_header = "site,serial,capacity_gb,interface\n"
pub const log_header = "date,drive,capacity_gb,interface,errors,reallocated,status\n"
pub const orders_header = "order,site,capacity_gb,interface,count,arrives\n"
pub const minimum_header = "site,capacity_gb,interface,count\n"

pub const sata = Kind { capacity_gb: 4000, interface: "sata" }
pub const sas = Kind { capacity_gb: 4000, interface: "sas" }
pub const big_sata = Kind { capacity_gb: 8000, interface: "sata" }

pub fn given(kind: Kind) -> GivenKind {
  GivenKind { capacity_gb: kind.capacity_gb, interface: kind.interface }
}

// Day 1 is 2027-01-01.
pub fn day(number: Int) -> time.Date {
  time.Date { year: 2026, month: 12, day: 31 }.plus_days(number) else panic("no such day")
}

pub fn drive_at(site: Str, name: Str, kind: Kind = sata) -> Drive { Drive { site, name, kind } }
pub fn spare_at(site: Str, serial: Str, kind: Kind = sata) -> Spare { Spare { site, serial, kind } }
pub fn due_in(horizon: Horizon, on: Int = 1) -> Need { :predicted(day(on), horizon) }
pub fn failed_on(number: Int) -> Need { :failed(day(number)) }

pub fn delivery_to(
  site: Str,
  order: Str,
  on: Int,
  count: Quantity = 1,
  kind: Kind = sata,
) -> Delivery {
  Delivery { order, site, kind, count, arrives: day(on) }
}

// Returns a pool of these spares at ams, after these drives have asked for one, in order.
pub fn pool_after(serials: [Str], needs: [(Drive, Need)]) -> Pool {
  var pool = Pool.new(serials.map(serial => spare_at("ams", serial)))
  for (drive, need) in needs { _ = pool.apply(Event { date: day(1), drive, need }) }
  pool
}
