// What the rows mean in each sort of file: the lists that are kept by hand, and the drive logs.
import csv
import time
import ./csv_file { Row, bad_line, each_record }
import ./drives { Delivery, Gigabytes, Item, Kind, Minimums, Quantity, Spare }
import ./fleet { GivenKind, Health, Reading }
import ./trend { Count }

type Name = Text where not it.is_empty(), "can't be blank"
type Status = ok | failed | removed

data SpareRow { site: Name, serial: Name, capacity_gb: Gigabytes, interface: Name }
SpareRow is csv.Csv

data DeliveryRow {
  order: Name,
  site: Name,
  capacity_gb: Gigabytes,
  interface: Name,
  count: Quantity,
  arrives: time.Date,
}

DeliveryRow is csv.Csv

data MinimumRow { site: Name, capacity_gb: Gigabytes, interface: Name, count: Quantity }
MinimumRow is csv.Csv

// A drive that has failed or gone may have no counts to report, and no capacity or interface.
pub type LogRow {
  date: time.Date,
  drive: Name,
  capacity_gb: Int?,
  interface: Text?,
  errors: Count?,
  reallocated: Count?,
  status: Status,
}

pub LogRow is csv.Csv

pub fn read_spares(path: Path) -> List<Spare> {
  claim if succeeds { result.all_distinct(spare => spare.serial) }

  var spares = List<Spare>(), lines_by_serial = Map<Text, Int>()
  each_record<SpareRow>(path, (line, row) => {
    invariant every spare in spares { lines_by_serial.has(spare.serial) }

    // One spare that's listed twice would be promised to two drives.
    if lines_by_serial.put(row.serial, line) is some(earlier) {
      fail bad_line(path, line, "this serial is already on line {earlier}")
    }

    kind = kind_of(row.capacity_gb, row.interface)
    spares.push(Spare { site: row.site, serial: row.serial, kind })
  })

  spares
}

pub fn read_deliveries(path: Path) -> List<Delivery> {
  var deliveries = List<Delivery>(), lines = Map<(Text, Text, Kind, time.Date), Int>()
  each_record<DeliveryRow>(path, (line, row) => {
    DeliveryRow { order, site, capacity_gb, interface, count, arrives } = row
    kind = kind_of(capacity_gb, interface)
    if lines.put((order, site, kind, arrives), line) is some(earlier) {
      fail bad_line(path, line, "this delivery is already on line {earlier}")
    }

    deliveries.push(Delivery { order, site, kind, count, arrives })
  })

  deliveries
}

pub fn read_minimums(path: Path) -> Minimums {
  var minimums: Minimums = Map(), lines = Map<Item, Int>()
  each_record<MinimumRow>(path, (line, row) => {
    item = Item { site: row.site, kind: kind_of(row.capacity_gb, row.interface) }
    if lines.put(item, line) is some(earlier) {
      fail bad_line(path, line, "this site and kind already have a minimum on line {earlier}")
    }

    minimums[item] = row.count
  })

  minimums
}

pub fn reading_in(row: Row) -> Reading {
  // Part of a count passes for a whole one in a log that's half written. Part of a status doesn't.
  if not row.has_line_ending and row.last_column() != "status" {
    fail row.refusal("the last line has no line ending, so it may be cut short")
  }

  cells = row.decode<LogRow>()
  cells.reading() catch e { fail row.refusal(e.message) }
}

// The CSV reader can't find these mistakes, since a LogRow's cells are optional. The first three
// copy its words for the same mistakes in the other files.
table BadReading | message: Str {
  no_capacity    | "capacity_gb: is empty, but must be a whole number"
  low_capacity   | "capacity_gb: must be at least 1"
  no_interface   | "interface: can't be blank"
  no_count       | "a drive that's ok needs both counts"
}

fn LogRow.reading(self) -> Reading {
  (kind, health) = match @status {
    :ok => (@whole_kind(), @counts())
    :failed => (@partial_kind(), Health.failed)
    :removed => (@partial_kind(), Health.removed)
  }

  Reading { date: @date, drive: @drive, kind, health }
}

fn LogRow.whole_kind(self) -> GivenKind {
  GivenKind {
    capacity_gb: gigabytes_of(@capacity_gb else fail BadReading.no_capacity),
    interface: interface_of(@interface else fail BadReading.no_interface),
  }
}

// A dead drive often reports a capacity of 0, which counts as left out.
fn LogRow.partial_kind(self) -> GivenKind {
  GivenKind {
    capacity_gb: if @capacity_gb == 0 { none } else { @capacity_gb.map(gigabytes_of) },
    interface: @interface.map(interface_of),
  }
}

fn LogRow.counts(self) -> Health {
  (some(errors), some(reallocated)) = (@errors, @reallocated) else fail BadReading.no_count
  :working(errors, reallocated)
}

fn gigabytes_of(cell: Int) -> Gigabytes { Gigabytes.of(cell) else fail BadReading.low_capacity }

fn kind_of(capacity_gb: Gigabytes, interface: Str) -> Kind {
  Kind { capacity_gb, interface: interface_of(interface) }
}

// An interface's case doesn't matter, in any file.
fn interface_of(cell: Str) -> Text { cell.lower_ascii() }
