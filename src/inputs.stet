// Reads the drive logs and the lists that are kept by hand, which are all CSV with a header.
import csv
import io
import time
import ./drives { Delivery, Gigabytes, Item, Kind, Minimums, Quantity, Spare }
import ./fleet { GivenKind, Health, Reading }
import ./marks { Mark }
import ./trend { Count }

// A file that can't be read or makes no sense. The message names the file.
pub data BadInput { message: Text }

type Name = Text where not it.is_empty(), "can't be blank"
type Status = ok | failed | removed
type FileType = list | log(Mark)

data SpareRow { site: Name, serial: Name, capacity_gb: Gigabytes, interface: Name }
SpareRow is csv.Csv

data DeliveryRow {
  order: Name,
  site: Name,
  capacity_gb: Gigabytes,
  interface: Name,
  count: Quantity,
  arrives: time.Date,
}

DeliveryRow is csv.Csv

data MinimumRow { site: Name, capacity_gb: Gigabytes, interface: Name, count: Quantity }
MinimumRow is csv.Csv

// A drive that has failed or gone may have no counts to report, and no capacity or interface.
data LogRow {
  date: time.Date,
  drive: Name,
  capacity_gb: Int?,
  interface: Text?,
  errors: Count?,
  reallocated: Count?,
  status: Status,
}

LogRow is csv.Csv

pub fn bad_line(path: Path, line: Int, reason: Str) -> BadInput {
  BadInput { message: "{path.display()}:{line}: {reason}" }
}

pub fn read_spares(path: Path) -> List<Spare> {
  claim if succeeds { result.all_distinct(spare => spare.serial) }

  var spares = List<Spare>(), lines_by_serial = Map<Text, Int>()
  each_row<SpareRow>(path, :list, (line, row) => {
    invariant every spare in spares { lines_by_serial.has(spare.serial) }

    // One spare that's listed twice would be promised to two drives.
    if lines_by_serial.put(row.serial, line) is some(earlier) {
      fail bad_line(path, line, "this serial is already on line {earlier}")
    }

    kind = kind_of(row.capacity_gb, row.interface)
    spares.push(Spare { site: row.site, serial: row.serial, kind })
  })

  spares
}

pub fn read_deliveries(path: Path) -> List<Delivery> {
  var deliveries = List<Delivery>(), lines = Map<(Text, Text, Kind, time.Date), Int>()
  each_row<DeliveryRow>(path, :list, (line, row) => {
    DeliveryRow { order, site, capacity_gb, interface, count, arrives } = row
    kind = kind_of(capacity_gb, interface)
    if lines.put((order, site, kind, arrives), line) is some(earlier) {
      fail bad_line(path, line, "this delivery is already on line {earlier}")
    }

    deliveries.push(Delivery { order, site, kind, count, arrives })
  })

  deliveries
}

pub fn read_minimums(path: Path) -> Minimums {
  var minimums: Minimums = Map(), lines = Map<Item, Int>()
  each_row<MinimumRow>(path, :list, (line, row) => {
    item = Item { site: row.site, kind: kind_of(row.capacity_gb, row.interface) }
    if lines.put(item, line) is some(earlier) {
      fail bad_line(path, line, "this site and kind already have a minimum on line {earlier}")
    }

    minimums[item] = row.count
  })

  minimums
}

// Calls `handle` with each line's number and reading, as the log is read.
pub fn each_reading<E>(path: Path, mark: Mark, handle: fn(Int, Reading) fails E | BadInput) {
  each_row<LogRow>(path, :log(mark), (line, row) => {
    kind = row.kind() catch e { fail bad_line(path, line, e.message) }
    health = row.health() else fail bad_line(path, line, "a drive that's ok needs both counts")
    handle(line, Reading { date: row.date, drive: row.drive, kind, health })
  })
}

fn kind_of(capacity_gb: Gigabytes, interface: Str) -> Kind {
  Kind { capacity_gb, interface: interface.lower_ascii() }
}

table BadKind  | message: Str {
  no_capacity  | "capacity_gb: is empty, but must be a whole number"
  low_capacity | "capacity_gb: must be at least 1"
  no_interface | "interface: can't be blank"
}

// A capacity of 0 counts as left out, and only a line that isn't `ok` may leave anything out.
fn LogRow.kind(self) -> GivenKind {
  if @status is :ok and @capacity_gb is none { fail BadKind.no_capacity }
  capacity_gb: Gigabytes? = match @capacity_gb {
    none => none
    some(0) if @status is not :ok => none
    some(given) => Gigabytes.of(given) else fail BadKind.low_capacity
  }

  if @status is :ok and @interface is none { fail BadKind.no_interface }
  GivenKind { capacity_gb, interface: @interface?.lower_ascii() }
}

fn LogRow.health(self) -> Health? {
  match @status {
    :ok => :working(try @errors, try @reallocated)
    :failed => :failed
    :removed => :removed
  }
}

// A log may be half written. Part of a count passes for a whole one, but part of a status doesn't.
fn FileType.needs_line_ending(self, columns: [Text]) -> Bool {
  self is :log(_) and columns.last()?.trim() != "status"
}

fn each_row<Row: csv.Csv + Owned, E>(
  path: Path,
  file_type: FileType,
  handle: fn(Int, Row) fails E | BadInput,
) {
  file = io.open(path) catch e { fail unreadable(e) }
  if file_type is :log(mark) { mark.check(path, file) }

  var rows = csv.named_line_reader(','), input = file.reader()
  loop {
    // No line is swallowed by a cell on an earlier one.
    invariant not rows.is_mid_row()

    start = input.position()
    line = (input.read_line() catch e { fail unreadable(e) }) else break
    has_ending = input.position() - start > line.size
    match rows.add_line(line) {
      :row if not has_ending and file_type.needs_line_ending(rows.names) => {
        fail bad_line(path, rows.line, "the last line has no line ending, so it may be cut short")
      }
      :row => {
        row = rows.decode<Row>(csv.RecordOptions { trim_cells: true }) catch e {
          hint = if e.hint.is_empty() { "" } else { " ({e.hint})" }
          fail bad_line(path, rows.line, "{e.column}: {e.message}{hint}")
        }

        handle(rows.line, row)
      }
      :need_input => {}
      :invalid(reason) => fail bad_line(path, rows.error_line(), "{reason.message()}")
    }

    if rows.end() is :invalid(reason) {
      fail bad_line(path, rows.error_line(), "{reason.message()}")
    }
  }

  // A log that was cut back while it was read may have grown again, so that no read came up short.
  if file_type is :log(mark) { mark.check(path, file) }

  // Without this, a file that's empty or isn't ours would pass for one with nothing to report.
  for column in csv.column_names<Row>() {
    if not rows.names.any(name => name.trim() == column) {
      fail BadInput { message: "{path.display()}: there's no column named {column}" }
    }
  }
}

pub fn unreadable(failure: io.Error) -> BadInput { BadInput { message: failure.unquoted() } }
