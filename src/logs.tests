// Generated logs, and the events that they should give. Those are worked out slowly from the rules,
// with none of the scanners' code.
import time
import ./drives { Drive, Event, Horizon, Kind, Need }
import ./model { Bay, Few, Site }
import ./samples { day, log_header }

table Entry | errors: Int | reallocated: Int | status: Str {
  clean     | 0           | 0                | "ok"
  erring    | 30          | 0                | "ok"
  worn      | 0           | 90               | "ok"
  both      | 60          | 90               | "ok"
  at_limit  | 100         | 0                | "ok"
  worn_out  | 30          | 900              | "ok"
  failed    | 0           | 0                | "failed"
  removed   | 0           | 0                | "removed"
}

// What a line that isn't `ok` has in place of its drive's capacity and interface.
table Gap      | capacity: Str? | interface: Str? {
  whole        | none           | none
  blank_size   | ""             | none
  zero_size    | "0"            | none
  no_interface | none           | ""
  neither      | ""             | ""
}

// If the bay is empty, it gets a drive of the kind that `like` starts with.
pub data Line {
  site: Site,
  bay: Bay,
  on: Few,
  entry: Entry,
  like: Bay,
  gap: Gap,
  starts_a_log: Bool,
}

// Generated lines are up to 12 days apart, in steps of 4.
pub type LapseDays = Int where 1 <= it <= 12

data Row { day: Int, drive: Drive, entry: Entry, gap: Gap = :whole, starts_a_log: Bool = false }

// Every site's lines, in the order in which they count.
pub type Logs { rows: List<Row> }

// Each bay starts with a clean reading, so that one more line is enough for a prediction.
pub fn Logs.new(lines: [Line]) -> Logs {
  var rows = List<Row>()
  for site in Site.all {
    for bay in Bay.all {
      rows.push(Row { day: 1, drive: bay.drive(site), entry: :clean })
    }
  }

  for line in lines.sorted_by(line => (line.on, line.site.name)) {
    last = rows.last_where(
      row => row.drive.site == line.site.name and row.drive.name == line.bay.name
    ) else panic("each bay has a first reading")
    kind = if last.entry is :removed { line.like.drive(line.site).kind } else { last.drive.kind }
    drive = Drive { ..last.drive, kind }
    may_have_gap = line.entry is :removed or (line.entry is :failed and last.entry is not :removed)
    rows.push(Row {
      day: 2 + line.on * 4,
      drive,
      entry: line.entry,
      gap: if may_have_gap { line.gap } else { :whole },
      starts_a_log: line.starts_a_log,
    })
  }

  Logs { rows }
}

pub fn Logs.latest_date(self) -> time.Date {
  day(@rows.map(row => row.day).max() else panic("each bay has a first reading"))
}

// Returns the text of each of a site's logs, oldest first.
pub fn Logs.files_of(self, site: Site) -> List<Text> {
  var files: List<Text> = [log_header]
  for Row { day: number, drive, entry, gap, starts_a_log } in @rows {
    if drive.site != site.name { continue }
    if starts_a_log { files.push(log_header) }
    capacity = "{drive.kind.capacity_gb}"
    kind = "{gap.capacity else capacity},{gap.interface else drive.kind.interface}"
    counts = if entry.status == "ok" { "{entry.errors},{entry.reallocated}" } else { "," }
    files[files.size - 1].add("{day(number)},{drive.name},{kind},{counts},{entry.status}\n")
  }

  files
}

// A line gives an event if its drive's need is now different, or is a fresh prediction.
pub fn Logs.events(self) -> List<Event> {
  var events = List<Event>()
  for at, row in @rows {
    was = need_after(@rows[..at].filter(earlier => earlier.drive == row.drive))
    need = need_after(@rows[..at + 1].filter(earlier => earlier.drive == row.drive))
    if need != was or need is some(:predicted(_, _)) {
      events.push(Event { date: day(row.day), drive: row.drive, need })
    }
  }

  events
}

// Returns the last line about each bay, in order of site and bay.
fn Logs.last_rows(self) -> List<Row> {
  Site.all.flat_map(site => Bay.all.filter_map(bay => {
    @rows.last_where(row => row.drive.site == site.name and row.drive.name == bay.name)
  }))
}

// Returns the predictions that lapse, in order of site and drive. This goes by the lines' own dates
// and counts, and not by what the predictions say.
pub fn Logs.lapsed(self, days: Int) -> List<(Drive, Need)> {
  @last_rows()
    .filter(last => last.entry.errors < 100 and last.entry.reallocated < 200)
    .filter(
      last => @rows.any(row => row.drive.site == last.drive.site and row.day > last.day + days)
    )
    .filter_map(last => (last.drive, try need_after(@rows.filter(row => row.drive == last.drive))))
    .filter(((_, need)) => need is :predicted(_, _))
}

// Returns the drives whose latest line is `ok`, with a count at or past a limit.
pub fn Logs.past_a_limit(self) -> List<Drive> {
  @last_rows().filter(last => last.entry is :at_limit | :worn_out).map(last => last.drive)
}

// Returns what a drive needs after all these lines about it.
fn need_after(rows: [Row]) -> Need? {
  since_removal = rows[(rows.find_last_where(row => row.entry is :removed) else -1) + 1..]
  if since_removal.first_where(row => row.entry is :failed) is some(failure) {
    return :failed(day(failure.day))
  }

  latest = try since_removal.last()
  horizons = [
    plain_horizon(since_removal.map(row => (row.day, row.entry.errors)), 100),
    plain_horizon(since_removal.map(row => (row.day, row.entry.reallocated)), 200),
  ]
  :predicted(day(latest.day), try horizons.filter_map(horizon => horizon).min())
}

// Searches a count's whole history, as (day, count), for the days left until it reaches `limit`.
pub fn plain_horizon(readings: [(Int, Int)], limit: Int) -> Horizon? {
  var history = List<(Int, Int)>()
  for reading in readings {
    if history.last() is some(before) and reading.1 < before.1 { history.clear() }
    history.push(reading)
  }

  (today, count) = try history.last()
  if count >= limit { return 0 }

  // Each step between readings adds the part of its gain that falls in the last week. The rise is
  // a fraction, `rise / parts`.
  start = max(today - 7, history[0].0)
  var rise = 0, parts = 1
  for at in 1..history.size {
    (from, to) = (history[at - 1].0, history[at].0)
    gain = history[at].1 - history[at - 1].1
    if from >= start {
      rise += gain * parts
    } else if to > start {
      (rise, parts) = (gain * (to - start), to - from)
    }
  }

  days = max(today - start, 1) * parts
  for left in 0..=90 {
    if rise > 0 and count * days + rise * left >= limit * days { return left }
  }

  none
}
