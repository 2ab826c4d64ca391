import io
import sim
import system { FakeDisk }
import ./drives { Drive }
import ./logs { Line, Logs }
import ./model { Model, Site, StockItem }
import ./pool { Pool }
import ./samples { day, log_header, sas, spare_at }

// The pool is behind a port here, so that `always` can look at it between any two steps.
shared port Watched = WatchedPool { restock, apply, is_sound, holders, events }
type WatchedPool { on_hand: List<Spare>, pool: Pool, plain: Model, applied: List<Event> = [] }

const stock: List<Spare> = [
  spare_at("ams", "S1"),
  spare_at("fra", "S2"),
  spare_at("lon", "S3", sas),
]

fn WatchedPool.new(spares: List<Spare>) -> WatchedPool {
  WatchedPool { on_hand: spares, pool: Pool.new(spares), plain: Model.new(spares) }
}

fn WatchedPool.restock(edit self, spares: List<Spare>) { self = WatchedPool.new(spares) }

fn WatchedPool.apply(edit self, event: Event) -> Spare? {
  @applied.push(event)
  _ = @plain.apply(event)
  @pool.apply(event)
}

fn WatchedPool.events(self) -> List<Event> { @applied }

// The counts add up, and each spare is either free or held for one drive, which it fits. That's the
// drive that the plain model gives it to, after the events so far.
fn WatchedPool.is_sound(self) -> Bool {
  @plain.matches(@pool)
    and @pool.free.size + @pool.reserved.size == @on_hand.size
    and @on_hand.all(spare => {
      held_for = @pool.reserved.keys().filter(drive => @pool.spare_for(drive) == spare)
      times_free = @pool.free.count(at => @pool.spares[at] == spare)
      held_for.size + times_free == 1 and held_for.all(drive => drive.kind == spare.kind)
    })
}

// Lists each drive that needs a spare, with the one that it has.
fn WatchedPool.holders(self) -> List<Text> {
  @pool.needs.keys()
    .map(drive => "{drive.name}={@pool.spare_for(drive)?.serial else "none"}")
    .sorted()
}

with Watched = WatchedPool.new(stock), Fs, Disk, FileInfo, FileControl = FakeDisk.new()

// Scans with these faults and with the tasks in different orders, and expects the pool to be sound
// at every step. Returns the scan's problems.
fn watched_scan(given: [LogFile], faults: [sim.FaultKind]) -> List<BadInput> {
  always(
    () => Watched.is_sound(),
    () => simulate(only: faults, () => scan_sites(given, event => Watched.apply(event))),
  ).problems
}

fn named(site: Str, paths: [Path]) -> List<LogFile> {
  var found = paths.map(path => LogFile.new(site, path, is_named: true))
  for edit log in found { log.look_up() }
  found
}

fn site_with(site: Str, lines: Str) -> List<LogFile> {
  path: Path = "./{site}.csv"
  io.save(path, log_header + lines)
  named(site, [path])
}

// Drives a and b get the two SATA spares, and d waits. Then c fails and takes b's, and a's
// prediction is withdrawn, so its spare goes to d.
fn three_sites() -> List<LogFile> {
  ams = """
    2027-01-01,a,4000,sata,0,0,ok
    2027-01-02,a,4000,sata,20,0,ok
    2027-01-09,a,4000,sata,20,0,ok
    """
  fra = """
    2027-01-01,b,4000,sata,0,0,ok
    2027-01-01,d,4000,sata,0,0,ok
    2027-01-03,b,4000,sata,0,5,ok
    2027-01-04,d,4000,sata,10,0,ok
    """
  lon = """
    2027-01-05,c,4000,sata,,,failed
    2027-01-05,e,4000,sas,,,failed
    """
  site_with("ams", ams) + site_with("fra", fra) + site_with("lon", lon)
}

const final_holders: List<Text> = ["b=none", "c=S2", "d=S1", "e=S3"]

test "the pool is sound at every step, and ends the same in every order of the tasks" {
  given = three_sites()
  problems = watched_scan(given, faults: [])
  expect problems.is_empty() and Watched.holders() == final_holders
}

test "when a disk fails, the pool stays sound, and the scan is right or says that it isn't" {
  given = three_sites()
  problems = watched_scan(given, faults: sim.FaultKind.all)
  expect not problems.is_empty() or Watched.holders() == final_holders
}

test "a removal in a site's second log releases a failed drive's spare to another site" {
  io.save("./ams-1.csv", log_header + "2027-01-01,a,4000,sas,,,failed\n")
  io.save(
    "./ams-2.csv",
    log_header + "2027-01-03,a,4000,sas,,,removed\n2027-01-03,a,4000,sata,,,failed\n",
  )
  given = named("ams", ["./ams-1.csv", "./ams-2.csv"])
    + site_with("fra", "2027-01-02,b,4000,sas,,,failed\n")
  problems = watched_scan(given, faults: [])
  expect problems.is_empty() and Watched.holders() == ["a=S1", "b=S3"]
}

type Lines = List<Line> where it.size <= 24

// Writes the logs to the disk. The sites aren't listed in the order in which they take turns.
fn save_logs(written: Logs) -> List<LogFile> {
  [Site.lon, :ams, :fra].flat_map(site => {
    var paths = List<Path>()
    for at, text in written.files_of(site) {
      path: Path = "./{site.name}-{at}.csv"
      io.save(path, text)
      paths.push(path)
    }

    named(site.name, paths)
  })
}

test "for any logs, the pool is sound at every step, and gets their events once and in order" (
  items: List<StockItem>,
  lines: Lines,
) {
  written = Logs.new(lines)
  given = save_logs(written)
  Watched.restock(model.spares_of(items))
  problems = watched_scan(given, faults: [])
  expect problems.is_empty() and Watched.events() == written.events()
}

test "for any logs, a failing disk only cuts short the sites that are reported" (
  items: List<StockItem>,
  lines: Lines,
) {
  written = Logs.new(lines)
  given = save_logs(written)
  Watched.restock(model.spares_of(items))
  problems = watched_scan(given, faults: sim.FaultKind.all)

  applied = Watched.events()
  for site in Site.all {
    got = applied.filter(event => event.drive.site == site.name)
    whole = written.events().filter(event => event.drive.site == site.name)
    is_reported = problems.any(problem => problem.message.contains("{site.name}-"))
    expect got == if is_reported { whole.first_items(got.size) } else { whole }
  }

  expect applied.map(event => (event.date, event.drive.site)).is_sorted()
}

test "each site's first problem is reported, and holds up no other site" {
  given = site_with("ams", "2027-01-02,a,4000,sata,,,failed\n2027-01-01,b,4000,sata,,,failed\nx")
    + named("fra", ["fra.csv"])
    + site_with("lon", "2027-01-05,e,4000,sas,,,failed")
  problems = watched_scan(given, faults: [])
  expect problems.map(problem => problem.message) == [
    "./ams.csv:3: the date is earlier than the one before it",
    "fra.csv: no such file or folder",
  ]
  expect Watched.holders() == ["a=S1", "e=S3"]
}

test "the latest date is that of any site's line, even one that gives no event" {
  empty = site_with("ams", "")
  healthy = site_with("fra", "2027-01-02,a,4000,sata,0,0,ok\n2027-01-09,a,4000,sata,0,0,ok\n")
  failing = site_with("lon", "2027-01-05,a,4000,sata,,,failed\n")
  ends_empty = named("fra", ["./fra.csv", "./ams.csv"])
  expect scan_sites(empty + healthy + failing, _ => none).latest_date() == day(9)
  expect scan_sites(failing + ends_empty, _ => none).latest_date() == day(9)
  expect scan_sites(empty, _ => none).latest_date() is none
}

test "each site has the latest date of its own logs, unless they have no lines" {
  empty = site_with("ams", "")
  _ = site_with("fra", "2027-01-02,a,4000,sata,,,failed\n2027-01-09,b,4000,sata,,,removed\n")
  ends_empty = named("fra", ["./fra.csv", "./ams.csv"])
  behind = site_with("lon", "2027-01-05,a,4000,sata,0,0,ok\n")
  expect scan_sites(empty + ends_empty + behind, _ => none).latest_dates
    == Map.of_pairs([("fra", day(9)), ("lon", day(5))])
}
