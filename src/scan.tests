import io
import sim
import system { FakeDisk }
import ./drives { Drive }
import ./pool { Pool }
import ./samples { sas, spare_at }

// The pool is behind a port here, so that `always` can look at it between any two steps.
shared port Watched = WatchedPool { apply, is_sound, holders }
type WatchedPool { pool: Pool }

const stock: List<Spare> = [
  spare_at("ams", "S1"),
  spare_at("fra", "S2"),
  spare_at("lon", "S3", sas),
]

fn WatchedPool.apply(edit self, event: Event) -> Spare? { @pool.apply(event) }

// The counts add up, and each spare is either free or held for one drive, which it fits.
fn WatchedPool.is_sound(self) -> Bool {
  @pool.free.size + @pool.reserved.size == stock.size and stock.all(spare => {
    held_for = @pool.reserved.keys().filter(drive => @pool.spare_for(drive) == spare)
    times_free = @pool.free.count(at => @pool.spares[at] == spare)
    held_for.size + times_free == 1 and held_for.all(drive => drive.kind == spare.kind)
  })
}

// Lists each drive that needs a spare, with the one that it has.
fn WatchedPool.holders(self) -> List<Text> {
  @pool.needs.keys()
    .map(drive => "{drive.name}={@pool.spare_for(drive)?.serial else "none"}")
    .sorted()
}

with Watched = WatchedPool { pool: Pool.new(stock) },
  Fs, Disk, FileInfo, FileControl = FakeDisk.new()

fn site_with(site: Str, lines: Str) -> SiteLogs {
  path: Path = "./{site}.csv"
  io.save(path, "date,drive,capacity_gb,interface,errors,reallocated,status\n{lines}")
  SiteLogs { site, paths: [path] }
}

// Drives a and b get the two SATA spares, and d waits. Then c fails and takes b's, and a's
// prediction is withdrawn, so its spare goes to d.
fn three_sites() -> List<SiteLogs> {
  [
    site_with(
      "ams",
      """
        2027-01-01,a,4000,sata,0,0,ok
        2027-01-02,a,4000,sata,20,0,ok
        2027-01-09,a,4000,sata,20,0,ok
        """,
    ),
    site_with(
      "fra",
      """
        2027-01-01,b,4000,sata,0,0,ok
        2027-01-01,d,4000,sata,0,0,ok
        2027-01-03,b,4000,sata,0,5,ok
        2027-01-04,d,4000,sata,10,0,ok
        """,
    ),
    site_with(
      "lon",
      """
        2027-01-05,c,4000,sata,,,failed
        2027-01-05,e,4000,sas,,,failed
        """,
    ),
  ]
}

const final_holders: List<Text> = ["b=none", "c=S2", "d=S1", "e=S3"]

test "the pool is sound at every step, and ends the same in every order of the tasks" {
  sites = three_sites()
  problems = always(
    () => Watched.is_sound(),
    () => simulate(only: [], () => scan_sites(sites, event => Watched.apply(event))),
  )
  expect problems.is_empty() and Watched.holders() == final_holders
}

test "when a disk fails, the pool stays sound, and the scan is right or says that it isn't" {
  sites = three_sites()
  problems = always(
    () => Watched.is_sound(),
    () => simulate(() => scan_sites(sites, event => Watched.apply(event))),
  )
  expect not problems.is_empty() or Watched.holders() == final_holders
}

test "each site's first problem is reported, and holds up no other site" {
  sites = [
    site_with("ams", "2027-01-02,a,4000,sata,,,failed\n2027-01-01,b,4000,sata,,,failed\nx"),
    SiteLogs { site: "fra", paths: ["fra.csv"] },
    site_with("lon", "2027-01-05,e,4000,sas,,,failed"),
  ]
  problems = simulate(only: [], () => scan_sites(sites, event => Watched.apply(event)))
  expect problems.map(problem => problem.message) == [
    "./ams.csv:3: the date is earlier than the one before it",
    "fra.csv: no such file or folder",
  ]
  expect Watched.holders() == ["a=S1", "e=S3"]
}
