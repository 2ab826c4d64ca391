// spare-pool [--orders FILE] [--minimum FILE] [--lapse DAYS] SPARES LOG...
//
// Exits with 1 if an input is bad, 2 if the command line is, and 3 if the report was lost.
import cli
import io
import settings
import system
import ./csv_file { BadInput }
import ./inputs
import ./lapse
import ./log_file { LogFile }
import ./pool { Pool }
import ./report
import ./scan

// Reserves spare drives against the failures that the sites' health logs predict.
data Options {
  spares: cli.File,  // the spares on hand, as CSV: site,serial,capacity_gb,interface
  // SITE=PATH, or the path of a file called SITE.csv. Give a site's logs oldest first.
  // Each is CSV: date,drive,capacity_gb,interface,errors,reallocated,status
  logs: Logs,
  // the deliveries still to come, as CSV: order,site,capacity_gb,interface,count,arrives
  orders: cli.File?,
  // how many free spares each site should have, as CSV: site,capacity_gb,interface,count
  minimum: cli.File?,
  // withdraw a prediction, unless its drive is at or past a limit, if the drive's latest line is
  // more than DAYS days before its site's latest
  lapse: lapse.Days?,
}

type Logs = List<cli.File> where it.size > 0

Options is cli.Cli {
  spares as "SPARES"
  logs as "LOG"
  orders as "--orders FILE"
  minimum as "--minimum FILE"
  lapse as "--lapse DAYS"
}

// Splits SITE=PATH. Returns none for a plain path, which has no = before its first /.
fn split_named(argument: Str) -> (Str, Str)? {
  (site, path) = argument.cut('=')
  if site.has('/') { return none }
  (site, try path)
}

// A plain path's log belongs to the site that it's named after, so logs/ams.csv is one of ams's.
fn site_of(path: Str) -> Str? {
  name = path.cut_last('/').1 else path
  (site, some(extension)) = name.cut_last('.') else return none
  if site.is_empty() or not extension.equals_no_case_ascii("csv") { return none }
  site
}

fn log_of(argument: cli.File) -> LogFile {
  if split_named(argument.text()) is some((site, path_text)) {
    if site.is_empty() { fail wrong_log(argument, "has no SITE before its =") }
    path = Path.read(path_text) else fail wrong_log(argument, "has no PATH after its =")
    return LogFile.new(site, path, is_named: true)
  }

  site = site_of(argument.text())
    else fail wrong_log(argument, "isn't called SITE.csv, so give it as SITE=PATH")
  LogFile.new(site, argument.path(), is_named: false)
}

fn wrong_log(argument: cli.File, reason: Str) -> cli.Error {
  cli.invalid("spare-pool", system.unquoted_line("{argument.text()} {reason}"))
}

// Part of an argument can only become a Path in `settings.load`, which sees no text but the user's.
fn given_logs() -> List<LogFile> { settings.load(() => cli.given<Options>().logs.map(log_of)) }

fn complain(problem: BadInput) -> u8 {
  io.report(1, "spare-pool: {system.unquoted_line(problem.message)}")
}

fn main() -> u8 {
  // There's no report unless the scan found no problem.
  claim before io.write_stdout(_) {
    last scan.scan_sites returned findings and findings.problems.is_empty()
  }

  options = cli.read<Options>("spare-pool", reject_repeats: true) catch e { return cli.report(e) }
  var logs = given_logs() catch e { return cli.report(e) }

  // The logs are looked up before anything is read, since they may be rotated meanwhile.
  for edit log in logs { log.look_up() }
  log_file.refuse_repeats(logs) catch e { return complain(e) }

  var spares = Pool.new(inputs.read_spares(options.spares.path()) catch e { return complain(e) })
  deliveries = options.orders.map(file => inputs.read_deliveries(file.path())) catch e {
    return complain(e)
  }

  minimums = options.minimum.map(file => inputs.read_minimums(file.path())) catch e {
    return complain(e)
  }

  scanned = scan.scan_sites(logs, event => spares.apply(event))

  // A report without one site's drives would promise their spares to others.
  if not scanned.problems.is_empty() {
    for problem in scanned.problems { _ = complain(problem) }
    return 1
  }

  lapsed = options.lapse.map(days => lapse.withdraw_lapsed(edit spares, scanned.latest_dates, days))
  io.write_stdout(
    report.text(spares, lapsed, deliveries, minimums, scanned.latest_date())
  ) catch e {
    return io.report(3, "spare-pool: the report is incomplete: {e}")
  }

  0
}
