// spare-pool SPARES LOG...
//
// Exits with 1 if an input is bad, 2 if the command line is, and 3 if the report was lost.
import cli
import io
import system
import ./inputs { BadInput }
import ./pool { Pool }
import ./report
import ./scan { SiteLogs }

// Reserves spare drives against the failures that the sites' health logs predict.
data Options {
  spares: cli.File,  // the spares on hand, as CSV: site,serial,capacity_gb,interface
  logs: Logs,        // SITE.csv, as CSV: date,drive,capacity_gb,interface,errors,reallocated,status
}

type Logs = List<cli.File> where it.size > 0

Options is cli.Cli { spares as "SPARES", logs as "LOG" }

// A log belongs to the site that it's named after, so logs/ams.csv is one of ams's.
fn site_of(path: Str) -> Str {
  name = path.cut_last('/').1 else path
  stem = name.cut_last('.').0
  if stem.is_empty() { name } else { stem }
}

fn group_by_site(logs: [cli.File]) -> List<SiteLogs> {
  var sites = Map<Text, SiteLogs>()
  for log in logs {
    site = site_of(log.text())
    sites.get_or_insert(site, SiteLogs { site, paths: [] }).paths.push(log.path())
  }

  sites.values()
}

fn complain(problem: BadInput) -> u8 {
  io.report(1, "spare-pool: {system.unquoted_line(problem.message)}")
}

fn main() -> u8 {
  // There's no report unless the scan found no problem.
  claim before io.write_stdout(_) {
    last scan.scan_sites returned problems and problems.is_empty()
  }

  options = cli.read<Options>("spare-pool") catch e { return cli.report(e) }
  var spares = Pool.new(inputs.read_spares(options.spares.path()) catch e { return complain(e) })
  problems = scan.scan_sites(group_by_site(options.logs), event => spares.apply(event))

  // A report without one site's drives would promise their spares to others.
  if not problems.is_empty() {
    for problem in problems { _ = complain(problem) }
    return 1
  }

  io.write_stdout(report.text(spares)) catch e {
    return io.report(3, "spare-pool: the report is incomplete: {e}")
  }

  0
}
