// Ways to run the real main on a simulated machine, to write its files and to read its report.
import server/scenarios { CommandResult, run_command, write_file }
import ../drives { Delivery, Minimums, Spare }
import ../logs
import ../main
import ../model { Site }
import ../samples { log_header, minimum_header, orders_header, spares_header }

const sample_spares: [u8] = embed "../../sample/spares.csv"
const sample_logs = embed "../../sample/logs/"
pub const sample_command = "spares.csv ams.csv fra.csv lon.csv"

pub const one_spare = spares_header + "ams,A1,4000,sata\n"
pub const two_spares = one_spare + "fra,F1,4000,sata\n"
pub const failure_log = log_header + "2027-01-06,bay-1,4000,sata,,,failed\n"

// Plays a scene on a machine that starts with these files.
pub fn with_files(files: [(Str, [u8])], scene: fn()) {
  scenarios.run(main.main, autostart: false, files: files, scene)
}

pub fn with_sample(scene: fn()) {
  with_files([("spares.csv", sample_spares)], () => {
    for (name, bytes) in sample_logs { write_file(name, bytes) }
    scene()
  })
}

pub fn run_with(files: [(Str, [u8])], arguments: Str) -> CommandResult {
  var run = CommandResult {}
  with_files(files, () => { run = run_command(arguments) })
  run
}

// Returns the report's lines, with one space between cells.
pub fn report_lines(command: Str) -> List<Text> {
  run = run_command(command)
  expect run.exit_code == 0 and run.stderr.is_empty()
  run.stdout.lines().map(line => line.words().list().join(" "))
}

// Returns the rows of the section whose title begins so.
pub fn rows_of(report: [Text], title: Str) -> List<Text> {
  section = report
      .split_where(line => line.is_empty())
      .first_where(lines => lines[0].starts_with(title))
    else panic("the report has no such section")
  copy section[min(section.size, 2)..]
}

// Writes the spares and the logs, and returns the arguments that name them.
pub fn write_fleet(spares: [Spare], written: logs.Logs) -> Text {
  rows = spares.map(s => "{s.site},{s.serial},{s.kind.capacity_gb},{s.kind.interface}\n")
  write_file("spares.csv", spares_header + rows.join(""))
  var command = "spares.csv"
  for site in [Site.lon, :ams, :fra] {
    files = written.files_of(site)
    for at, text in files {
      path = "part{at}/{site.name}.csv"
      write_file(path, text)

      // A log has to be named if an earlier one has the date that it begins on.
      begins = text.lines()[1].cut(',').0
      overlaps = files[..at].any(earlier => earlier.contains(begins))
      command.add(if overlaps { " {site.name}={path}" } else { " {path}" })
    }
  }

  command
}

// Writes the file for an option that's given, and returns its arguments.
pub fn write_orders(deliveries: List<Delivery>?) -> Text {
  rows = (deliveries else return "").map(
    d => "{d.order},{d.site},{d.kind.capacity_gb},{d.kind.interface},{d.count},{d.arrives}\n"
  )
  write_file("orders.csv", orders_header + rows.join(""))
  " --orders orders.csv"
}

pub fn write_minimums(minimums: Minimums?) -> Text {
  rows = (minimums else return "").map(
    (item, count) => "{item.site},{item.kind.capacity_gb},{item.kind.interface},{count}\n"
  )
  write_file("min.csv", minimum_header + rows.join(""))
  " --minimum min.csv"
}
