// These tests run the real main on a simulated machine.
import server/scenarios { CommandResult, run_command, start_command, write_file }
import ./fleet { Fleet, Health, Reading }
import ./model { Bay, Few, Site }
import ./samples { day, sata, spare_at }

const sample_spares: [u8] = embed "../sample/spares.csv"
const sample_logs = embed "../sample/logs/"
const sample_report: [u8] = embed "../sample/report.txt"
const sample_command = "spares.csv ams.csv fra.csv lon.csv"
const log_header = "date,drive,capacity_gb,interface,errors,reallocated,status\n"

fn with_sample(scene: fn()) {
  scenarios.run(main, autostart: false, () => {
    write_file("spares.csv", sample_spares)
    for (name, bytes) in sample_logs { write_file(name, bytes) }
    scene()
  })
}

test site_of {
  "ams.csv"          => "ams"
  "logs.old/ams"     => "ams"
  "/var/us.east.csv" => "us.east"
  ".csv"             => ".csv"
}

test "the sample has a prediction, a withdrawal and a failure that takes a spare" with scenarios {
  with_sample(() => {
    expect run_command(sample_command) == CommandResult { stdout: sample_report.utf8_lossy() }
  })
}

test "a site's logs are read as one, in the order given" with scenarios {
  with_sample(() => {
    write_file("later/fra.csv", log_header + "2027-01-11,bay-1,4000,sata,0,20,ok\n")
    expect run_command("{sample_command} later/fra.csv").stdout.contains("To order: none")
    expect run_command("spares.csv later/fra.csv fra.csv") == CommandResult {
      exit_code: 1,
      stderr: "spare-pool: fra.csv:2: the date is earlier than the one before it\n",
    }
  })
}

test "bad input gives no report, and a line for each site that has some" with scenarios {
  with_sample(() => {
    write_file("lon.csv", log_header + "2027-01-01,a,4000,sata,-1,0,ok\n")
    expect run_command("{sample_command} nyc.csv") == CommandResult {
      exit_code: 1,
      stderr: "spare-pool: lon.csv:2: errors: must be at least 0\n"
        + "spare-pool: nyc.csv: no such file or folder\n",
    }

    expect run_command("gone.csv ams.csv")
      == CommandResult { exit_code: 1, stderr: "spare-pool: gone.csv: no such file or folder\n" }
  })
}

test "at least one log is needed" with scenarios {
  with_sample(() => { expect run_command("spares.csv").exit_code == 2 })
}

test "a report that nobody reads ends with 3" with scenarios {
  with_sample(() => {
    process = start_command(sample_command)
    process.close_output()
    expect process.wait_for_exit(1m) == 3
  })
}

table Entry | cells: Str {
  clean     | "0,0,ok"
  errors    | "30,0,ok"
  sectors   | "30,90,ok"
  failed    | ",,failed"
  removed   | ",,removed"
}

fn Entry.health(self) -> Health {
  match self {
    :clean => :working(0, 0)
    :errors => :working(30, 0)
    :sectors => :working(30, 90)
    :failed => :failed
    :removed => :removed
  }
}

data Line { site: Site, bay: Bay, on: Few, entry: Entry }

test "the command agrees with one loop over all the lines, by date and then site" (
  lines: List<Line>,
) with scenarios {
  var logs = Site.all.map(_ => Text(log_header))
  var fleets = Site.all.map(site => Fleet.new(site.name))
  var expected = Pool.new([spare_at("ams", "S1"), spare_at("lon", "S2")])
  for line in lines.sorted_by(line => (line.on, line.site.name)) {
    date = day(line.on * 4)
    logs[Int(line.site)].add("{date},{line.bay.name},4000,sata,{line.entry.cells}\n")
    reading = Reading { date, drive: line.bay.name, kind: sata, health: line.entry.health() }
    if fleets[Int(line.site)].observe(reading) is some(event) { _ = expected.apply(event) }
  }

  scenarios.run(main, autostart: false, () => {
    write_file(
      "spares.csv",
      "site,serial,capacity_gb,interface\nlon,S2,4000,sata\nams,S1,4000,sata",
    )
    for site in Site.all { write_file("{site.name}.csv", logs[Int(site)]) }
    expect run_command("spares.csv lon.csv ams.csv fra.csv")
      == CommandResult { stdout: report.text(expected) }
  })
}
