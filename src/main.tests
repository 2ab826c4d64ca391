// These tests run the real main on a simulated machine.
import server/scenarios { CommandResult, run_command, start_command, write_file }
import ./logs { Line, log_header }
import ./model { Model, Site, StockItem }

const sample_spares: [u8] = embed "../sample/spares.csv"
const sample_logs = embed "../sample/logs/"
const sample_report: [u8] = embed "../sample/report.txt"
const sample_command = "spares.csv ams.csv fra.csv lon.csv"

fn with_sample(scene: fn()) {
  scenarios.run(main, autostart: false, () => {
    write_file("spares.csv", sample_spares)
    for (name, bytes) in sample_logs { write_file(name, bytes) }
    scene()
  })
}

test site_of {
  "ams.csv"          => "ams"
  "logs.old/ams"     => "ams"
  "/var/us.east.csv" => "us.east"
  ".csv"             => ".csv"
}

test "the sample has a prediction, a withdrawal and a failure that takes a spare" with scenarios {
  with_sample(() => {
    expect run_command(sample_command) == CommandResult { stdout: sample_report.utf8_lossy() }
  })
}

test "a site's logs are read as one, in the order given" with scenarios {
  with_sample(() => {
    write_file("later/fra.csv", log_header + "2027-01-11,bay-1,4000,sata,0,20,ok\n")
    expect run_command("{sample_command} later/fra.csv").stdout.contains("To order: none")
    expect run_command("spares.csv later/fra.csv fra.csv") == CommandResult {
      exit_code: 1,
      stderr: "spare-pool: fra.csv:2: the date is earlier than the one before it\n",
    }
  })
}

test "bad input gives no report, and a line for each site that has some" with scenarios {
  with_sample(() => {
    write_file("lon.csv", log_header + "2027-01-01,a,4000,sata,-1,0,ok\n")
    expect run_command("{sample_command} nyc.csv") == CommandResult {
      exit_code: 1,
      stderr: "spare-pool: lon.csv:2: errors: must be at least 0\n"
        + "spare-pool: nyc.csv: no such file or folder\n",
    }

    expect run_command("gone.csv ams.csv")
      == CommandResult { exit_code: 1, stderr: "spare-pool: gone.csv: no such file or folder\n" }
  })
}

test "a depot needs no log, and case matters in every name but an interface's" with scenarios {
  with_sample(() => {
    write_file(
      "spares.csv",
      "site,serial,capacity_gb,interface\ndepot,s1,4000,SATA\nAMS,S1,4000,sata\n",
    )
    write_file(
      "ams.csv",
      log_header + "2027-01-01,a,4000,Sata,,,failed\n2027-01-01,A,4000,sata,,,failed\n",
    )
    write_file("AMS.csv", log_header + "2027-01-01,a,4000,sata,,,failed\n")
    expect run_command("spares.csv ams.csv AMS.csv").stdout == """
      Reservations:
      SITE  DRIVE  GB    INTERFACE  STATUS                SPARE  FROM
      AMS   a      4000  sata       failed on 2027-01-01  S1     AMS
      ams   a      4000  sata       failed on 2027-01-01  s1     depot

      Shortfalls (uncovered drives):
      SITE  DRIVE  GB    INTERFACE  STATUS
      ams   A      4000  sata       failed on 2027-01-01

      To order:
      SITE  GB    INTERFACE  COUNT
      ams   4000  sata       1

      Spares: 2 on hand, 2 reserved, 0 free

      """
  })
}

test "at least one log is needed" with scenarios {
  with_sample(() => { expect run_command("spares.csv").exit_code == 2 })
}

test "a report that nobody reads ends with 3" with scenarios {
  with_sample(() => {
    process = start_command(sample_command)
    process.close_output()
    expect process.wait_for_exit(1m) == 3
  })
}

test "the command agrees with a plain model, from the logs to the report" (
  stock: List<StockItem>,
  lines: List<Line>,
) with scenarios {
  spares = model.spares_of(stock)
  written = logs.Logs.new(lines)
  var plain = Model.new(spares)
  for event in written.events() { _ = plain.apply(event) }

  scenarios.run(main, autostart: false, () => {
    rows = spares.map(s => "{s.site},{s.serial},{s.kind.capacity_gb},{s.kind.interface}\n")
    write_file("spares.csv", "site,serial,capacity_gb,interface\n" + rows.join(""))
    var command = "spares.csv"
    for site in [Site.lon, :ams, :fra] {
      for at, text in written.files_of(site) {
        write_file("part{at}/{site.name}.csv", text)
        command.add(" part{at}/{site.name}.csv")
      }
    }

    run = run_command(command)
    expect run.exit_code == 0 and run.stderr.is_empty()
    expect run.stdout.lines().map(line => line.words().list().join(" ")) == plain.report()
  })
}
