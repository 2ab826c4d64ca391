// The command line, and the command as a whole. The tests in command/ take it a subject at a time.
import server/scenarios { CommandResult, run_command, start_command, write_file }
import ./drives { Event }
import ./logs { LapseDays, Line }
import ./model { Model, Purchase, StockItem, Wish }
import ./samples { log_header }
import ./command/helpers {
  report_lines, sample_command, with_files, with_sample, write_fleet, write_minimums, write_orders,
}

const sample_report: [u8] = embed "../sample/report.txt"

test "the sample has a prediction, a withdrawal and a failure that takes a spare" with scenarios {
  with_sample(() => {
    expect run_command(sample_command) == CommandResult { stdout: sample_report.utf8_lossy() }
  })
}

test "the command agrees with a plain model, from the logs to the report" (
  stock: List<StockItem>,
  lines: List<Line>,
  purchases: List<Purchase>,
  wishes: List<Wish>,
  days: LapseDays,
) with scenarios {
  spares = model.spares_of(stock)
  written = logs.Logs.new(lines)
  latest = written.latest_date()
  var plain = Model.new(spares)
  for event in written.events() { _ = plain.apply(event) }

  with_files([], () => {
    fleet = write_fleet(spares, written)
    for (option, lapsed) in [("", none), (" --lapse {days}", some(written.lapsed(days)))] {
      for (drive, _) in lapsed else [] {
        _ = plain.apply(Event { date: latest, drive, need: none })
      }

      for deliveries in [none, some(model.deliveries_of(purchases))] {
        for minimums in [none, some(model.minimums_of(wishes))] {
          expect report_lines(fleet + option + write_orders(deliveries) + write_minimums(minimums))
            == plain.report(latest, lapsed, deliveries, minimums)
        }
      }
    }
  })
}

test "bad input gives no report, and a line for each site that has some" with scenarios {
  with_sample(() => {
    write_file("lon.csv", log_header + "2027-01-01,a,4000,sata,-1,0,ok\n")
    expect run_command("{sample_command} nyc.csv") == CommandResult {
      exit_code: 1,
      stderr: "spare-pool: lon.csv:2: errors: must be at least 0\n"
        + "spare-pool: nyc.csv: no such file or folder\n",
    }

    expect run_command("gone.csv ams.csv")
      == CommandResult { exit_code: 1, stderr: "spare-pool: gone.csv: no such file or folder\n" }
  })
}

test "a report that nobody reads ends with 3" with scenarios {
  with_sample(() => {
    process = start_command(sample_command)
    process.close_output()
    expect process.wait_for_exit(1m) == 3
  })
}

test "at least one log is needed" with scenarios {
  with_sample(() => { expect run_command("spares.csv").exit_code == 2 })
}

test "SITE=PATH needs both its parts, and the help shows it" with scenarios {
  with_sample(() => {
    expect run_command("spares.csv =ams.csv") == CommandResult {
      exit_code: 2,
      stderr: "spare-pool: =ams.csv has no SITE before its = (see --help)\n",
    }

    expect run_command("gone.csv ams=") == CommandResult {
      exit_code: 2,
      stderr: "spare-pool: ams= has no PATH after its = (see --help)\n",
    }

    expect run_command("--help").stdout.contains("SITE=PATH")
  })
}

test split_named {
  "ams=health.csv"     => ("ams", "health.csv")
  "ams=month=12/a.csv" => ("ams", "month=12/a.csv")
  "month=12/a.csv"     => ("month", "12/a.csv")
  "./a=b.csv"          => none
  "ams.csv"            => none
}

test site_of {
  "ams.csv"          => "ams"
  "logs/Ams.CsV"     => "Ams"
  "/var/us.east.csv" => "us.east"
  "./a=b.csv"        => "a=b"
  "logs.csv/ams"     => none
  "ams.csv.1"        => none
  "logs/.csv"        => none
  "csv"              => none
}
