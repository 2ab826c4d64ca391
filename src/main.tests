// The command line, and the command as a whole. The tests in command/ take it a subject at a time.
import server/scenarios { CommandResult, run_command, start_command, write_file }
import ./drives { Event }
import ./logs { LapseDays, Line }
import ./model { Model, Purchase, StockItem, Wish }
import ./samples { log_header, spares_header }
import ./command/helpers {
  one_spare, report_lines, run_with, sample_command, two_spares, with_files, with_sample,
  write_fleet, write_minimums, write_orders,
}

const sample_report: [u8] = embed "../sample/report.txt"

test site_of {
  "ams.csv"          => "ams"
  "logs/Ams.CsV"     => "Ams"
  "/var/us.east.csv" => "us.east"
  "./a=b.csv"        => "a=b"
  "logs.csv/ams"     => none
  "ams.csv.1"        => none
  "logs/.csv"        => none
  "csv"              => none
}

test split_named {
  "ams=health.csv"     => ("ams", "health.csv")
  "ams=month=12/a.csv" => ("ams", "month=12/a.csv")
  "month=12/a.csv"     => ("month", "12/a.csv")
  "./a=b.csv"          => none
  "ams.csv"            => none
}

test "the sample has a prediction, a withdrawal and a failure that takes a spare" with scenarios {
  with_sample(() => {
    expect run_command(sample_command) == CommandResult { stdout: sample_report.utf8_lossy() }
  })
}

test "bad input gives no report, and a line for each site that has some" with scenarios {
  with_sample(() => {
    write_file("lon.csv", log_header + "2027-01-01,a,4000,sata,-1,0,ok\n")
    expect run_command("{sample_command} nyc.csv") == CommandResult {
      exit_code: 1,
      stderr: "spare-pool: lon.csv:2: errors: must be at least 0\n"
        + "spare-pool: nyc.csv: no such file or folder\n",
    }

    expect run_command("gone.csv ams.csv")
      == CommandResult { exit_code: 1, stderr: "spare-pool: gone.csv: no such file or folder\n" }
  })
}

test "a depot needs no log, and case matters in every name but an interface's" with scenarios {
  with_sample(() => {
    write_file("spares.csv", spares_header + "depot,s1,4000,SATA\nAMS,S1,4000,sata\n")
    write_file(
      "ams.csv",
      log_header + "2027-01-01,a,4000,Sata,,,failed\n2027-01-01,A,4000,sata,,,failed\n",
    )
    write_file("AMS.csv", log_header + "2027-01-01,a,4000,sata,,,failed\n")
    expect run_command("spares.csv ams.csv AMS.csv").stdout == """
      Reservations:
      SITE  DRIVE  GB    INTERFACE  STATUS                SPARE  FROM
      AMS   a      4000  sata       failed on 2027-01-01  S1     AMS
      ams   a      4000  sata       failed on 2027-01-01  s1     depot

      Shortfalls (uncovered drives):
      SITE  DRIVE  GB    INTERFACE  STATUS
      ams   A      4000  sata       failed on 2027-01-01

      To order:
      SITE  GB    INTERFACE  COUNT
      ams   4000  sata       1

      Spares: 2 on hand, 2 reserved, 0 free

      """
  })
}

test "at least one log is needed" with scenarios {
  with_sample(() => { expect run_command("spares.csv").exit_code == 2 })
}

test "SITE=PATH needs both its parts, and the help shows it" with scenarios {
  with_sample(() => {
    expect run_command("spares.csv =ams.csv") == CommandResult {
      exit_code: 2,
      stderr: "spare-pool: =ams.csv has no SITE before its = (see --help)\n",
    }

    expect run_command("gone.csv ams=") == CommandResult {
      exit_code: 2,
      stderr: "spare-pool: ams= has no PATH after its = (see --help)\n",
    }

    expect run_command("--help").stdout.contains("SITE=PATH")
  })
}

test "a report that nobody reads ends with 3" with scenarios {
  with_sample(() => {
    process = start_command(sample_command)
    process.close_output()
    expect process.wait_for_exit(1m) == 3
  })
}

test "the command agrees with a plain model, from the logs to the report" (
  stock: List<StockItem>,
  lines: List<Line>,
  purchases: List<Purchase>,
  wishes: List<Wish>,
  days: LapseDays,
) with scenarios {
  spares = model.spares_of(stock)
  written = logs.Logs.new(lines)
  latest = written.latest_date()
  var plain = Model.new(spares)
  for event in written.events() { _ = plain.apply(event) }

  with_files([], () => {
    fleet = write_fleet(spares, written)
    for (option, lapsed) in [("", none), (" --lapse {days}", some(written.lapsed(days)))] {
      for (drive, _) in lapsed else [] {
        _ = plain.apply(Event { date: latest, drive, need: none })
      }

      for deliveries in [none, some(model.deliveries_of(purchases))] {
        for minimums in [none, some(model.minimums_of(wishes))] {
          expect report_lines(fleet + option + write_orders(deliveries) + write_minimums(minimums))
            == plain.report(latest, lapsed, deliveries, minimums)
        }
      }
    }
  })
}

test "a drive that's at or past a limit is due now, though its count is flat" with scenarios {
  log = log_header + """
    2026-12-28,bay-1,4000,sata,0,100,ok
    2026-12-29,bay-1,4000,sata,0,900,ok
    2027-01-06,bay-1,4000,sata,0,900,ok
    2027-01-06,bay-2,4000,sata,100,0,ok
    2027-01-06,bay-3,4000,sata,99,199,ok

    """
  expect run_with([("spares.csv", one_spare), ("ams.csv", log)], "spares.csv ams.csv")
    == CommandResult {
      stdout: """
        Reservations:
        SITE  DRIVE  GB    INTERFACE  STATUS                            SPARE  FROM
        ams   bay-1  4000  sata       predicted 0 days from 2027-01-06  A1     ams

        Shortfalls (uncovered drives):
        SITE  DRIVE  GB    INTERFACE  STATUS
        ams   bay-2  4000  sata       predicted 0 days from 2027-01-06

        To order:
        SITE  GB    INTERFACE  COUNT
        ams   4000  sata       1

        Spares: 1 on hand, 1 reserved, 0 free

        """,
    }
}

test "a drive that's past a limit takes nobody's spare, and a failure can take its own"
    with scenarios {
  ams = log_header + """
    2027-01-01,bay-1,4000,sata,150,0,ok
    2027-01-02,bay-2,4000,sata,0,200,ok
    2027-01-03,bay-1,4000,sata,149,0,ok
    2027-01-05,bay-2,4000,sata,0,0,ok

    """
  fra = log_header + "2027-01-04,bay-1,4000,sata,,,failed\n2027-01-04,bay-2,4000,sata,5000,0,ok\n"
  expect run_with(
    [("spares.csv", two_spares), ("ams.csv", ams), ("fra.csv", fra)],
    "spares.csv ams.csv fra.csv",
  )
    == CommandResult {
      stdout: """
        Reservations:
        SITE  DRIVE  GB    INTERFACE  STATUS                            SPARE  FROM
        fra   bay-1  4000  sata       failed on 2027-01-04              A1     ams
        ams   bay-1  4000  sata       predicted 0 days from 2027-01-03  F1     fra

        Shortfalls (uncovered drives):
        SITE  DRIVE  GB    INTERFACE  STATUS
        fra   bay-2  4000  sata       predicted 0 days from 2027-01-04

        To order:
        SITE  GB    INTERFACE  COUNT
        fra   4000  sata       1

        Spares: 2 on hand, 2 reserved, 0 free

        """,
    }
}
