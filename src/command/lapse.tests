// --lapse, and the drives that go silent.
import server/scenarios { CommandResult, run_command }
import ../logs { LapseDays, Line }
import ../model { StockItem }
import ../samples { log_header, minimum_header, orders_header, spares_header }
import ./helpers { one_spare, report_lines, rows_of, run_with, with_files, write_fleet }

test "--lapse takes one whole number from 1 to 365, and the help shows it" with scenarios {
  with_files([("spares.csv", spares_header), ("ams.csv", log_header)], () => {
    for days in ["0", "366", "-1", "1.5", "7d", "1e1", "99999999999999999999", "7 --lapse 7"] {
      run = run_command("--lapse {days} spares.csv ams.csv")
      expect run.exit_code == 2 and run.stdout.is_empty() and run.stderr.contains("--lapse")
    }

    for days in [1, 365] {
      expect report_lines("--lapse {days} spares.csv ams.csv").has("Lapsed: none")
    }

    expect run_command("--help").stdout.contains("--lapse DAYS")
  })
}

test "a silent drive's spare goes to a live one, but only with --lapse" with scenarios {
  ams = log_header + """
    2026-10-01,bay-1,4000,sata,59,0,ok
    2026-10-02,bay-1,4000,sata,60,0,ok
    2027-01-05,bay-2,4000,sata,94,0,ok
    2027-01-06,bay-2,4000,sata,95,0,ok

    """
  with_files([("spares.csv", spares_header + "ams,SP-1,4000,sata\n"), ("ams.csv", ams)], () => {
    expect run_command("--lapse 14 spares.csv ams.csv") == CommandResult {
      stdout: """
        Reservations:
        SITE  DRIVE  GB    INTERFACE  STATUS                            SPARE  FROM
        ams   bay-2  4000  sata       predicted 5 days from 2027-01-06  SP-1   ams

        Shortfalls (uncovered drives): none

        Lapsed:
        SITE  DRIVE  GB    INTERFACE  STATUS
        ams   bay-1  4000  sata       predicted 40 days from 2026-10-02

        To order: none

        Spares: 1 on hand, 1 reserved, 0 free

        """,
    }

    expect run_command("spares.csv ams.csv") == CommandResult {
      stdout: """
        Reservations:
        SITE  DRIVE  GB    INTERFACE  STATUS                             SPARE  FROM
        ams   bay-1  4000  sata       predicted 40 days from 2026-10-02  SP-1   ams

        Shortfalls (uncovered drives):
        SITE  DRIVE  GB    INTERFACE  STATUS
        ams   bay-2  4000  sata       predicted 5 days from 2027-01-06

        To order:
        SITE  GB    INTERFACE  COUNT
        ams   4000  sata       1

        Spares: 1 on hand, 1 reserved, 0 free

        """,
    }
  })
}

test "a prediction lapses after more than DAYS, counted across its site's logs" with scenarios {
  spares = spares_header + """
    ams,SP-1,4000,sata
    ams,SP-2,4000,sata

    """
  december = log_header + """
    2026-12-28,bay-1,4000,sata,69,0,ok
    2026-12-29,bay-1,4000,sata,70,0,ok
    2026-12-29,bay-2,4000,sata,79,0,ok
    2026-12-30,bay-2,4000,sata,80,0,ok

    """
  run = run_with(
    [
      ("spares.csv", spares),
      ("dec/ams.csv", december),
      ("jan/ams.csv", log_header + "2027-01-06,bay-3,4000,sata,0,0,ok\n"),
    ],
    "--lapse 7 spares.csv dec/ams.csv jan/ams.csv",
  )
  expect run == CommandResult {
    stdout: """
      Reservations:
      SITE  DRIVE  GB    INTERFACE  STATUS                             SPARE  FROM
      ams   bay-2  4000  sata       predicted 20 days from 2026-12-30  SP-2   ams

      Shortfalls (uncovered drives): none

      Lapsed:
      SITE  DRIVE  GB    INTERFACE  STATUS
      ams   bay-1  4000  sata       predicted 30 days from 2026-12-29

      To order: none

      Spares: 2 on hand, 1 reserved, 1 free

      """,
  }
}

test "nothing lapses for a failure, a drive that's heard from again or a late site" with scenarios {
  spares = spares_header + """
    ams,SP-1,4000,sata
    fra,SP-2,4000,sata

    """
  ams = log_header + """
    2026-12-01,bay-1,4000,sata,3,0,failed
    2026-12-02,bay-2,4000,sata,44,0,ok
    2026-12-03,bay-2,4000,sata,46,0,ok
    2027-01-06,bay-2,4000,sata,80,0,ok

    """
  fra = log_header + """
    2026-11-01,bay-1,4000,sata,89,0,ok
    2026-11-02,bay-1,4000,sata,90,0,ok

    """
  run = run_with(
    [("spares.csv", spares), ("ams.csv", ams), ("fra.csv", fra)],
    "--lapse 1 spares.csv ams.csv fra.csv",
  )
  expect run == CommandResult {
    stdout: """
      Reservations:
      SITE  DRIVE  GB    INTERFACE  STATUS                             SPARE  FROM
      ams   bay-1  4000  sata       failed on 2026-12-01               SP-1   ams
      fra   bay-1  4000  sata       predicted 10 days from 2026-11-02  SP-2   fra

      Shortfalls (uncovered drives):
      SITE  DRIVE  GB    INTERFACE  STATUS
      ams   bay-2  4000  sata       predicted 20 days from 2027-01-06

      Lapsed: none

      To order:
      SITE  GB    INTERFACE  COUNT
      ams   4000  sata       1

      Spares: 2 on hand, 2 reserved, 0 free

      """,
  }
}

test "a silent drive that's at or past a limit stays a reservation or a shortfall" with scenarios {
  ams = log_header + """
    2026-10-01,bay-1,4000,sata,100,0,ok
    2026-10-01,bay-2,4000,sata,0,900,ok
    2026-10-01,bay-3,4000,sata,0,0,ok
    2026-10-01,bay-3,4000,sata,99,199,ok
    2027-01-06,bay-4,4000,sata,0,0,ok

    """
  expect run_with([("spares.csv", one_spare), ("ams.csv", ams)], "--lapse 1 spares.csv ams.csv")
    == CommandResult {
      stdout: """
        Reservations:
        SITE  DRIVE  GB    INTERFACE  STATUS                            SPARE  FROM
        ams   bay-1  4000  sata       predicted 0 days from 2026-10-01  A1     ams

        Shortfalls (uncovered drives):
        SITE  DRIVE  GB    INTERFACE  STATUS
        ams   bay-2  4000  sata       predicted 0 days from 2026-10-01

        Lapsed:
        SITE  DRIVE  GB    INTERFACE  STATUS
        ams   bay-3  4000  sata       predicted 1 day from 2026-10-01

        To order:
        SITE  GB    INTERFACE  COUNT
        ams   4000  sata       1

        Spares: 1 on hand, 1 reserved, 0 free

        """,
    }
}

test "predictions lapse in order of site and drive, however the logs are given" with scenarios {
  spares = spares_header + """
    ams,SP-1,4000,sata
    fra,SP-2,4000,sata

    """
  ams = log_header + """
    2026-12-10,bay-2,4000,sata,19,0,ok
    2026-12-11,bay-2,4000,sata,20,0,ok
    2026-12-12,bay-10,4000,sata,89,0,ok
    2026-12-13,bay-10,4000,sata,90,0,ok
    2027-01-05,bay-3,4000,sata,69,0,ok
    2027-01-06,bay-3,4000,sata,70,0,ok

    """
  fra = log_header + """
    2026-12-01,bay-1,4000,sata,79,0,ok
    2026-12-02,bay-1,4000,sata,80,0,ok
    2027-01-05,bay-2,4000,sata,94,0,ok
    2027-01-05,bay-3,4000,sata,39,0,ok
    2027-01-06,bay-2,4000,sata,95,0,ok
    2027-01-06,bay-3,4000,sata,40,0,ok

    """
  run = run_with(
    [("spares.csv", spares), ("ams.csv", ams), ("fra.csv", fra)],
    "--lapse 10 spares.csv fra.csv ams.csv",
  )
  expect run == CommandResult {
    stdout: """
      Reservations:
      SITE  DRIVE  GB    INTERFACE  STATUS                             SPARE  FROM
      fra   bay-2  4000  sata       predicted 5 days from 2027-01-06   SP-1   ams
      ams   bay-3  4000  sata       predicted 30 days from 2027-01-06  SP-2   fra

      Shortfalls (uncovered drives):
      SITE  DRIVE  GB    INTERFACE  STATUS
      fra   bay-3  4000  sata       predicted 60 days from 2027-01-06

      Lapsed:
      SITE  DRIVE   GB    INTERFACE  STATUS
      ams   bay-10  4000  sata       predicted 10 days from 2026-12-13
      ams   bay-2   4000  sata       predicted 80 days from 2026-12-11
      fra   bay-1   4000  sata       predicted 20 days from 2026-12-02

      To order:
      SITE  GB    INTERFACE  COUNT
      fra   4000  sata       1

      Spares: 2 on hand, 2 reserved, 0 free

      """,
  }
}

test "the matches and minimums are worked out from what hasn't lapsed" with scenarios {
  ams = log_header + """
    2026-11-01,bay-1,4000,sata,49,0,ok
    2026-11-02,bay-1,4000,sata,50,0,ok
    2026-11-03,bay-2,4000,sata,59,0,ok
    2026-11-04,bay-2,4000,sata,60,0,ok
    2027-01-06,bay-3,4000,sata,0,0,ok

    """
  run = run_with(
    [
      ("spares.csv", spares_header + "ams,SP-1,4000,sata\n"),
      ("ams.csv", ams),
      ("orders.csv", orders_header + "PO-1,ams,4000,sata,1,2027-01-10\n"),
      ("min.csv", minimum_header + "ams,4000,sata,3\n"),
    ],
    "--orders orders.csv --minimum min.csv --lapse 30 spares.csv ams.csv",
  )
  expect run == CommandResult {
    stdout: """
      Reservations: none

      Shortfalls (uncovered drives): none

      Lapsed:
      SITE  DRIVE  GB    INTERFACE  STATUS
      ams   bay-1  4000  sata       predicted 50 days from 2026-11-02
      ams   bay-2  4000  sata       predicted 40 days from 2026-11-04

      On order:
      ORDER  SITE  GB    INTERFACE  COUNT  MATCHED  ARRIVES
      PO-1   ams   4000  sata       1      0        2027-01-10

      Below minimum:
      SITE  GB    INTERFACE  MINIMUM  FREE  COMING
      ams   4000  sata       3        1     1

      To order:
      SITE  GB    INTERFACE  COUNT
      ams   4000  sata       1

      Spares: 1 on hand, 0 reserved, 1 free

      """,
  }
}

test "--lapse takes no spare from a drive that's left, and drops no failure or drive past a limit" (
  stock: List<StockItem>,
  lines: List<Line>,
  days: LapseDays,
) with scenarios {
  written = logs.Logs.new(lines)
  with_files([], () => {
    fleet = write_fleet(model.spares_of(stock), written)
    without = report_lines(fleet)
    report = report_lines("{fleet} --lapse {days}")
    reserved = rows_of(report, "Reservations")
    left = reserved + rows_of(report, "Shortfalls")
    lapsed = rows_of(report, "Lapsed")

    expect not lapsed.any(row => row.contains("failed"))
    for row in rows_of(without, "Reservations") {
      expect reserved.has(row) != lapsed.any(gone => row.starts_with(gone))
    }

    for row in rows_of(without, "Shortfalls") {
      expect (left + lapsed).count(listed => listed.starts_with(row)) == 1
    }

    for drive in written.past_a_limit() {
      expect left.any(row => row.starts_with("{drive.site} {drive.name} "))
    }
  })
}
