// Which drives are predicted to fail, and which spares they get.
import server/scenarios { CommandResult, run_command, write_file }
import ../samples { log_header, spares_header }
import ./helpers { failure_log, one_spare, run_with, two_spares, with_sample }

test "a rate runs across a gap in the readings, a fall resets it, and a failure stands"
    with scenarios {
  ams = log_header + """
    2026-12-15,bay-1,4000,sata,0,0,ok
    2027-01-04,bay-1,4000,sata,40,0,ok
    2027-01-04,bay-2,4000,sata,50,0,ok
    2027-01-05,bay-2,4000,sata,90,0,ok
    2027-01-05,bay-3,8000,sas,9,0,ok
    2027-01-05,bay-4,8000,sas,8,0,ok
    2027-01-05,bay-5,4000,sata,,,failed
    2027-01-06,bay-1,4000,sata,44,0,ok
    2027-01-06,bay-2,4000,sata,89,0,ok
    2027-01-06,bay-3,8000,sas,10,0,ok
    2027-01-06,bay-4,8000,sas,9,0,ok
    2027-01-06,bay-5,4000,sata,0,0,ok

    """
  run = run_with([("spares.csv", spares_header), ("ams.csv", ams)], "spares.csv ams.csv")
  expect run == CommandResult {
    stdout: """
      Reservations: none

      Shortfalls (uncovered drives):
      SITE  DRIVE  GB    INTERFACE  STATUS
      ams   bay-5  4000  sata       failed on 2027-01-05
      ams   bay-1  4000  sata       predicted 28 days from 2027-01-06
      ams   bay-3  8000  sas        predicted 90 days from 2027-01-06

      To order:
      SITE  GB    INTERFACE  COUNT
      ams   4000  sata       2
      ams   8000  sas        1

      Spares: 0 on hand, 0 reserved, 0 free

      """,
  }
}

test "a drive that's at or past a limit is due now, though its count is flat" with scenarios {
  log = log_header + """
    2026-12-28,bay-1,4000,sata,0,100,ok
    2026-12-29,bay-1,4000,sata,0,900,ok
    2027-01-06,bay-1,4000,sata,0,900,ok
    2027-01-06,bay-2,4000,sata,100,0,ok
    2027-01-06,bay-3,4000,sata,99,199,ok

    """
  expect run_with([("spares.csv", one_spare), ("ams.csv", log)], "spares.csv ams.csv")
    == CommandResult {
      stdout: """
        Reservations:
        SITE  DRIVE  GB    INTERFACE  STATUS                            SPARE  FROM
        ams   bay-1  4000  sata       predicted 0 days from 2027-01-06  A1     ams

        Shortfalls (uncovered drives):
        SITE  DRIVE  GB    INTERFACE  STATUS
        ams   bay-2  4000  sata       predicted 0 days from 2027-01-06

        To order:
        SITE  GB    INTERFACE  COUNT
        ams   4000  sata       1

        Spares: 1 on hand, 1 reserved, 0 free

        """,
    }
}

test "a drive that's past a limit takes nobody's spare, and a failure can take its own"
    with scenarios {
  ams = log_header + """
    2027-01-01,bay-1,4000,sata,150,0,ok
    2027-01-02,bay-2,4000,sata,0,200,ok
    2027-01-03,bay-1,4000,sata,149,0,ok
    2027-01-05,bay-2,4000,sata,0,0,ok

    """
  fra = log_header + "2027-01-04,bay-1,4000,sata,,,failed\n2027-01-04,bay-2,4000,sata,5000,0,ok\n"
  expect run_with(
    [("spares.csv", two_spares), ("ams.csv", ams), ("fra.csv", fra)],
    "spares.csv ams.csv fra.csv",
  )
    == CommandResult {
      stdout: """
        Reservations:
        SITE  DRIVE  GB    INTERFACE  STATUS                            SPARE  FROM
        fra   bay-1  4000  sata       failed on 2027-01-04              A1     ams
        ams   bay-1  4000  sata       predicted 0 days from 2027-01-03  F1     fra

        Shortfalls (uncovered drives):
        SITE  DRIVE  GB    INTERFACE  STATUS
        fra   bay-2  4000  sata       predicted 0 days from 2027-01-04

        To order:
        SITE  GB    INTERFACE  COUNT
        fra   4000  sata       1

        Spares: 2 on hand, 2 reserved, 0 free

        """,
    }
}

test "a failure takes the spare of the drive that's due last, though its horizon is shorter"
    with scenarios {
  spares = spares_header + "ams,S1,4000,sata\nams,S2,4000,sata\n"
  ams = log_header + """
    2026-12-01,bay-1,4000,sata,69,0,ok
    2026-12-02,bay-1,4000,sata,70,0,ok
    2026-12-24,bay-2,4000,sata,89,0,ok
    2026-12-25,bay-2,4000,sata,90,0,ok
    2026-12-26,bay-3,4000,sata,,,failed

    """
  run = run_with([("spares.csv", spares), ("ams.csv", ams)], "spares.csv ams.csv")
  expect run == CommandResult {
    stdout: """
      Reservations:
      SITE  DRIVE  GB    INTERFACE  STATUS                             SPARE  FROM
      ams   bay-3  4000  sata       failed on 2026-12-26               S2     ams
      ams   bay-1  4000  sata       predicted 30 days from 2026-12-02  S1     ams

      Shortfalls (uncovered drives):
      SITE  DRIVE  GB    INTERFACE  STATUS
      ams   bay-2  4000  sata       predicted 10 days from 2026-12-25

      To order:
      SITE  GB    INTERFACE  COUNT
      ams   4000  sata       1

      Spares: 2 on hand, 2 reserved, 0 free

      """,
  }
}

test "a released spare goes to the drive that's due first, not the first to ask" with scenarios {
  spares = spares_header + "ams,S1,4000,sata\n"
  ams = log_header + """
    2026-12-28,bay-1,4000,sata,0,0,ok
    2026-12-29,bay-1,4000,sata,20,0,ok
    2026-12-30,bay-2,4000,sata,39,0,ok
    2026-12-31,bay-2,4000,sata,40,0,ok
    2026-12-31,bay-3,4000,sata,79,0,ok
    2027-01-01,bay-3,4000,sata,80,0,ok
    2027-01-05,bay-1,4000,sata,20,0,ok

    """
  run = run_with([("spares.csv", spares), ("ams.csv", ams)], "spares.csv ams.csv")
  expect run == CommandResult {
    stdout: """
      Reservations:
      SITE  DRIVE  GB    INTERFACE  STATUS                             SPARE  FROM
      ams   bay-3  4000  sata       predicted 20 days from 2027-01-01  S1     ams

      Shortfalls (uncovered drives):
      SITE  DRIVE  GB    INTERFACE  STATUS
      ams   bay-2  4000  sata       predicted 60 days from 2026-12-31

      To order:
      SITE  GB    INTERFACE  COUNT
      ams   4000  sata       1

      Spares: 1 on hand, 1 reserved, 0 free

      """,
  }
}

test "on one date, sites take turns by name, however their files are laid out" with scenarios {
  spares = "\u{feff}serial,shelf,interface,capacity_gb,site\r\n"
    + "L1,3,SATA,4000,lon\r\n D1 ,7,Sata,4000,depot\r\n"
  fra = "status,reallocated,errors,interface,capacity_gb,drive,date\r\n"
    + "failed,,,SATA,4000,bay-1,2027-01-06\r\n"
  run = run_with(
    [("spares.csv", spares), ("nyc.csv", failure_log), ("fra.csv", fra), ("ams.csv", failure_log)],
    "spares.csv nyc.csv fra.csv ams.csv",
  )
  expect run == CommandResult {
    stdout: """
      Reservations:
      SITE  DRIVE  GB    INTERFACE  STATUS                SPARE  FROM
      ams   bay-1  4000  sata       failed on 2027-01-06  D1     depot
      fra   bay-1  4000  sata       failed on 2027-01-06  L1     lon

      Shortfalls (uncovered drives):
      SITE  DRIVE  GB    INTERFACE  STATUS
      nyc   bay-1  4000  sata       failed on 2027-01-06

      To order:
      SITE  GB    INTERFACE  COUNT
      nyc   4000  sata       1

      Spares: 2 on hand, 2 reserved, 0 free

      """,
  }
}

test "a depot needs no log, and case matters in every name but an interface's" with scenarios {
  with_sample(() => {
    write_file("spares.csv", spares_header + "depot,s1,4000,SATA\nAMS,S1,4000,sata\n")
    write_file(
      "ams.csv",
      log_header + "2027-01-01,a,4000,Sata,,,failed\n2027-01-01,A,4000,sata,,,failed\n",
    )
    write_file("AMS.csv", log_header + "2027-01-01,a,4000,sata,,,failed\n")
    expect run_command("spares.csv ams.csv AMS.csv").stdout == """
      Reservations:
      SITE  DRIVE  GB    INTERFACE  STATUS                SPARE  FROM
      AMS   a      4000  sata       failed on 2027-01-01  S1     AMS
      ams   a      4000  sata       failed on 2027-01-01  s1     depot

      Shortfalls (uncovered drives):
      SITE  DRIVE  GB    INTERFACE  STATUS
      ams   A      4000  sata       failed on 2027-01-01

      To order:
      SITE  GB    INTERFACE  COUNT
      ams   4000  sata       1

      Spares: 2 on hand, 2 reserved, 0 free

      """
  })
}
