// Which drives are predicted to fail, and which spares they get.
import server/scenarios { CommandResult, run_command, write_file }
import ../samples { log_header, spares_header }
import ./helpers { one_spare, run_with, two_spares, with_sample }

test "a drive that's at or past a limit is due now, though its count is flat" with scenarios {
  log = log_header + """
    2026-12-28,bay-1,4000,sata,0,100,ok
    2026-12-29,bay-1,4000,sata,0,900,ok
    2027-01-06,bay-1,4000,sata,0,900,ok
    2027-01-06,bay-2,4000,sata,100,0,ok
    2027-01-06,bay-3,4000,sata,99,199,ok

    """
  expect run_with([("spares.csv", one_spare), ("ams.csv", log)], "spares.csv ams.csv")
    == CommandResult {
      stdout: """
        Reservations:
        SITE  DRIVE  GB    INTERFACE  STATUS                            SPARE  FROM
        ams   bay-1  4000  sata       predicted 0 days from 2027-01-06  A1     ams

        Shortfalls (uncovered drives):
        SITE  DRIVE  GB    INTERFACE  STATUS
        ams   bay-2  4000  sata       predicted 0 days from 2027-01-06

        To order:
        SITE  GB    INTERFACE  COUNT
        ams   4000  sata       1

        Spares: 1 on hand, 1 reserved, 0 free

        """,
    }
}

test "a drive that's past a limit takes nobody's spare, and a failure can take its own"
    with scenarios {
  ams = log_header + """
    2027-01-01,bay-1,4000,sata,150,0,ok
    2027-01-02,bay-2,4000,sata,0,200,ok
    2027-01-03,bay-1,4000,sata,149,0,ok
    2027-01-05,bay-2,4000,sata,0,0,ok

    """
  fra = log_header + "2027-01-04,bay-1,4000,sata,,,failed\n2027-01-04,bay-2,4000,sata,5000,0,ok\n"
  expect run_with(
    [("spares.csv", two_spares), ("ams.csv", ams), ("fra.csv", fra)],
    "spares.csv ams.csv fra.csv",
  )
    == CommandResult {
      stdout: """
        Reservations:
        SITE  DRIVE  GB    INTERFACE  STATUS                            SPARE  FROM
        fra   bay-1  4000  sata       failed on 2027-01-04              A1     ams
        ams   bay-1  4000  sata       predicted 0 days from 2027-01-03  F1     fra

        Shortfalls (uncovered drives):
        SITE  DRIVE  GB    INTERFACE  STATUS
        fra   bay-2  4000  sata       predicted 0 days from 2027-01-04

        To order:
        SITE  GB    INTERFACE  COUNT
        fra   4000  sata       1

        Spares: 2 on hand, 2 reserved, 0 free

        """,
    }
}

test "a depot needs no log, and case matters in every name but an interface's" with scenarios {
  with_sample(() => {
    write_file("spares.csv", spares_header + "depot,s1,4000,SATA\nAMS,S1,4000,sata\n")
    write_file(
      "ams.csv",
      log_header + "2027-01-01,a,4000,Sata,,,failed\n2027-01-01,A,4000,sata,,,failed\n",
    )
    write_file("AMS.csv", log_header + "2027-01-01,a,4000,sata,,,failed\n")
    expect run_command("spares.csv ams.csv AMS.csv").stdout == """
      Reservations:
      SITE  DRIVE  GB    INTERFACE  STATUS                SPARE  FROM
      AMS   a      4000  sata       failed on 2027-01-01  S1     AMS
      ams   a      4000  sata       failed on 2027-01-01  s1     depot

      Shortfalls (uncovered drives):
      SITE  DRIVE  GB    INTERFACE  STATUS
      ams   A      4000  sata       failed on 2027-01-01

      To order:
      SITE  GB    INTERFACE  COUNT
      ams   4000  sata       1

      Spares: 2 on hand, 2 reserved, 0 free

      """
  })
}
