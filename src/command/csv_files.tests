// What the command takes for a whole CSV file, and what it refuses.
import server/scenarios { CommandResult }
import ../samples { log_header, spares_header }
import ./helpers { failure_log, one_spare, run_with }

test "a count that's half written doesn't withdraw a prediction" with scenarios {
  log = """
    date,drive,capacity_gb,interface,status,reallocated,errors
    2027-01-04,bay-1,4000,sata,ok,0,60
    2027-01-05,bay-1,4000,sata,ok,0,70
    2027-01-06,bay-1,4000,sata,ok,0,8
    """
  expect run_with([("spares.csv", one_spare), ("ams.csv", log)], "spares.csv ams.csv")
    == CommandResult {
      exit_code: 1,
      stderr: "spare-pool: ams.csv:4: the last line has no line ending, so it may be cut short\n",
    }
}

test "the spares need no last line ending, and nor does a log that ends in its status"
    with scenarios {
  log = log_header + """
    2027-01-04,bay-1,4000,sata,60,0,ok
    2027-01-05,bay-1,4000,sata,70,0,ok
    2027-01-06,bay-1,4000,sata,80,0,ok
    """
  expect run_with([("spares.csv", one_spare.trim_end()), ("ams.csv", log)], "spares.csv ams.csv")
    == CommandResult {
      stdout: """
        Reservations:
        SITE  DRIVE  GB    INTERFACE  STATUS                            SPARE  FROM
        ams   bay-1  4000  sata       predicted 2 days from 2027-01-06  A1     ams

        Shortfalls (uncovered drives): none

        To order: none

        Spares: 1 on hand, 1 reserved, 0 free

        """,
    }
}

test "ditto marks don't hide a failed drive" with scenarios {
  ams = """
    date,drive,capacity_gb,interface,errors,reallocated,status,note
    2027-01-06,bay-1,4000,sata,0,0,ok,checked
    2027-01-06,bay-2,4000,sata,0,0,ok,"
    2027-01-06,bay-3,4000,sata,,,failed,"

    """
  expect run_with([("spares.csv", one_spare), ("ams.csv", ams)], "spares.csv ams.csv")
    == CommandResult { exit_code: 1, stderr: "spare-pool: ams.csv:3: a quote isn't closed\n" }
}

test "ditto marks don't hide a spare" with scenarios {
  spares = """
    site,serial,capacity_gb,interface,note
    ams,S1,4000,sata,"new, boxed"
    ams,S2,4000,sata,"3.5"" WD"
    ams,S3,4000,sata,"
    ams,S4,4000,sata,"

    """
  expect run_with([("spares.csv", spares), ("ams.csv", failure_log)], "spares.csv ams.csv")
    == CommandResult { exit_code: 1, stderr: "spare-pool: spares.csv:4: a quote isn't closed\n" }
}

test "a log needs every column, even if it has no lines" with scenarios {
  ams = "date,drive,capacity_gb,interface,errors,status\n"
  run = run_with([("spares.csv", spares_header), ("ams.csv", ams)], "spares.csv ams.csv")
  expect run == CommandResult {
    exit_code: 1,
    stderr: "spare-pool: ams.csv: there's no column named reallocated\n",
  }
}

test "a serial that's listed twice gives no report" with scenarios {
  spares = spares_header + "ams,S1,4000,sata\nfra,S1,8000,sas\n"
  run = run_with([("spares.csv", spares), ("ams.csv", log_header)], "spares.csv ams.csv")
  expect run == CommandResult {
    exit_code: 1,
    stderr: "spare-pool: spares.csv:3: this serial is already on line 2\n",
  }
}
