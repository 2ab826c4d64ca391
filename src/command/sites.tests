// Which site a log belongs to, and how a site's logs follow one another.
import server/scenarios { CommandResult, run_command, write_file }
import ../model { Few, Site }
import ../samples { day, log_header }
import ./helpers {
  failure_log, one_spare, run_with, sample_command, two_spares, with_files, with_sample,
}

test "a site's logs are read as one, in the order given" with scenarios {
  with_sample(() => {
    write_file("later/fra.csv", log_header + "2027-01-11,bay-1,4000,sata,0,20,ok\n")
    expect run_command("{sample_command} later/fra.csv").stdout.contains("To order: none")
    expect run_command("spares.csv later/fra.csv fra=fra.csv") == CommandResult {
      exit_code: 1,
      stderr: "spare-pool: fra.csv:2: the date is earlier than the one before it\n",
    }

    expect run_command("spares.csv later/fra.csv fra.csv") == CommandResult {
      exit_code: 1,
      stderr: "spare-pool: fra.csv:2: this log doesn't begin after the earlier logs of site fra. "
        + "Give each log as SITE=PATH, oldest first\n",
    }
  })
}

fn run_on_logs_with_one_name(arguments: Str) -> CommandResult {
  run_with(
    [("spares.csv", two_spares), ("ams/health.csv", failure_log), ("fra/health.csv", failure_log)],
    arguments,
  )
}

test "logs with one file name are two sites' if they're named so" with scenarios {
  expect run_on_logs_with_one_name("spares.csv ams=ams/health.csv fra=fra/health.csv")
    == CommandResult {
      stdout: """
        Reservations:
        SITE  DRIVE  GB    INTERFACE  STATUS                SPARE  FROM
        ams   bay-1  4000  sata       failed on 2027-01-06  A1     ams
        fra   bay-1  4000  sata       failed on 2027-01-06  F1     fra

        Shortfalls (uncovered drives): none

        To order: none

        Spares: 2 on hand, 2 reserved, 0 free

        """,
    }
}

test "logs with one file name and one date don't pass for one site's" with scenarios {
  expect run_on_logs_with_one_name("spares.csv ams/health.csv fra/health.csv") == CommandResult {
    exit_code: 1,
    stderr: "spare-pool: fra/health.csv:2: this log doesn't begin after the earlier logs of site "
      + "health. Give each log as SITE=PATH, oldest first\n",
  }
}

fn run_on_rotated_logs(arguments: Str) -> CommandResult {
  older = log_header + "2027-01-04,bay-1,4000,sata,10,0,ok\n2027-01-05,bay-1,4000,sata,20,0,ok\n"
  newer = log_header + "2027-01-05,bay-1,4000,sata,25,0,ok\n2027-01-06,bay-1,4000,sata,40,0,ok\n"
  run_with(
    [
      ("spares.csv", two_spares),
      ("ams.csv.1", older),
      ("ams.csv", newer),
      ("month=12/fra.csv", log_header + "2026-12-31,bay-1,4000,sata,0,100,ok\n"),
      ("month=01/fra.csv", log_header + "2027-01-01,bay-1,4000,sata,0,105,ok\n"),
    ],
    arguments,
  )
}

test "a rotated log doesn't pass for another site's" with scenarios {
  expect run_on_rotated_logs("spares.csv ams.csv.1 ams.csv") == CommandResult {
    exit_code: 2,
    stderr: "spare-pool: ams.csv.1 isn't called SITE.csv, so give it as SITE=PATH (see --help)\n",
  }
}

test "a named log may begin on the date that the one before ended" with scenarios {
  expect run_on_rotated_logs(
    "spares.csv ams=ams.csv.1 ams=ams.csv ./month=12/fra.csv ./month=01/fra.csv"
  )
    == CommandResult {
      stdout: """
        Reservations:
        SITE  DRIVE  GB    INTERFACE  STATUS                             SPARE  FROM
        ams   bay-1  4000  sata       predicted 4 days from 2027-01-06   A1     ams
        fra   bay-1  4000  sata       predicted 19 days from 2027-01-01  F1     fra

        Shortfalls (uncovered drives): none

        To order: none

        Spares: 2 on hand, 2 reserved, 0 free

        """,
    }
}

// The ways to give a log. A named one's file says nothing of its site, or the wrong thing.
table Form       | is_named: Bool {
  plain          | false
  plain_capitals | false
  rotated        | false
  shared_name    | true
  wrong_name     | true
}

// A log that says that bay-1 failed, or that has only a header.
data GivenLog { site: Site, form: Form, failed_on: Few? }
type GivenLogs = List<GivenLog> where 1 <= it.size <= 5

fn GivenLog.path(self, at: Int) -> Text {
  match @form {
    :plain => "{at}/{@site.name}.csv"
    :plain_capitals => "logs/part={at}/{@site.name}.CSV"
    :rotated => "{at}/{@site.name}.csv.1"
    :shared_name => "{at}/health.csv"
    :wrong_name => "part={at}/lon.csv"
  }
}

// Whether it's safe to take this log as going on from an earlier one.
fn GivenLog.can_follow(self, earlier: GivenLog) -> Bool {
  (some(begins), some(ended)) = (@failed_on, earlier.failed_on) else return true
  @site != earlier.site or begins > ended or (begins == ended and @form.is_named)
}

test "however logs are given, each site's failed drive is listed once, or they're refused" (
  given: GivenLogs,
) with scenarios {
  with_files([], () => {
    write_file("spares.csv", one_spare)
    var command = "spares.csv", is_in_order = true
    for at, log in given {
      line = log.failed_on.map(on => "{day(on)},bay-1,4000,sata,,,failed\n") else ""
      write_file(log.path(at), log_header + line)
      command.add(
        if log.form.is_named { " {log.site.name}={log.path(at)}" } else { " {log.path(at)}" }
      )
      if not given[..at].all(earlier => log.can_follow(earlier)) { is_in_order = false }
    }

    run = run_command(command)
    listed = run.stdout.lines().filter(line => line.contains("bay-1")).map(line => line.cut(' ').0)
    if given.any(log => log.form is :rotated) {
      expect run.exit_code == 2 and run.stdout.is_empty()
    } else if not is_in_order {
      expect run.exit_code == 1 and run.stdout.is_empty()
    } else {
      failing =
        Site.all.filter(site => given.any(log => log.site == site and log.failed_on is not none))
      expect run.exit_code == 0 and listed.sorted() == failing.map(site => site.name)
    }
  })
}
