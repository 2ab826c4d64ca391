// One file that's given as a log twice.
import file_details
import server/scenarios { CommandResult, main_host, run_command, write_file }
import ../model { Few, Site }
import ../samples { log_header }
import ./helpers { failure_log, one_spare, run_with, with_files }

test "a log that's given twice doesn't drop a failing drive" with scenarios {
  older = log_header + "2027-01-01,bay-1,4000,sata,0,0,ok\n"
  newer = log_header + "2027-01-08,bay-1,4000,sata,0,100,ok\n2027-01-08,bay-1,4000,sata,0,101,ok\n"
  with_files([("spares.csv", one_spare), ("old.log", older), ("new.log", newer)], () => {
    command = "spares.csv ams=old.log ams=new.log"
    expect run_command(command).stdout.contains("predicted 7 days from 2027-01-08")
    expect run_command("{command} ams=./new.log") == CommandResult {
      exit_code: 1,
      stderr: "spare-pool: ./new.log: this log was already given, as new.log\n",
    }
  })
}

test "one log can't be two sites'" with scenarios {
  run = run_with(
    [("spares.csv", one_spare), ("ams.csv", failure_log)],
    "spares.csv ams.csv fra=ams.csv",
  )
  expect run == CommandResult {
    exit_code: 1,
    stderr: "spare-pool: ams.csv: this log was already given, as ams.csv\n",
  }
}

test "a log that's given twice is found before the spares are read" with scenarios {
  run = run_with([("spares.csv", ""), ("ams.csv", log_header)], "spares.csv ams.csv fra=./ams.csv")
  expect run == CommandResult {
    exit_code: 1,
    stderr: "spare-pool: ./ams.csv: this log was already given, as ams.csv\n",
  }
}

type Route = direct | dotted | roundabout | symlink | hard_link | linked_folder

// One of a few files with the same contents. With no site, it's given as a plain path.
data Mention { file: Few, route: Route, site: Site? }
type Mentions = List<Mention> where 1 <= it.size <= 5

fn Mention.path(self) -> Text {
  match @route {
    :direct => "{@file}/ams.csv"
    :dotted => "./{@file}/ams.csv"
    :roundabout => "{@file}/../{@file}/ams.csv"
    :symlink => "{@file}/fra.csv"
    :hard_link => "{@file}/lon.csv"
    :linked_folder => "{@file}/here/ams.csv"
  }
}

test "the first log whose file was already given is refused, by any path and for any site" (
  mentions: Mentions,
) with scenarios {
  with_files([], () => {
    write_file("spares.csv", one_spare)
    for file in 0..=3 {
      write_file("{file}/ams.csv", log_header)
      main_host()
        .run_function(
          () => {
            file_details.make_symlink("ams.csv", "./{file}/fra.csv")
            file_details.make_hard_link("./{file}/ams.csv", "./{file}/lon.csv")
            file_details.make_symlink(".", "./{file}/here")
          } catch e {
            panic("{e}")
          }
        )
    }

    arguments = mentions.map(log => (log.site.map(site => "{site.name}=") else "") + log.path())
    run = run_command("spares.csv {arguments.join(" ")}")
    var given = Set<Int>()
    for log in mentions {
      if given.has(log.file) {
        expect run.exit_code == 1 and run.stdout.is_empty()
        expect run.stderr.starts_with("spare-pool: {log.path()}: this log was already given")
        return
      }

      given.add(log.file)
    }

    expect run.exit_code == 0
  })
}
