// Lines about a failed or removed drive that leave out its capacity or interface.
import server/scenarios { CommandResult, run_command, write_file }
import ../samples { log_header, spares_header }
import ./helpers { one_spare, report_lines, rows_of, run_with, with_files }

test "a dead drive that gives no size has the one from its earlier line, in a copied log too"
    with scenarios {
  log = """
    date,drive,capacity_gb,interface,errors,reallocated,status,note
    2027-01-05,bay-1,4000,sata,0,0,ok,"rack 2, 3.5"" WD"
    2027-01-06,bay-1,0,sata,,,failed,""

    """
  run = run_with(
    [("spares.csv", spares_header + "ams,S1,4000,sata\n"), ("ams.csv", log), ("copy.log", log)],
    "spares.csv ams.csv fra=copy.log",
  )
  expect run == CommandResult {
    stdout: """
      Reservations:
      SITE  DRIVE  GB    INTERFACE  STATUS                SPARE  FROM
      ams   bay-1  4000  sata       failed on 2027-01-06  S1     ams

      Shortfalls (uncovered drives):
      SITE  DRIVE  GB    INTERFACE  STATUS
      fra   bay-1  4000  sata       failed on 2027-01-06

      To order:
      SITE  GB    INTERFACE  COUNT
      fra   4000  sata       1

      Spares: 1 on hand, 1 reserved, 0 free

      """,
  }
}

test "a kind carries over from an earlier log, and an unknown drive's removal gives just its date"
    with scenarios {
  december = log_header + """
    2026-12-28,bay-1,4000,sata,0,0,ok
    2026-12-28,bay-2,4000,sata,120,0,ok
    2026-12-28,bay-3,4000,sata,60,0,ok
    2026-12-29,bay-3,4000,sata,61,0,ok

    """
  january = log_header + """
    2027-01-02,bay-1,,,,,failed
    2027-01-03,bay-2,,,,,removed
    2027-01-04,bay-2,8000,sas,0,0,ok
    2027-01-05,bay-2,8000,,,,failed
    2027-01-06,bay-9,0,,,,removed

    """
  run = run_with(
    [
      ("spares.csv", spares_header + "ams,S1,4000,sata\nams,S2,8000,sas\n"),
      ("dec.log", december),
      ("jan.log", january),
    ],
    "--lapse 7 spares.csv ams=dec.log ams=jan.log",
  )
  expect run == CommandResult {
    stdout: """
      Reservations:
      SITE  DRIVE  GB    INTERFACE  STATUS                SPARE  FROM
      ams   bay-1  4000  sata       failed on 2027-01-02  S1     ams
      ams   bay-2  8000  sas        failed on 2027-01-05  S2     ams

      Shortfalls (uncovered drives): none

      Lapsed:
      SITE  DRIVE  GB    INTERFACE  STATUS
      ams   bay-3  4000  sata       predicted 39 days from 2026-12-29

      To order: none

      Spares: 2 on hand, 2 reserved, 0 free

      """,
  }
}

test "a failed drive doesn't get its size from before a removal" with scenarios {
  ams = log_header + """
    2027-01-04,bay-1,4000,sata,0,0,ok
    2027-01-05,bay-1,,,,,removed
    2027-01-06,bay-1,0,sata,,,failed

    """
  expect run_with([("spares.csv", one_spare), ("ams.csv", ams)], "spares.csv ams.csv")
    == CommandResult {
      exit_code: 1,
      stderr: "spare-pool: ams.csv:4: the drive's capacity or interface is missing, and no "
        + "earlier line gives it\n",
    }
}

test "an interface that's given has to match, though the size is left out" with scenarios {
  ams = log_header + """
    2027-01-04,bay-1,4000,sata,0,0,ok
    2027-01-05,bay-1,0,SATA,,,failed
    2027-01-06,bay-1,0,sas,,,removed

    """
  expect run_with([("spares.csv", one_spare), ("ams.csv", ams)], "spares.csv ams.csv")
    == CommandResult {
      exit_code: 1,
      stderr: "spare-pool: ams.csv:4: the drive's capacity or interface has changed, but it was "
        + "never removed\n",
    }
}

test "a drive that's ok can't leave out its size, though an earlier line gave it" with scenarios {
  ams = log_header + """
    2027-01-05,bay-1,4000,sata,0,0,ok
    2027-01-06,bay-1,,sata,0,0,ok

    """
  run = run_with([("spares.csv", spares_header), ("ams.csv", ams)], "spares.csv ams.csv")
  expect run == CommandResult {
    exit_code: 1,
    stderr: "spare-pool: ams.csv:3: capacity_gb: is empty, but must be a whole number\n",
  }
}

table SizeCell | cell: Str | gives: Str? {
  small        | "4000"    | "4000"
  large        | "8000"    | "8000"
  blank        | ""        | none
  zero         | "0"       | none
}

table InterfaceCell | cell: Str | gives: Str? {
  sata              | "sata"    | "sata"
  sas               | "SAS"     | "sas"
  blank             | " "       | none
}

type StatusCell = ok | failed | removed
data BayLine { size: SizeCell, interface: InterfaceCell, status: StatusCell }

test "whatever a bay's lines leave out, a failed drive's spare is of the kind that they gave" (
  lines: List<BayLine>,
) with scenarios {
  spares = spares_header
    + ["4000,sata", "4000,sas", "8000,sata", "8000,sas"]
      .map(kind => "ams,{kind.replace(",", "-")},{kind}\n")
      .join("")
  with_files([("spares.csv", spares)], () => {
    // `log` has the lines that were accepted, and `in_bay` those since the last removal.
    var log: Text = log_header, in_bay = List<BayLine>()
    for line in lines {
      text = "2027-01-06,a,{line.size.cell},{line.interface.cell},0,0,{line.status.name}\n"
      write_file("ams.csv", log + text)

      about_drive = in_bay + [line]
      sizes = Set.of(about_drive.filter_map(given => given.size.gives)).keys()
      interfaces = Set.of(about_drive.filter_map(given => given.interface.gives)).keys()
      is_valid = match line.status {
        :ok if line.size.gives is none or line.interface.gives is none => false
        :ok | :failed => sizes.size == 1 and interfaces.size == 1
        :removed => sizes.size <= 1 and interfaces.size <= 1
      }

      if not is_valid {
        run = run_command("spares.csv ams.csv")
        expect run.exit_code == 1 and run.stdout.is_empty()
        expect run.stderr.starts_with("spare-pool: ams.csv:{log.lines().size + 1}: ")
        continue
      }

      log.add(text)
      in_bay = if line.status is :removed { [] } else { about_drive }
      reserved = rows_of(report_lines("spares.csv ams.csv"), "Reservations")
      if in_bay.any(earlier => earlier.status is :failed) {
        (size, interface) = (sizes[0], interfaces[0])
        expect reserved == ["ams a {size} {interface} failed on 2027-01-06 {size}-{interface} ams"]
      } else {
        expect reserved.is_empty()
      }
    }
  })
}
