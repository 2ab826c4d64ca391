// --orders and --minimum, and what they leave to order.
import sim
import server/scenarios { CommandResult, run_command, write_file }
import ../drives { Kind }
import ../logs { Line }
import ../model { Purchase, StockItem, Wish }
import ../samples { delivery_to, log_header, minimum_header, orders_header, spares_header }
import ./helpers {
  failure_log, report_lines, rows_of, run_with, sample_command, with_files, with_sample,
  write_fleet, write_minimums, write_orders,
}

test "each option takes one file that's there, and the help shows it" with scenarios {
  option = each("--orders", "--minimum")
  with_sample(() => {
    expect run_command("{option} a.csv {option} a.csv {sample_command}") == CommandResult {
      exit_code: 2,
      stderr: "spare-pool: {option} was given twice (see --help)\n",
    }

    expect run_command("{option} gone.csv {sample_command}")
      == CommandResult { exit_code: 1, stderr: "spare-pool: gone.csv: no such file or folder\n" }
    expect run_command("--help").stdout.contains("{option} FILE")
  })
}

test "shortfalls are matched with deliveries, and only the rest are ordered" with scenarios {
  ams = log_header + """
    2027-01-05,bay-1,4000,sata,95,0,ok
    2027-01-05,bay-2,4000,sata,90,0,ok
    2027-01-05,bay-3,4000,sata,59,0,ok
    2027-01-06,bay-1,4000,sata,96,0,ok
    2027-01-06,bay-2,4000,sata,91,0,ok
    2027-01-06,bay-3,4000,sata,60,0,ok

    """
  fra = log_header + """
    2027-01-05,bay-1,4000,sata,79,0,ok
    2027-01-06,bay-1,4000,sata,80,0,ok

    """
  orders = orders_header + """
    PO-3,ams,4000,sata,1,2027-01-16
    PO-2,ams,4000,SATA,1,2027-01-10
    PO-1,depot,4000,sata,1,2027-01-08
    PO-1,ams,800,nvme,5,2027-01-07

    """
  run = run_with(
    [("spares.csv", spares_header), ("ams.csv", ams), ("fra.csv", fra), ("orders.csv", orders)],
    "--orders orders.csv spares.csv ams.csv fra.csv",
  )
  expect run == CommandResult {
    stdout: """
      Reservations: none

      Shortfalls (uncovered drives):
      SITE  DRIVE  GB    INTERFACE  STATUS                             ORDER  AT     ARRIVES
      ams   bay-1  4000  sata       predicted 4 days from 2027-01-06   PO-2   ams    2027-01-10
      ams   bay-2  4000  sata       predicted 9 days from 2027-01-06   PO-1   depot  2027-01-08
      fra   bay-1  4000  sata       predicted 20 days from 2027-01-06  PO-3   ams    2027-01-16
      ams   bay-3  4000  sata       predicted 40 days from 2027-01-06  -      -      -

      On order:
      ORDER  SITE   GB    INTERFACE  COUNT  MATCHED  ARRIVES
      PO-1   ams    800   nvme       5      0        2027-01-07
      PO-1   depot  4000  sata       1      1        2027-01-08
      PO-2   ams    4000  sata       1      1        2027-01-10
      PO-3   ams    4000  sata       1      1        2027-01-16

      To order:
      SITE  GB    INTERFACE  COUNT
      ams   4000  sata       1

      Spares: 0 on hand, 0 reserved, 0 free

      """,
  }
}

test "a late or overdue delivery still counts, and the report says which it is" with scenarios {
  ams = log_header + """
    2027-01-02,bay-1,4000,sata,,,failed
    2027-01-03,bay-2,4000,sata,,,failed
    2027-01-03,bay-3,4000,sata,,,failed
    2027-01-04,bay-4,4000,sata,,,failed

    """
  fra = log_header + "2027-01-06,bay-1,4000,sata,0,0,ok\n"
  orders = orders_header + """
    PO-1,ams,4000,sata,2,2027-01-05
    PO-2,fra,4000,sata,1,2027-01-06
    PO-3,depot,4000,sata,1,2027-01-06
    PO-4,ams,4000,sata,1,2027-01-06
    """
  run = run_with(
    [("spares.csv", spares_header), ("ams.csv", ams), ("fra.csv", fra), ("orders.csv", orders)],
    "spares.csv ams.csv fra.csv --orders orders.csv",
  )
  expect run == CommandResult {
    stdout: """
      Reservations: none

      Shortfalls (uncovered drives):
      SITE  DRIVE  GB    INTERFACE  STATUS                ORDER  AT     ARRIVES
      ams   bay-1  4000  sata       failed on 2027-01-02  PO-4   ams    2027-01-06 (4 days late)
      ams   bay-2  4000  sata       failed on 2027-01-03  PO-3   depot  2027-01-06 (3 days late)
      ams   bay-3  4000  sata       failed on 2027-01-03  PO-2   fra    2027-01-06 (3 days late)
      ams   bay-4  4000  sata       failed on 2027-01-04  PO-1   ams    2027-01-05 (overdue)

      On order:
      ORDER  SITE   GB    INTERFACE  COUNT  MATCHED  ARRIVES
      PO-1   ams    4000  sata       2      1        2027-01-05 (overdue)
      PO-4   ams    4000  sata       1      1        2027-01-06
      PO-3   depot  4000  sata       1      1        2027-01-06
      PO-2   fra    4000  sata       1      1        2027-01-06

      To order: none

      Spares: 0 on hand, 0 reserved, 0 free

      """,
  }
}

test "a delivery that's listed twice gives no report" with scenarios {
  orders = orders_header + """
    PO-1,ams,4000,sata,2,2027-01-10
    PO-1,ams,4000,sata,2,2027-01-17
    PO-1,ams,4000,SATA,1,2027-01-10

    """
  run = run_with(
    [("spares.csv", spares_header), ("ams.csv", log_header), ("orders.csv", orders)],
    "--orders orders.csv spares.csv ams.csv",
  )
  expect run == CommandResult {
    exit_code: 1,
    stderr: "spare-pool: orders.csv:4: this delivery is already on line 2\n",
  }
}

test "only what the whole fleet lacks is bought, for the sites that are furthest below"
    with scenarios {
  spares = spares_header + """
    ams,A1,4000,sata
    ams,A2,4000,sata
    depot,D1,4000,sata
    depot,D2,800,nvme
    fra,F1,16000,sas

    """
  ams = log_header + """
    2027-01-05,bay-1,4000,sata,89,0,ok
    2027-01-06,bay-1,4000,sata,90,0,ok

    """
  minimums = minimum_header + """
    lon,4000,sata,3
    ams,4000,sata,2
    fra,4000,sata,1
    ams,800,NVMe,1
    fra,16000,sas,1

    """
  run = run_with(
    [("spares.csv", spares), ("ams.csv", ams), ("min.csv", minimums)],
    "--minimum min.csv spares.csv ams.csv",
  )
  expect run == CommandResult {
    stdout: """
      Reservations:
      SITE  DRIVE  GB    INTERFACE  STATUS                             SPARE  FROM
      ams   bay-1  4000  sata       predicted 10 days from 2027-01-06  A1     ams

      Shortfalls (uncovered drives): none

      Below minimum:
      SITE  GB    INTERFACE  MINIMUM  FREE  COMING
      ams   800   nvme       1        0     0
      ams   4000  sata       2        1     0
      fra   4000  sata       1        0     0
      lon   4000  sata       3        0     0

      To order:
      SITE  GB    INTERFACE  COUNT
      ams   4000  sata       1
      fra   4000  sata       1
      lon   4000  sata       2

      Spares: 5 on hand, 1 reserved, 4 free

      """,
  }
}

test "a minimum of 0 gives no report" with scenarios {
  minimums = minimum_header + """
    ams,4000,sata,10000
    fra,4000,sata,0

    """
  run = run_with(
    [("spares.csv", spares_header), ("ams.csv", log_header), ("min.csv", minimums)],
    "--minimum min.csv spares.csv ams.csv",
  )
  expect run
    == CommandResult { exit_code: 1, stderr: "spare-pool: min.csv:3: count: must be 1 to 10000\n" }
}

test "with no deliveries or minimums in their files, those sections say none" with scenarios {
  ams = log_header + "2027-01-06,bay-1,4000,sata,,,failed\n"
  run = run_with(
    [
      ("spares.csv", spares_header),
      ("ams.csv", ams),
      ("orders.csv", orders_header),
      ("min.csv", minimum_header),
    ],
    "--orders orders.csv --minimum min.csv spares.csv ams.csv",
  )
  expect run == CommandResult {
    stdout: """
      Reservations: none

      Shortfalls (uncovered drives):
      SITE  DRIVE  GB    INTERFACE  STATUS                ORDER  AT  ARRIVES
      ams   bay-1  4000  sata       failed on 2027-01-06  -      -   -

      On order: none

      Below minimum: none

      To order:
      SITE  GB    INTERFACE  COUNT
      ams   4000  sata       1

      Spares: 0 on hand, 0 reserved, 0 free

      """,
  }
}

test "an order covers the shortfalls and the minimums, and isn't asked for again" with scenarios {
  spares = spares_header + "ams,A1,4000,sata\n"
  ams = log_header + """
    2027-01-05,bay-1,4000,sata,,,failed
    2027-01-06,bay-2,4000,sata,,,failed

    """
  fra = log_header + """
    2027-01-05,bay-1,4000,sata,89,0,ok
    2027-01-05,bay-2,4000,sata,69,0,ok
    2027-01-06,bay-1,4000,sata,90,0,ok
    2027-01-06,bay-2,4000,sata,70,0,ok

    """
  orders = orders_header + "PO-1,fra,4000,sata,1,2027-01-09\n"
  minimums = minimum_header + """
    ams,4000,sata,1
    fra,4000,sata,2

    """
  with_files(
    [
      ("spares.csv", spares),
      ("ams.csv", ams),
      ("fra.csv", fra),
      ("orders.csv", orders),
      ("min.csv", minimums),
    ],
    () => {
      command = "--orders orders.csv --minimum min.csv spares.csv ams.csv fra.csv"
      expect run_command(command) == CommandResult {
        stdout: """
          Reservations:
          SITE  DRIVE  GB    INTERFACE  STATUS                SPARE  FROM
          ams   bay-1  4000  sata       failed on 2027-01-05  A1     ams

          Shortfalls (uncovered drives):
          SITE  DRIVE  GB    INTERFACE  STATUS                             ORDER  AT   ARRIVES
          ams   bay-2  4000  sata       failed on 2027-01-06               PO-1   fra  2027-01-09 (3 days late)
          fra   bay-1  4000  sata       predicted 10 days from 2027-01-06  -      -    -
          fra   bay-2  4000  sata       predicted 30 days from 2027-01-06  -      -    -

          On order:
          ORDER  SITE  GB    INTERFACE  COUNT  MATCHED  ARRIVES
          PO-1   fra   4000  sata       1      1        2027-01-09

          Below minimum:
          SITE  GB    INTERFACE  MINIMUM  FREE  COMING
          ams   4000  sata       1        0     0
          fra   4000  sata       2        0     0

          To order:
          SITE  GB    INTERFACE  COUNT
          ams   4000  sata       1
          fra   4000  sata       4

          Spares: 1 on hand, 1 reserved, 0 free

          """,
      }

      ordered = orders + "PO-2,ams,4000,sata,1,2027-01-07\nPO-2,fra,4000,sata,4,2027-01-20\n"
      write_file("orders.csv", ordered)
      expect run_command(command) == CommandResult {
        stdout: """
          Reservations:
          SITE  DRIVE  GB    INTERFACE  STATUS                SPARE  FROM
          ams   bay-1  4000  sata       failed on 2027-01-05  A1     ams

          Shortfalls (uncovered drives):
          SITE  DRIVE  GB    INTERFACE  STATUS                             ORDER  AT   ARRIVES
          ams   bay-2  4000  sata       failed on 2027-01-06               PO-2   ams  2027-01-07 (1 day late)
          fra   bay-1  4000  sata       predicted 10 days from 2027-01-06  PO-1   fra  2027-01-09
          fra   bay-2  4000  sata       predicted 30 days from 2027-01-06  PO-2   fra  2027-01-20

          On order:
          ORDER  SITE  GB    INTERFACE  COUNT  MATCHED  ARRIVES
          PO-2   ams   4000  sata       1      1        2027-01-07
          PO-1   fra   4000  sata       1      1        2027-01-09
          PO-2   fra   4000  sata       4      1        2027-01-20

          Below minimum:
          SITE  GB    INTERFACE  MINIMUM  FREE  COMING
          ams   4000  sata       1        0     0
          fra   4000  sata       2        0     3

          To order: none

          Spares: 1 on hand, 1 reserved, 0 free

          """,
      }
    },
  )
}

test "a row that's over a delivery's limit can be ordered in parts" with scenarios {
  with_files([], () => {
    write_file("spares.csv", spares_header)
    write_file("ams.csv", failure_log)
    write_file("min.csv", minimum_header + "ams,4000,sata,10000")
    command = "--minimum min.csv spares.csv ams.csv"
    expect rows_of(report_lines(command), "To order") == ["ams 4000 sata 10001"]
    parts = [delivery_to("ams", "new", 7, 10_000), delivery_to("ams", "new", 8, 1)]
    expect report_lines(command + write_orders(parts)).has("To order: none")
  })
}

fn number_in(cell: Str) -> Int { cell.to_int() else panic("the cell isn't a number") }

test "once what's to order is ordered, for any dates, there's nothing more to order" (
  stock: List<StockItem>,
  lines: List<Line>,
  purchases: List<Purchase>,
  wishes: List<Wish>,
) with scenarios {
  with_files([], () => {
    command = write_fleet(model.spares_of(stock), logs.Logs.new(lines))
      + write_minimums(model.minimums_of(wishes))
    var deliveries = model.deliveries_of(purchases)
    for row in rows_of(report_lines(command + write_orders(deliveries)), "To order") {
      [site, capacity, interface, count] = row.words().list() else panic("a row has four cells")
      kind = Kind { capacity_gb: number_in(capacity), interface }
      deliveries.push(
        delivery_to(site, "new", sim.one_of([-9000, 5, 14, 15, 900_000]), number_in(count), kind)
      )
    }

    expect report_lines(command + write_orders(deliveries)).has("To order: none")
  })
}

test "neither option changes a reservation, the shortfalls or the totals" (
  stock: List<StockItem>,
  lines: List<Line>,
  purchases: List<Purchase>,
  wishes: List<Wish>,
) with scenarios {
  with_files([], () => {
    fleet = write_fleet(model.spares_of(stock), logs.Logs.new(lines))
    orders = write_orders(model.deliveries_of(purchases))
    minimums = write_minimums(model.minimums_of(wishes))
    without = report_lines(fleet)
    short = rows_of(without, "Shortfalls")
    for options in [orders, minimums, orders + minimums] {
      report = report_lines(fleet + options)
      expect rows_of(report, "Reservations") == rows_of(without, "Reservations")
      expect report.last() == without.last()
      expect rows_of(report, "Shortfalls").size == short.size
      for at, row in rows_of(report, "Shortfalls") { expect row.starts_with(short[at]) }
    }
  })
}
