import ./samples { big_sata, day, delivery_to, drive_at, due_in, failed_on, pool_after }

fn text_without_options(pool: Pool) -> Text { text(pool, none, none, none, none) }

test "a report with nothing to do says so" {
  expect text_without_options(pool_after(["S1"], [])) == """
    Reservations: none

    Shortfalls (uncovered drives): none

    To order: none

    Spares: 1 on hand, 0 reserved, 1 free

    """
}

test "drives are listed most urgent first, and what's to order by site and kind" {
  spares = pool_after(
    ["S1", "S2"],
    [
      (drive_at("ams", "a"), due_in(1)),
      (drive_at("fra", "b"), due_in(60)),
      (drive_at("fra", "c"), due_in(30)),
      (drive_at("lon", "d"), failed_on(3)),
      (drive_at("ams", "e", big_sata), failed_on(4)),
    ],
  )
  expect text_without_options(spares) == """
    Reservations:
    SITE  DRIVE  GB    INTERFACE  STATUS                           SPARE  FROM
    lon   d      4000  sata       failed on 2027-01-03             S2     ams
    ams   a      4000  sata       predicted 1 day from 2027-01-01  S1     ams

    Shortfalls (uncovered drives):
    SITE  DRIVE  GB    INTERFACE  STATUS
    ams   e      8000  sata       failed on 2027-01-04
    fra   c      4000  sata       predicted 30 days from 2027-01-01
    fra   b      4000  sata       predicted 60 days from 2027-01-01

    To order:
    SITE  GB    INTERFACE  COUNT
    ams   8000  sata       1
    fra   4000  sata       2

    Spares: 2 on hand, 2 reserved, 0 free

    """
}

test "a name can't add a line to the report, or control the terminal" {
  spares = pool_after([], [(drive_at("ams", "a\nb\u{1b}[2J"), due_in(1))])
  expect text_without_options(spares).contains("a\u{fffd}b\u{fffd}[2J")
}

fn arrival_for(on: Int, need: Need) -> Text {
  delivery = delivery_to("ams", "PO-1", on)
  arrival(delivery, day(3), days_late(delivery, need))
}

test arrival_for {
  2, failed_on(1)    => "2027-01-02 (overdue)"
  2, due_in(9)       => "2027-01-02 (overdue)"
  3, failed_on(3)    => "2027-01-03"
  10, due_in(9)      => "2027-01-10"
  11, due_in(9)      => "2027-01-11 (1 day late)"
  12, due_in(9)      => "2027-01-12 (2 days late)"
  1097, failed_on(1) => "2030-01-01 (1096 days late)"
}
