import ./samples { big_sata, day, delivery_to, drive_at, due_in, failed_on, sas }

// Returns the orders that go to one drive after another, until none is left. The drives are all at
// fra, with the same need.
fn orders_in_turn(deliveries: List<Delivery>, need: Need, latest_day: Int?) -> Text {
  var on_order = OnOrder.new(deliveries, latest_day.map(day)), orders = List<Text>()
  loop {
    drive = drive_at("fra", "bay-{orders.size}")
    on_order.match_drive(drive, need)
    orders.push(on_order.delivery_for(drive)?.order else return orders.join(" "))
  }
}

test "a drive takes its own site's in time, then any that isn't overdue, and then an overdue one" {
  deliveries = [
    delivery_to("fra", "own-overdue", 4),
    delivery_to("ams", "longest-overdue", 2),
    delivery_to("fra", "own-late", 11),
    delivery_to("ams", "today", 5),
    delivery_to("lon", "later", 12),
    delivery_to("fra", "own-on-the-day", 10),
    delivery_to("fra", "own-early", 7),
  ]
  expect orders_in_turn(deliveries, due_in(5, on: 5), 5)
    == "own-early own-on-the-day today own-late later longest-overdue own-overdue"
}

test "on one date, a drive's own site comes first, and then the first by site and order" {
  on = each(4, 6)  // These are overdue and late.
  deliveries = [
    delivery_to("lon", "a", on),
    delivery_to("ams", "c", on),
    delivery_to("fra", "e", on),
    delivery_to("ams", "b", on),
    delivery_to("fra", "d", on),
  ]
  expect orders_in_turn(deliveries, failed_on(5), 5) == "d e b c a"
}

test "a delivery goes to as many drives as its count, and only to its own kind" {
  deliveries = [
    delivery_to("fra", "sas", 2, kind: sas),
    delivery_to("fra", "big", 2, kind: big_sata),
    delivery_to("ams", "three", 3, 3),
  ]
  expect orders_in_turn(deliveries, failed_on(1), 1) == "three three three"
  expect orders_in_turn([], failed_on(1), 1) == ""
}

test "nothing is overdue without a log line" {
  expect not is_overdue(delivery_to("ams", "a", -1000), none)
}
