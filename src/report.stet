// The report: the reservations, the shortfalls, what's on order, what's low and what to order.
import time
import unicode
import ./drives { Delivery, Drive, Item, Minimums, Need, Spare }
import ./on_order { OnOrder, days_late, is_overdue }
import ./pool { Pool, goes_before }
import ./shelves { Shelf, take_stock, top_ups }

data Reservation { drive: Drive, spare: Spare }
data Order { item: Item, count: Int }

const drive_headings: List<Text> = ["SITE", "DRIVE", "GB", "INTERFACE", "STATUS"]
const item_headings: List<Text> = ["SITE", "GB", "INTERFACE"]

// A list that's none wasn't given, and gets no section or columns. `latest_date` is that of any log
// line.
pub fn text(
  pool: Pool,
  deliveries: List<Delivery>? = none,
  minimums: Minimums? = none,
  latest_date: time.Date? = none,
) -> Text {
  coming = forecast(pool, deliveries else [], latest_date)
  stock = take_stock(minimums else Map(), pool, coming)
  has_orders = deliveries is not none
  var sections: List<Text> = [
    reservations_section(pool),
    shortfalls_section(pool, coming, has_orders),
  ]
  if has_orders { sections.push(on_order_section(coming)) }
  if minimums is not none { sections.push(below_minimum_section(stock)) }
  sections.push(orders_section(orders(pool, coming, top_ups(stock))))
  totals =
    "Spares: {pool.spares.size} on hand, {pool.reserved.size} reserved, {pool.free.size} free"
  (sections + [totals]).join("\n") + "\n"
}

// Returns each drive that holds a spare, once, with that spare. The most urgent comes first.
fn reservations(pool: Pool) -> List<Reservation> {
  claim every drive: Drive {
    result.count(row => row.drive == drive) == Int(pool.reserved.has(drive))
  }

  claim every row in result { pool.spare_for(row.drive) == row.spare }

  by_urgency(pool, pool.reserved.keys()).map(drive => {
    Reservation { drive, spare: pool.spare_for(drive) else panic("the drive has a reservation") }
  })
}

// Returns each drive that needs a spare and has none, once. The most urgent comes first.
fn shortfalls(pool: Pool) -> List<Drive> {
  claim every drive: Drive {
    result.count_of(drive) == Int(pool.needs.has(drive) and not pool.reserved.has(drive))
  }

  by_urgency(pool, pool.needs.keys().filter(drive => not pool.reserved.has(drive)))
}

// Matches the shortfalls with what's on order, most urgent first.
fn forecast(pool: Pool, deliveries: List<Delivery>, latest_date: time.Date?) -> OnOrder {
  var coming = OnOrder.new(deliveries, latest_date)
  for drive in shortfalls(pool) { coming.match_drive(drive, pool.needs[drive]) }
  coming
}

// Returns each shortfall that has no match, once, in no particular order.
fn unmatched_shortfalls(pool: Pool, coming: OnOrder) -> List<Drive> {
  claim every drive: Drive {
    result.count_of(drive) == Int(
      pool.needs.has(drive) and not pool.reserved.has(drive) and not coming.matches.has(drive)
    )
  }

  pool.needs.keys().filter(drive => not pool.reserved.has(drive) and not coming.matches.has(drive))
}

// Returns how many spares of each kind to send to each site, in order of site and kind.
fn orders(pool: Pool, coming: OnOrder, for_shelves: Map<Item, Int>) -> List<Order> {
  proved require every _, count in for_shelves { count > 0 }
  spec unmatched = unmatched_shortfalls(pool, coming)

  // Each site and kind that's short has one order, with a spare for each unmatched shortfall and
  // any that its shelf needs.
  claim every item: Item {
    result.count(order => order.item == item)
      == Int(count_for(item, unmatched) > 0 or for_shelves.has(item))
  }

  claim every order in result {
    order.count == count_for(order.item, unmatched) + (for_shelves.get(order.item) else 0)
  }

  // In all, no more and no fewer spares are bought than the drives and the shelves need.
  claim result.sum(order => order.count) == unmatched.size + for_shelves.values().sum()

  var counts = count_by_item(unmatched_shortfalls(pool, coming))
  for item, count in for_shelves {
    invariant every other: Item {
      (counts.get(other) else 0)
        == count_for(other, unmatched)
          + if _rest.has(other) { 0 } else { for_shelves.get(other) else 0 }
    }

    invariant every _, total in counts { total > 0 }
    invariant counts.values().sum() + _rest.entry_list().sum(entry => entry.value)
      == unmatched.size + for_shelves.values().sum()

    counts.get_or_insert(item, 0) += count
  }

  counts.entry_list()
    .map(entry => Order { item: entry.key, count: entry.value })
    .sorted_by(order => order.item.sort_key())
}

spec fn count_for(item: Item, drives: [Drive]) -> Int {
  drives.count(drive => drive.site == item.site and drive.kind == item.kind)
}

fn count_by_item(drives: [Drive]) -> Map<Item, Int> {
  claim every item: Item { (result.get(item) else 0) == count_for(item, drives) }
  claim every _, count in result { count > 0 }
  claim result.values().sum() == drives.size

  var counts = Map<Item, Int>()
  for drive in drives {
    counts.increment(Item { site: drive.site, kind: drive.kind })
  }

  counts
}

fn reservations_section(pool: Pool) -> Text {
  rows = reservations(pool)
    .map(row => drive_cells(row.drive, pool.needs[row.drive]) + [row.spare.serial, row.spare.site])
  section("Reservations", drive_headings + ["SPARE", "FROM"], rows)
}

fn shortfalls_section(pool: Pool, coming: OnOrder, shows_matches: Bool) -> Text {
  rows = shortfalls(pool).map(drive => {
    need = pool.needs[drive]
    drive_cells(drive, need) + if shows_matches { match_cells(coming, drive, need) } else { [] }
  })

  headings = drive_headings + if shows_matches { ["ORDER", "AT", "ARRIVES"] } else { [] }
  section("Shortfalls (uncovered drives)", headings, rows)
}

fn on_order_section(coming: OnOrder) -> Text {
  var listed =
    List.filled_by(coming.deliveries.size, at => (coming.deliveries[at], coming.matched[at]))
  listed.sort_by(
    ((d, _)) => (d.arrives, d.site[..], d.order[..], d.kind.capacity_gb, d.kind.interface[..])
  )
  rows = listed.map(((delivery, matched)) => delivery_cells(delivery, matched, coming.latest_date))
  section("On order", ["ORDER", "SITE", "GB", "INTERFACE", "COUNT", "MATCHED", "ARRIVES"], rows)
}

fn below_minimum_section(stock: [Shelf]) -> Text {
  rows = stock
    .filter(shelf => shelf.free < shelf.minimum)
    .map(shelf => item_cells(shelf.item) + ["{shelf.minimum}", "{shelf.free}", "{shelf.coming}"])
  section("Below minimum", item_headings + ["MINIMUM", "FREE", "COMING"], rows)
}

fn orders_section(to_order: [Order]) -> Text {
  rows = to_order.map(order => item_cells(order.item) + ["{order.count}"])
  section("To order", item_headings + ["COUNT"], rows)
}

fn by_urgency(pool: Pool, take listed: List<Drive>) -> List<Drive> {
  listed.sort_with((a, b) => goes_before(a, pool.needs[a], b, pool.needs[b]))
  listed
}

fn drive_cells(drive: Drive, need: Need) -> List<Text> {
  status = match need {
    :failed(on) => "failed on {on}"
    :predicted(on, horizon) => "predicted {horizon.with_noun("day", "days")} from {on}"
  }

  [drive.site, drive.name, "{drive.kind.capacity_gb}", drive.kind.interface, status]
}

fn match_cells(coming: OnOrder, drive: Drive, need: Need) -> List<Text> {
  delivery = coming.delivery_for(drive) else return ["-", "-", "-"]
  [delivery.order, delivery.site, arrival(delivery, coming.latest_date, days_late(delivery, need))]
}

fn delivery_cells(delivery: Delivery, matched: Int, latest_date: time.Date?) -> List<Text> {
  Delivery { order, site, kind, count, .. } = delivery
  [
    order,
    site,
    "{kind.capacity_gb}",
    kind.interface,
    "{count}",
    "{matched}",
    arrival(delivery, latest_date),
  ]
}

fn arrival(delivery: Delivery, latest_date: time.Date?, late_by: Int = 0) -> Text {
  remark = match late_by {
    _ if is_overdue(delivery, latest_date) => " (overdue)"
    1 => " (1 day late)"
    days if days > 1 => " ({days} days late)"
    else => ""
  }

  "{delivery.arrives}{remark}"
}

fn item_cells(item: Item) -> List<Text> {
  [item.site, "{item.kind.capacity_gb}", item.kind.interface]
}

fn section(title: Str, headings: List<Text>, rows: List<List<Text>>) -> Text {
  if rows.is_empty() { return "{title}: none\n" }
  "{title}:\n{unicode.format_table([headings] + rows, [])}"
}
