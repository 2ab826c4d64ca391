// The report: the reservations, the shortfalls, and what's lapsed, on order, low and to order.
import time
import unicode
import ./drives { Delivery, Drive, Item, Kind, Minimums, Need }
import ./lapse { Lapsed }
import ./on_order { OnOrder, days_late, drives_of, is_overdue, kind_is_settled, spares_in }
import ./pool { Pool }
import ./shelves { Shelf, free_of, minimum_of, take_stock, top_ups, total_of }

data Order { item: Item, count: Int }
data Plan { coming: OnOrder, stock: List<Shelf>, to_order: List<Order> }

const drive_headings: List<Text> = ["SITE", "DRIVE", "GB", "INTERFACE", "STATUS"]
const item_headings: List<Text> = ["SITE", "GB", "INTERFACE"]

// A list that's none wasn't given, and gets no section or columns. `latest_date` is that of any log
// line.
pub fn text(
  pool: Pool,
  lapsed: List<Lapsed>? = none,
  deliveries: List<Delivery>? = none,
  minimums: Minimums? = none,
  latest_date: time.Date? = none,
) -> Text {
  Plan { coming, stock, to_order } =
    plan(pool, deliveries else [], minimums else Map(), latest_date)
  has_orders = deliveries is not none
  var sections: List<Text> = [
    reservations_section(pool),
    shortfalls_section(pool, coming, has_orders),
  ]
  if lapsed is some(rows) { sections.push(lapsed_section(rows)) }
  if has_orders { sections.push(on_order_section(coming)) }
  if minimums is not none { sections.push(below_minimum_section(stock)) }
  sections.push(orders_section(to_order))
  totals =
    "Spares: {pool.spares.size} on hand, {pool.reserved.size} reserved, {pool.free.size} free"
  (sections + [totals]).join("\n") + "\n"
}

// Works out what's coming for the shortfalls, what's in stock, and so what's still to order.
fn plan(
  pool: Pool,
  deliveries: List<Delivery>,
  minimums: Minimums,
  latest_date: time.Date?,
) -> Plan {
  spec short = pool.needs.keys().filter(drive => not pool.reserved.has(drive))

  // Of each kind, what's on order goes to the shortfalls first and then to the minimums, and just
  // what they still lack is bought.
  claim every kind: Kind {
    surplus = spares_in(kind, deliveries) - drives_of(kind, short)
    ordered(kind, result.to_order)
      == max(-surplus, 0)
        + max(minimum_of(kind, minimums) - free_of(kind, pool) - max(surplus, 0), 0)
  }

  claim every order in result.to_order { ordered(order.item.kind, result.to_order) > 0 }

  coming = forecast(pool, deliveries, latest_date)
  stock = take_stock(minimums, pool, coming)
  spec unmatched = unmatched_shortfalls(pool, coming)
  prove every drive: Drive {
    unmatched.count_of(drive) + Int(coming.matches.has(drive)) == short.count_of(drive)
  }

  prove every kind: Kind { coming.settles(kind, short, unmatched) } by {
    kind_is_settled(coming, kind, short, unmatched)
  }

  to_order = orders(pool, coming, top_ups(stock))
  prove every order in to_order { order.count > 0 }
  Plan { coming, stock, to_order }
}

spec fn ordered(kind: Kind, to_order: [Order]) -> Int {
  to_order.sum(order => if order.item.kind == kind { order.count } else { 0 })
}

// The rule as purchasing sees it: once what's to order is on order, for any sites and dates,
// nothing more is.
pub proof fn nothing_is_ordered_twice(
  pool: Pool,
  earlier: List<Delivery>,
  all: List<Delivery>,
  minimums: Minimums,
  latest_date: time.Date?,
) {
  claim if plan(pool, earlier, minimums, latest_date) returns first
      and plan(pool, all, minimums, latest_date) returns second {
    if every kind: Kind {
      spares_in(kind, all) == spares_in(kind, earlier) + ordered(kind, first.to_order)
    } {
      second.to_order.is_empty()
    }
  }
}

// Matches the shortfalls with what's on order, most urgent first.
fn forecast(pool: Pool, deliveries: List<Delivery>, latest_date: time.Date?) -> OnOrder {
  claim is_permutation(result.deliveries, deliveries)

  // Only a shortfall is matched, and none goes without while a spare of its kind is unmatched.
  claim every drive, _ in result.matches { pool.needs.has(drive) and not pool.reserved.has(drive) }
  claim every drive, _ in pool.needs {
    pool.reserved.has(drive) or result.matches.has(drive) or result.is_used_up(drive.kind)
  }

  var coming = OnOrder.new(deliveries, latest_date)
  short = pool.shortfalls()
  for at, drive in short {
    invariant is_permutation(coming.deliveries, deliveries)
    invariant every other, _ in coming.matches { short.has(other) }
    invariant every other in short[..at] {
      coming.matches.has(other) or coming.is_used_up(other.kind)
    }

    coming.match_drive(drive, pool.needs[drive])
  }

  coming
}

// Returns each shortfall that has no match, once, in no particular order.
fn unmatched_shortfalls(pool: Pool, coming: OnOrder) -> List<Drive> {
  claim every drive: Drive {
    result.count_of(drive) == Int(
      pool.needs.has(drive) and not pool.reserved.has(drive) and not coming.matches.has(drive)
    )
  }

  pool.needs.keys().filter(drive => not pool.reserved.has(drive) and not coming.matches.has(drive))
}

// Returns how many spares of each kind to send to each site, in order of site and kind.
fn orders(pool: Pool, coming: OnOrder, for_shelves: Map<Item, Int>) -> List<Order> {
  proved require every _, count in for_shelves { count > 0 }
  spec unmatched = unmatched_shortfalls(pool, coming)

  // Each site and kind that's short has one order, with a spare for each unmatched shortfall and
  // any that its shelf needs.
  claim every item: Item {
    result.count(order => order.item == item)
      == Int(count_for(item, unmatched) > 0 or for_shelves.has(item))
  }

  claim every order in result {
    order.count == count_for(order.item, unmatched) + (for_shelves.get(order.item) else 0)
  }

  // In all, no more and no fewer spares are bought than the drives and the shelves need.
  claim result.sum(order => order.count) == unmatched.size + for_shelves.values().sum()
  claim every kind: Kind {
    ordered(kind, result) == drives_of(kind, unmatched) + total_of(kind, for_shelves)
  }

  var counts = count_by_item(unmatched_shortfalls(pool, coming))
  for item, count in for_shelves {
    invariant every other: Item {
      (counts.get(other) else 0)
        == count_for(other, unmatched)
          + if _rest.has(other) { 0 } else { for_shelves.get(other) else 0 }
    }

    invariant every _, total in counts { total > 0 }
    invariant every kind: Kind {
      total_of(kind, counts)
          + _rest.entry_list().sum(entry => if entry.key.kind == kind { entry.value } else { 0 })
        == drives_of(kind, unmatched) + total_of(kind, for_shelves)
    }

    invariant counts.values().sum() + _rest.entry_list().sum(entry => entry.value)
      == unmatched.size + for_shelves.values().sum()

    counts.get_or_insert(item, 0) += count
  }

  orders_for(counts)
}

fn orders_for(counts: Map<Item, Int>) -> List<Order> {
  claim every item: Item {
    result.count(order => order.item == item) == Int(counts.has(item))
  }

  claim every order in result { counts.get(order.item) == order.count }
  claim result.sum(order => order.count) == counts.values().sum()
  claim every kind: Kind { ordered(kind, result) == total_of(kind, counts) }

  counts.entry_list()
    .map(entry => Order { item: entry.key, count: entry.value })
    .sorted_by(order => order.item.sort_key())
}

spec fn count_for(item: Item, drives: [Drive]) -> Int {
  drives.count(drive => drive.site == item.site and drive.kind == item.kind)
}

fn count_by_item(drives: [Drive]) -> Map<Item, Int> {
  claim every item: Item { (result.get(item) else 0) == count_for(item, drives) }
  claim every _, count in result { count > 0 }
  claim result.values().sum() == drives.size
  claim every kind: Kind { total_of(kind, result) == drives_of(kind, drives) }

  var counts = Map<Item, Int>()
  for drive in drives {
    counts.increment(Item { site: drive.site, kind: drive.kind })
  }

  counts
}

fn reservations_section(pool: Pool) -> Text {
  rows = pool.reservations()
    .map(row => drive_cells(row.drive, pool.needs[row.drive]) + [row.spare.serial, row.spare.site])
  section("Reservations", drive_headings + ["SPARE", "FROM"], rows)
}

fn shortfalls_section(pool: Pool, coming: OnOrder, shows_matches: Bool) -> Text {
  rows = pool.shortfalls().map(drive => {
    need = pool.needs[drive]
    drive_cells(drive, need) + if shows_matches { match_cells(coming, drive, need) } else { [] }
  })

  headings = drive_headings + if shows_matches { ["ORDER", "AT", "ARRIVES"] } else { [] }
  section("Shortfalls (uncovered drives)", headings, rows)
}

fn lapsed_section(lapsed: [Lapsed]) -> Text {
  section("Lapsed", drive_headings, lapsed.map(row => drive_cells(row.drive, row.prediction)))
}

fn on_order_section(coming: OnOrder) -> Text {
  var listed =
    List.filled_by(coming.deliveries.size, at => (coming.deliveries[at], coming.matched[at]))
  listed.sort_by(
    ((d, _)) => (d.arrives, d.site[..], d.order[..], d.kind.capacity_gb, d.kind.interface[..])
  )
  rows = listed.map(((delivery, matched)) => delivery_cells(delivery, matched, coming.latest_date))
  section("On order", ["ORDER", "SITE", "GB", "INTERFACE", "COUNT", "MATCHED", "ARRIVES"], rows)
}

fn below_minimum_section(stock: [Shelf]) -> Text {
  rows = stock
    .filter(shelf => shelf.free < shelf.minimum)
    .map(shelf => item_cells(shelf.item) + ["{shelf.minimum}", "{shelf.free}", "{shelf.coming}"])
  section("Below minimum", item_headings + ["MINIMUM", "FREE", "COMING"], rows)
}

fn orders_section(to_order: [Order]) -> Text {
  rows = to_order.map(order => item_cells(order.item) + ["{order.count}"])
  section("To order", item_headings + ["COUNT"], rows)
}

fn drive_cells(drive: Drive, need: Need) -> List<Text> {
  status = match need {
    :failed(on) => "failed on {on}"
    :predicted(on, horizon) => "predicted {horizon.with_noun("day", "days")} from {on}"
  }

  [drive.site, drive.name, "{drive.kind.capacity_gb}", drive.kind.interface, status]
}

fn match_cells(coming: OnOrder, drive: Drive, need: Need) -> List<Text> {
  delivery = coming.delivery_for(drive) else return ["-", "-", "-"]
  [delivery.order, delivery.site, arrival(delivery, coming.latest_date, days_late(delivery, need))]
}

fn delivery_cells(delivery: Delivery, matched: Int, latest_date: time.Date?) -> List<Text> {
  Delivery { order, site, kind, count, .. } = delivery
  [
    order,
    site,
    "{kind.capacity_gb}",
    kind.interface,
    "{count}",
    "{matched}",
    arrival(delivery, latest_date),
  ]
}

fn arrival(delivery: Delivery, latest_date: time.Date?, late_by: Int = 0) -> Text {
  remark = match late_by {
    _ if is_overdue(delivery, latest_date) => " (overdue)"
    1 => " (1 day late)"
    days if days > 1 => " ({days} days late)"
    else => ""
  }

  "{delivery.arrives}{remark}"
}

fn item_cells(item: Item) -> List<Text> {
  [item.site, "{item.kind.capacity_gb}", item.kind.interface]
}

fn section(title: Str, headings: List<Text>, rows: List<List<Text>>) -> Text {
  if rows.is_empty() { return "{title}: none\n" }
  "{title}:\n{unicode.format_table([headings] + rows, [])}"
}
