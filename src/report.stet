// The report: the reservations, the shortfalls and what to order.
import unicode
import ./drives { Drive, Kind, Need, Spare }
import ./pool { Pool, goes_before }

data Reservation { drive: Drive, spare: Spare }
data Item { site: Text, kind: Kind }  // What an order is for.
data Order { item: Item, count: Int }

const drive_headings: List<Text> = ["SITE", "DRIVE", "GB", "INTERFACE", "STATUS"]

pub fn text(pool: Pool) -> Text {
  totals =
    "Spares: {pool.spares.size} on hand, {pool.reserved.size} reserved, {pool.free.size} free"
  [reservations_section(pool), shortfalls_section(pool), orders_section(pool), totals].join("\n")
    + "\n"
}

// Returns each drive that holds a spare, once, with that spare. The most urgent comes first.
fn reservations(pool: Pool) -> List<Reservation> {
  claim every drive: Drive {
    result.count(row => row.drive == drive) == Int(pool.reserved.has(drive))
  }

  claim every row in result { pool.spare_for(row.drive) == row.spare }

  by_urgency(pool, pool.reserved.keys()).map(drive => {
    Reservation { drive, spare: pool.spare_for(drive) else panic("the drive has a reservation") }
  })
}

// Returns each drive that needs a spare and has none, once. The most urgent comes first.
fn shortfalls(pool: Pool) -> List<Drive> {
  claim every drive: Drive {
    result.count_of(drive) == Int(pool.needs.has(drive) and not pool.reserved.has(drive))
  }

  by_urgency(pool, pool.needs.keys().filter(drive => not pool.reserved.has(drive)))
}

// Returns how many spares of each kind to send to each site, in order of site and kind.
fn orders(pool: Pool) -> List<Order> {
  // Each site and kind that's short has one order, which is for a spare for each shortfall.
  claim every item: Item {
    result.count(order => order.item == item) == Int(count_for(item, shortfalls(pool)) > 0)
  }

  claim every order in result { order.count == count_for(order.item, shortfalls(pool)) }

  // In all, no more and no fewer spares are bought than there are drives without one.
  claim result.sum(order => order.count) == shortfalls(pool).size

  counts = count_by_item(shortfalls(pool))
  counts.entry_list()
    .map(entry => Order { item: entry.key, count: entry.value })
    .sorted_by(
      order => (order.item.site[..], order.item.kind.capacity_gb, order.item.kind.interface[..])
    )
}

spec fn count_for(item: Item, drives: [Drive]) -> Int {
  drives.count(drive => drive.site == item.site and drive.kind == item.kind)
}

fn count_by_item(drives: [Drive]) -> Map<Item, Int> {
  claim every item: Item { (result.get(item) else 0) == count_for(item, drives) }
  claim every _, count in result { count > 0 }
  claim result.values().sum() == drives.size

  var counts = Map<Item, Int>()
  for drive in drives {
    counts.increment(Item { site: drive.site, kind: drive.kind })
  }

  counts
}

fn reservations_section(pool: Pool) -> Text {
  rows = reservations(pool)
    .map(row => drive_cells(row.drive, pool.needs[row.drive]) + [row.spare.serial, row.spare.site])
  section("Reservations", drive_headings + ["SPARE", "FROM"], rows)
}

fn shortfalls_section(pool: Pool) -> Text {
  rows = shortfalls(pool).map(drive => drive_cells(drive, pool.needs[drive]))
  section("Shortfalls (uncovered drives)", drive_headings, rows)
}

fn orders_section(pool: Pool) -> Text {
  section("To order", ["SITE", "GB", "INTERFACE", "COUNT"], orders(pool).map(order_cells))
}

fn by_urgency(pool: Pool, take listed: List<Drive>) -> List<Drive> {
  listed.sort_with((a, b) => goes_before(a, pool.needs[a], b, pool.needs[b]))
  listed
}

fn drive_cells(drive: Drive, need: Need) -> List<Text> {
  status = match need {
    :failed(on) => "failed on {on}"
    :predicted(on, horizon) => "predicted {horizon.with_noun("day", "days")} from {on}"
  }

  [drive.site, drive.name, "{drive.kind.capacity_gb}", drive.kind.interface, status]
}

fn order_cells(order: Order) -> List<Text> {
  Item { site, kind } = order.item
  [site, "{kind.capacity_gb}", kind.interface, "{order.count}"]
}

fn section(title: Str, headings: List<Text>, rows: List<List<Text>>) -> Text {
  if rows.is_empty() { return "{title}: none\n" }
  "{title}:\n{unicode.format_table([headings] + rows, [])}"
}
