// The report: the reservations, the shortfalls and what to order.
import unicode
import ./drives { Drive, Kind, Need }
import ./pool { Pool, goes_before }

data Order { site: Text, kind: Kind }

const drive_headings: List<Text> = ["SITE", "DRIVE", "GB", "INTERFACE", "STATUS"]

pub fn text(pool: Pool) -> Text {
  uncovered = shortfalls(pool)
  totals =
    "Spares: {pool.spares.size} on hand, {pool.reserved.size} reserved, {pool.free.size} free"
  [
    reservations_section(pool),
    shortfalls_section(pool, uncovered),
    orders_section(uncovered),
    totals,
  ].join("\n") + "\n"
}

// Returns the drives that need a spare and have none.
fn shortfalls(pool: Pool) -> List<Drive> {
  claim every drive: Drive {
    result.has(drive) == (pool.needs.has(drive) and not pool.reserved.has(drive))
  }

  pool.needs.keys().filter(drive => not pool.reserved.has(drive))
}

// Returns how many spares of each kind to send to each site, which is one for each shortfall.
fn orders(uncovered: [Drive]) -> Map<Order, Int> {
  claim every order: Order {
    (result.get(order) else 0)
      == uncovered.count(drive => drive.site == order.site and drive.kind == order.kind)
  }

  var counts = Map<Order, Int>()
  for drive in uncovered {
    counts.increment(Order { site: drive.site, kind: drive.kind })
  }

  counts
}

fn reservations_section(pool: Pool) -> Text {
  rows = by_urgency(pool, pool.reserved.keys()).map(drive => {
    spare = pool.spare_for(drive) else panic("the drive has a reservation")
    drive_cells(drive, pool.needs[drive]) + [spare.serial, spare.site]
  })

  section("Reservations", drive_headings + ["SPARE", "FROM"], rows)
}

fn shortfalls_section(pool: Pool, uncovered: [Drive]) -> Text {
  rows = by_urgency(pool, uncovered).map(drive => drive_cells(drive, pool.needs[drive]))
  section("Shortfalls (uncovered drives)", drive_headings, rows)
}

fn orders_section(uncovered: [Drive]) -> Text {
  counts = orders(uncovered)
  rows = counts.keys()
    .sorted_by(order => (order.site[..], order.kind.capacity_gb, order.kind.interface[..]))
    .map(order => order_cells(order, counts[order]))
  section("To order", ["SITE", "GB", "INTERFACE", "COUNT"], rows)
}

fn by_urgency(pool: Pool, take listed: List<Drive>) -> List<Drive> {
  listed.sort_with((a, b) => goes_before(a, pool.needs[a], b, pool.needs[b]))
  listed
}

fn drive_cells(drive: Drive, need: Need) -> List<Text> {
  status = match need {
    :failed(on) => "failed on {on}"
    :predicted(on, horizon) => "predicted {horizon.with_noun("day", "days")} from {on}"
  }

  [drive.site, drive.name, "{drive.kind.capacity_gb}", drive.kind.interface, status]
}

fn order_cells(order: Order, count: Int) -> List<Text> {
  [order.site, "{order.kind.capacity_gb}", order.kind.interface, "{count}"]
}

fn section(title: Str, headings: List<Text>, rows: List<List<Text>>) -> Text {
  if rows.is_empty() { return "{title}: none\n" }
  "{title}:\n{unicode.format_table([headings] + rows, [])}"
}
