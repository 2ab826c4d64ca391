// Lays out the report: the reservations, the shortfalls, and what's lapsed, on order, low and to
// order.
import time
import unicode
import ./drives { Delivery, Drive, Item, Minimums, Need }
import ./lapse { Lapsed }
import ./on_order { OnOrder, days_late, is_overdue }
import ./plan { Plan, ToOrder }
import ./pool { Pool }
import ./shelves { Shelf }

const drive_headings: List<Text> = ["SITE", "DRIVE", "GB", "INTERFACE", "STATUS"]
const item_headings: List<Text> = ["SITE", "GB", "INTERFACE"]

// A list that's none wasn't given, and gets no section or columns. `latest_date` is that of any log
// line.
pub fn text(
  pool: Pool,
  lapsed: List<Lapsed>?,
  deliveries: List<Delivery>?,
  minimums: Minimums?,
  latest_date: time.Date?,
) -> Text {
  Plan { on_order, stock, to_order } =
    Plan.new(pool, deliveries else [], minimums else Map(), latest_date)
  has_deliveries = deliveries is not none
  var sections: List<Text> = [
    reservations_section(pool),
    shortfalls_section(pool, on_order, has_deliveries),
  ]
  if lapsed is some(rows) { sections.push(lapsed_section(rows)) }
  if has_deliveries { sections.push(on_order_section(on_order)) }
  if minimums is not none { sections.push(below_minimum_section(stock)) }
  sections.push(to_order_section(to_order))
  totals =
    "Spares: {pool.spares.size} on hand, {pool.reserved.size} reserved, {pool.free.size} free"
  (sections + [totals]).join("\n") + "\n"
}

fn reservations_section(pool: Pool) -> Text {
  rows = pool.reservations()
    .map(row => drive_cells(row.drive, pool.needs[row.drive]) + [row.spare.serial, row.spare.site])
  section("Reservations", drive_headings + ["SPARE", "FROM"], rows)
}

fn shortfalls_section(pool: Pool, on_order: OnOrder, shows_matches: Bool) -> Text {
  rows = pool.shortfalls().map(drive => {
    need = pool.needs[drive]
    drive_cells(drive, need) + if shows_matches { match_cells(on_order, drive, need) } else { [] }
  })

  headings = drive_headings + if shows_matches { ["ORDER", "AT", "ARRIVES"] } else { [] }
  section("Shortfalls (uncovered drives)", headings, rows)
}

fn lapsed_section(lapsed: [Lapsed]) -> Text {
  section("Lapsed", drive_headings, lapsed.map(row => drive_cells(row.drive, row.prediction)))
}

fn on_order_section(on_order: OnOrder) -> Text {
  var listed =
    List.filled_by(on_order.deliveries.size, at => (on_order.deliveries[at], on_order.matched[at]))
  listed.sort_by(
    ((d, _)) => (d.arrives, d.site[..], d.order[..], d.kind.capacity_gb, d.kind.interface[..])
  )
  rows =
    listed.map(((delivery, matched)) => delivery_cells(delivery, matched, on_order.latest_date))
  section("On order", ["ORDER", "SITE", "GB", "INTERFACE", "COUNT", "MATCHED", "ARRIVES"], rows)
}

fn below_minimum_section(stock: [Shelf]) -> Text {
  rows = stock
    .filter(shelf => shelf.free < shelf.minimum)
    .map(shelf => item_cells(shelf.item) + ["{shelf.minimum}", "{shelf.free}", "{shelf.coming}"])
  section("Below minimum", item_headings + ["MINIMUM", "FREE", "COMING"], rows)
}

fn to_order_section(to_order: [ToOrder]) -> Text {
  rows = to_order.map(row => item_cells(row.item) + ["{row.count}"])
  section("To order", item_headings + ["COUNT"], rows)
}

fn drive_cells(drive: Drive, need: Need) -> List<Text> {
  status = match need {
    :failed(on) => "failed on {on}"
    :predicted(on, horizon) => "predicted {horizon.with_noun("day", "days")} from {on}"
  }

  [drive.site, drive.name, "{drive.kind.capacity_gb}", drive.kind.interface, status]
}

fn match_cells(on_order: OnOrder, drive: Drive, need: Need) -> List<Text> {
  delivery = on_order.delivery_for(drive) else return ["-", "-", "-"]
  [
    delivery.order,
    delivery.site,
    arrival(delivery, on_order.latest_date, days_late(delivery, need)),
  ]
}

fn delivery_cells(delivery: Delivery, matched: Int, latest_date: time.Date?) -> List<Text> {
  Delivery { order, site, kind, count, .. } = delivery
  [
    order,
    site,
    "{kind.capacity_gb}",
    kind.interface,
    "{count}",
    "{matched}",
    arrival(delivery, latest_date),
  ]
}

fn arrival(delivery: Delivery, latest_date: time.Date?, late_by: Int = 0) -> Text {
  remark = match late_by {
    _ if is_overdue(delivery, latest_date) => " (overdue)"
    1 => " (1 day late)"
    days if days > 1 => " ({days} days late)"
    else => ""
  }

  "{delivery.arrives}{remark}"
}

fn item_cells(item: Item) -> List<Text> {
  [item.site, "{item.kind.capacity_gb}", item.kind.interface]
}

fn section(title: Str, headings: List<Text>, rows: List<List<Text>>) -> Text {
  if rows.is_empty() { return "{title}: none\n" }
  "{title}:\n{unicode.format_table([headings] + rows, [])}"
}
