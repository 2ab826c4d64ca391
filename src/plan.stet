// Works out what to buy: what the shortfalls and the minimums lack, after what's on order.
import time
import ./drives { Delivery, Drive, Item, Kind, Minimums }
import ./on_order { OnOrder, drives_of, kind_is_settled, spares_in }
import ./pool { Pool }
import ./shelves { Shelf, free_of, minimum_of, take_stock, top_ups, total_of }

// A row of "To order": how many spares of a kind to buy for a site.
pub data ToOrder { item: Item, count: Int }

pub data Plan { on_order: OnOrder, stock: List<Shelf>, to_order: List<ToOrder> }

// Works out what's on order for the shortfalls, what's in stock, and so what's still to order.
pub fn Plan.new(
  pool: Pool,
  deliveries: List<Delivery>,
  minimums: Minimums,
  latest_date: time.Date?,
) -> Plan {
  spec short = pool.needs.keys().filter(drive => not pool.reserved.has(drive))

  // Of each kind, what's on order goes to the shortfalls first and then to the minimums, and just
  // what they still lack is bought.
  claim every kind: Kind {
    surplus = spares_in(kind, deliveries) - drives_of(kind, short)
    to_order_of(kind, result.to_order)
      == max(-surplus, 0)
        + max(minimum_of(kind, minimums) - free_of(kind, pool) - max(surplus, 0), 0)
  }

  claim every row in result.to_order { to_order_of(row.item.kind, result.to_order) > 0 }

  on_order = forecast(pool, deliveries, latest_date)
  stock = take_stock(minimums, pool, on_order)
  spec unmatched = unmatched_shortfalls(pool, on_order)
  prove every drive: Drive {
    unmatched.count_of(drive) + Int(on_order.matches.has(drive)) == short.count_of(drive)
  }

  prove every kind: Kind { on_order.settles(kind, short, unmatched) } by {
    kind_is_settled(on_order, kind, short, unmatched)
  }

  to_order = what_to_order(pool, on_order, top_ups(stock))
  prove every row in to_order { row.count > 0 }
  Plan { on_order, stock, to_order }
}

spec fn to_order_of(kind: Kind, rows: [ToOrder]) -> Int {
  rows.sum(row => if row.item.kind == kind { row.count } else { 0 })
}

// The rule as purchasing sees it: once what's to order is on order, for any sites and dates,
// nothing more is.
pub proof fn nothing_is_ordered_twice(
  pool: Pool,
  earlier: List<Delivery>,
  all: List<Delivery>,
  minimums: Minimums,
  latest_date: time.Date?,
) {
  claim if Plan.new(pool, earlier, minimums, latest_date) returns first
      and Plan.new(pool, all, minimums, latest_date) returns second {
    if every kind: Kind {
      spares_in(kind, all) == spares_in(kind, earlier) + to_order_of(kind, first.to_order)
    } {
      second.to_order.is_empty()
    }
  }
}

// Matches the shortfalls with what's on order, most urgent first.
fn forecast(pool: Pool, deliveries: List<Delivery>, latest_date: time.Date?) -> OnOrder {
  claim is_permutation(result.deliveries, deliveries)

  // Only a shortfall is matched, and none goes without while a spare of its kind is unmatched.
  claim every drive, _ in result.matches { pool.needs.has(drive) and not pool.reserved.has(drive) }
  claim every drive, _ in pool.needs {
    pool.reserved.has(drive) or result.matches.has(drive) or result.is_used_up(drive.kind)
  }

  var on_order = OnOrder.new(deliveries, latest_date)
  short = pool.shortfalls()
  for at, drive in short {
    invariant is_permutation(on_order.deliveries, deliveries)
    invariant every other, _ in on_order.matches { short.has(other) }
    invariant every other in short[..at] {
      on_order.matches.has(other) or on_order.is_used_up(other.kind)
    }

    on_order.match_drive(drive, pool.needs[drive])
  }

  on_order
}

// Returns each shortfall that has no match, once, in no particular order.
fn unmatched_shortfalls(pool: Pool, on_order: OnOrder) -> List<Drive> {
  claim every drive: Drive {
    result.count_of(drive) == Int(
      pool.needs.has(drive) and not pool.reserved.has(drive) and not on_order.matches.has(drive)
    )
  }

  pool.needs.keys()
    .filter(drive => not pool.reserved.has(drive) and not on_order.matches.has(drive))
}

// Returns how many spares of each kind to send to each site, in order of site and kind.
fn what_to_order(pool: Pool, on_order: OnOrder, for_shelves: Map<Item, Int>) -> List<ToOrder> {
  proved require every _, count in for_shelves { count > 0 }
  spec unmatched = unmatched_shortfalls(pool, on_order)

  // Each site and kind that's short has one row, with a spare for each unmatched shortfall and
  // any that its shelf needs.
  claim every item: Item {
    result.count(row => row.item == item)
      == Int(count_for(item, unmatched) > 0 or for_shelves.has(item))
  }

  claim every row in result {
    row.count == count_for(row.item, unmatched) + (for_shelves.get(row.item) else 0)
  }

  // Of each kind, no more and no fewer spares are bought than the drives and the shelves need.
  claim every kind: Kind {
    to_order_of(kind, result) == drives_of(kind, unmatched) + total_of(kind, for_shelves)
  }

  var counts = count_by_item(unmatched_shortfalls(pool, on_order))
  for item, count in for_shelves {
    invariant every other: Item {
      (counts.get(other) else 0)
        == count_for(other, unmatched)
          + if _rest.has(other) { 0 } else { for_shelves.get(other) else 0 }
    }

    invariant every _, total in counts { total > 0 }
    invariant every kind: Kind {
      total_of(kind, counts)
          + _rest.entry_list().sum(entry => if entry.key.kind == kind { entry.value } else { 0 })
        == drives_of(kind, unmatched) + total_of(kind, for_shelves)
    }

    counts.get_or_insert(item, 0) += count
  }

  sorted_rows(counts)
}

fn sorted_rows(counts: Map<Item, Int>) -> List<ToOrder> {
  claim every item: Item {
    result.count(row => row.item == item) == Int(counts.has(item))
  }

  claim every row in result { counts.get(row.item) == row.count }
  claim every kind: Kind { to_order_of(kind, result) == total_of(kind, counts) }

  counts.entry_list()
    .map(entry => ToOrder { item: entry.key, count: entry.value })
    .sorted_by(row => row.item.sort_key())
}

spec fn count_for(item: Item, drives: [Drive]) -> Int {
  drives.count(drive => drive.site == item.site and drive.kind == item.kind)
}

fn count_by_item(drives: [Drive]) -> Map<Item, Int> {
  claim every item: Item { (result.get(item) else 0) == count_for(item, drives) }
  claim every _, count in result { count > 0 }
  claim every kind: Kind { total_of(kind, result) == drives_of(kind, drives) }

  var counts = Map<Item, Int>()
  for drive in drives {
    counts.increment(Item { site: drive.site, kind: drive.kind })
  }

  counts
}
