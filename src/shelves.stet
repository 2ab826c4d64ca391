// Each site's stock, and what to buy to keep it at its minimum.
import ./drives { Item, Kind, Minimums }
import ./on_order { OnOrder, spares_left }
import ./pool { Pool }

// A site's stock of a kind. `coming` counts its unmatched spares on order.
pub data Shelf { item: Item, minimum: Int = 0, free: Int = 0, coming: Int = 0 }

// Returns how far the stock is below the minimum, which is negative if there's some to spare.
fn Shelf.gap(self) -> Int { @minimum - @free - @coming }

pub spec fn gap_in(kind: Kind, shelves: [Shelf]) -> Int {
  shelves.sum(shelf => if shelf.item.kind == kind {
    shelf.minimum - shelf.free - shelf.coming
  } else {
    0
  })
}

pub spec fn total_of(kind: Kind, counts: Map<Item, Int>) -> Int {
  counts.entry_list().sum(entry => if entry.key.kind == kind { entry.value } else { 0 })
}

pub spec fn minimum_of(kind: Kind, minimums: Minimums) -> Int {
  minimums.entry_list().sum(entry => if entry.key.kind == kind { entry.value } else { 0 })
}

pub spec fn free_of(kind: Kind, pool: Pool) -> Int {
  pool.free.keys().count(at => pool.spares.get(at)?.kind == kind)
}

// Returns a shelf for each site and kind that has a minimum, a free spare or a delivery, in order.
pub fn take_stock(minimums: Minimums, pool: Pool, on_order: OnOrder) -> List<Shelf> {
  claim result.all_distinct(shelf => shelf.item)
  claim every kind: Kind {
    gap_in(kind, result)
      == minimum_of(kind, minimums)
        - free_of(kind, pool)
        - spares_left(kind, on_order.deliveries, on_order.matched)
  }

  var shelves = Map<Item, Shelf>()
  for item, minimum in minimums {
    invariant every other, _ in shelves { not _rest.has(other) }
    invariant every key, shelf in shelves { shelf.item == key }
    invariant every kind: Kind {
      gap_in(kind, shelves.values())
          + _rest.entry_list().sum(entry => if entry.key.kind == kind { entry.value } else { 0 })
        == minimum_of(kind, minimums)
    }

    shelves[item] = Shelf { item, minimum }
  }

  free = pool.free.keys()
  for done, at in free {
    invariant every key, shelf in shelves { shelf.item == key }
    invariant every kind: Kind {
      gap_in(kind, shelves.values())
        == minimum_of(kind, minimums)
          - free[..done].count(index => pool.spares.get(index)?.kind == kind)
    }

    item = Item { site: pool.spares[at].site, kind: pool.spares[at].kind }
    shelves.get_or_insert(item, Shelf { item }).free += 1
  }

  for at, delivery in on_order.deliveries {
    invariant every key, shelf in shelves { shelf.item == key }
    invariant every kind: Kind {
      gap_in(kind, shelves.values())
        == minimum_of(kind, minimums)
          - free_of(kind, pool)
          - spares_left(kind, on_order.deliveries[..at], on_order.matched)
    }

    item = Item { site: delivery.site, kind: delivery.kind }
    shelves.get_or_insert(item, Shelf { item }).coming += on_order.unmatched(at)
  }

  shelves.values().sorted_by(shelf => shelf.item.sort_key())
}

// Returns how many spares to buy for each shelf that needs any. The earlier shelf wins a tie.
pub fn top_ups(shelves: [Shelf]) -> Map<Item, Int> {
  claim every _, count in result { count > 0 }
  claim every kind: Kind { total_of(kind, result) == max(gap_in(kind, shelves), 0) }

  var counts = Map<Item, Int>()
  by_kind = shelves.group_by(shelf => shelf.item.kind)
  for kind, of_kind in by_kind {
    invariant every other: Kind {
      total_of(other, counts)
        == if _rest.has(other) or not by_kind.has(other) {
          0
        } else {
          max(gap_in(other, shelves), 0)
        }
    }

    spec before = counts
    prove every shelf in of_kind { shelf.item.kind == kind }
    prove of_kind.sum(shelf => shelf.minimum - shelf.free - shelf.coming) == gap_in(kind, shelves)
    shares = share_out(of_kind.map(shelf => shelf.gap()))
    prove shares.sum() == max(gap_in(kind, shelves), 0)
    for at, count in shares {
      invariant every other: Kind {
        total_of(other, counts)
          == total_of(other, before) + if other == kind { shares[..at].sum() } else { 0 }
      }

      if count > 0 { counts.get_or_insert(of_kind[at].item, 0) += count }
    }
  }

  counts
}

// Returns each gap's share of the spares that are lacking in all. They go one at a time to the gap
// that's then widest, and to the first of equal ones.
fn share_out(gaps: [Int]) -> List<Int> {
  claim result.sum() == max(gaps.sum(), 0) and is_fair(result, gaps)

  var shares = List.filled(gaps.size, 0), lacking = max(gaps.sum(), 0), widest = gaps.max() else 0

  // Each round adds one to every gap that's now the widest, which is any that began at least as
  // wide.
  while lacking > 0 {
    invariant lacking >= 0
      and shares.sum() + lacking == max(gaps.sum(), 0)
      and is_fair(shares, gaps)
    invariant lacking == 0 or every at, gap in gaps { shares[at] == max(gap - widest, 0) }

    for at, gap in gaps {
      invariant lacking >= 0 and shares.sum() + lacking == gaps.sum() and is_fair(shares, gaps)
      invariant lacking == 0
        or every other, share in shares { share == max(gaps[other] - widest + Int(other < at), 0) }

      if lacking > 0 and gap >= widest {
        shares[at] += 1
        lacking -= 1
      }
    }

    widest -= 1
  }

  shares
}

// No share is more than its gap. When a gap got its last spare, no gap was wider, and no earlier
// one was as wide.
spec fn is_fair(shares: [Int], gaps: [Int]) -> Bool {
  shares.size == gaps.size and every at, share in shares {
    0 <= share <= max(gaps[at], 0) and every other, other_share in shares {
      share == 0 or gaps[other] - other_share <= gaps[at] - share + Int(other > at)
    }
  }
}
