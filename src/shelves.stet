// Each site's stock, and what to buy to keep it at its minimum.
import ./drives { Item, Minimums }
import ./on_order { OnOrder }
import ./pool { Pool }

// A site's stock of a kind. `coming` counts its unmatched spares on order.
pub data Shelf { item: Item, minimum: Int = 0, free: Int = 0, coming: Int = 0 }

// Returns how far the stock is below the minimum, which is negative if there's some to spare.
fn Shelf.gap(self) -> Int { @minimum - @free - @coming }

// Returns a shelf for each site and kind that has a minimum, a free spare or a delivery, in order.
pub fn take_stock(minimums: Minimums, pool: Pool, on_order: OnOrder) -> List<Shelf> {
  var shelves = Map<Item, Shelf>()
  for item, minimum in minimums { shelves[item] = Shelf { item, minimum } }
  for at in pool.free {
    item = Item { site: pool.spares[at].site, kind: pool.spares[at].kind }
    shelves.get_or_insert(item, Shelf { item }).free += 1
  }

  for at, delivery in on_order.deliveries {
    item = Item { site: delivery.site, kind: delivery.kind }
    shelves.get_or_insert(item, Shelf { item }).coming += on_order.unmatched(at)
  }

  shelves.values().sorted_by(shelf => shelf.item.sort_key())
}

// Returns how many spares to buy for each shelf that needs any. The earlier shelf wins a tie.
pub fn top_ups(shelves: [Shelf]) -> Map<Item, Int> {
  var counts = Map<Item, Int>()
  for _, of_kind in shelves.group_by(shelf => shelf.item.kind) {
    for at, count in share_out(of_kind.map(shelf => shelf.gap())) {
      if count > 0 { counts[of_kind[at].item] = count }
    }
  }

  counts
}

// Returns each gap's share of the spares that are lacking in all. They go one at a time to the gap
// that's then widest, and to the first of equal ones.
fn share_out(gaps: [Int]) -> List<Int> {
  var shares = List.filled(gaps.size, 0), lacking = gaps.sum(), widest = gaps.max() else 0

  // Each round adds one to every gap that's now the widest, which is any that began at least as
  // wide.
  while lacking > 0 {
    for at, gap in gaps {
      if lacking > 0 and gap >= widest {
        shares[at] += 1
        lacking -= 1
      }
    }

    widest -= 1
  }

  shares
}
