import ./drives { Event, Kind }
import ./samples { big_sata, day, delivery_to, drive_at, failed_on, sas, sata, spare_at }

fn item_at(site: Str, kind: Kind = sata) -> Item { Item { site, kind } }

test share_out {
  []                   => []
  [1, 1, 3]            => [1, 1, 3]
  [1, -1, 1, 3]        => [1, 0, 1, 2]
  [2, 2, 2, -2]        => [2, 1, 1, 0]
  [1, 5, -4]           => [0, 2, 0]
  [3, -3]              => [0, 0]
  [3, -9]              => [0, 0]
  [10_000, 10_000, -1] => [10_000, 9999, 0]
}

test "stock is what's free and what's coming unmatched, even where there's no minimum" {
  var pool =
    Pool.new([spare_at("ams", "A1", sas), spare_at("ams", "A2", sas), spare_at("depot", "D1", sas)])
  _ = pool.apply(Event { date: day(1), drive: drive_at("ams", "a", sas), need: failed_on(1) })
  var on_order =
    OnOrder.new([delivery_to("lon", "overdue", 1, 2), delivery_to("lon", "next", 9, 3)], day(5))
  on_order.match_drive(drive_at("ams", "b"), failed_on(1))
  minimums: Minimums = Map.of_pairs([(item_at("fra"), 7), (item_at("ams", sas), 2)])
  expect take_stock(minimums, pool, on_order) == [
    Shelf { item: item_at("ams", sas), minimum: 2, free: 1 },
    Shelf { item: item_at("depot", sas), free: 1 },
    Shelf { item: item_at("fra"), minimum: 7 },
    Shelf { item: item_at("lon"), coming: 4 },
  ]
}

test "spares elsewhere count against a minimum, but only those of its kind" {
  expect top_ups([
    Shelf { item: item_at("ams"), minimum: 3, coming: 1 },
    Shelf { item: item_at("ams", big_sata), minimum: 1 },
    Shelf { item: item_at("depot"), free: 1 },
    Shelf { item: item_at("depot", big_sata), coming: 50 },
    Shelf { item: item_at("fra"), minimum: 2 },
  ]) == Map.of_pairs([(item_at("ams"), 2), (item_at("fra"), 1)])
}
