import ./model { Bay, Few, Model, Site }
import ./samples { day, drive_at, due_in, failed_on, pool_after, spare_at }

test has_lapsed {
  due_in(5, on: 1), day(1), 1         => false
  due_in(5, on: 1), day(8), 7         => false
  due_in(5, on: 1), day(9), 7         => true
  due_in(1, on: -1), day(1), 1        => true
  due_in(90, on: 1), day(366), 365    => false
  due_in(90, on: 1), day(367), 365    => true
  due_in(5, on: 1), day(900_000), 365 => true
  due_in(0, on: 1), day(900_000), 1   => false
  failed_on(1), day(900_000), 1       => false
}

test "a prediction is judged by its own site's latest date" {
  (silent, late) = (drive_at("ams", "a"), drive_at("fra", "a"))
  var pool = pool_after(["S1", "S2"], [(silent, due_in(5)), (late, due_in(5))])
  expect withdraw_lapsed(edit pool, Map.of_pairs([("ams", day(30)), ("fra", day(2))]), 7)
    == [Lapsed { drive: silent, prediction: due_in(5) }]
  expect pool.needs.keys() == [late] and pool.spare_for(late)?.serial == "S2"
  expect pool.free.size == 1
}

test "a released spare can pass through a lapsed drive whose turn is still to come" {
  (a, b, c) = (drive_at("ams", "a"), drive_at("ams", "b"), drive_at("ams", "c"))
  (sooner, later) = (drive_at("ams", "sooner"), drive_at("ams", "later"))
  var pool = pool_after(
    ["S1", "S2"],
    [
      (a, due_in(5)),
      (b, due_in(5)),
      (c, due_in(5)),
      (sooner, due_in(1, on: 30)),
      (later, due_in(2, on: 30)),
    ],
  )

  // a's spare goes to c, so b's is the first to reach a live drive.
  lapsed = withdraw_lapsed(edit pool, Map.of_pairs([("ams", day(30))]), 7)
  expect lapsed.map(row => row.drive) == [a, b, c]
  expect pool.spare_for(sooner)?.serial == "S2" and pool.spare_for(later)?.serial == "S1"
}

// Every bay of every site has a prediction, for one kind of drive, so that many wait for each
// spare.
data Outlook { on: Few, horizon: Few }

test "in a crowded pool, each spare ends up where the plain model puts it" (
  outlooks: [Outlook; 12],
) {
  days = each(1, 2)
  drives = Site.all.flat_map(site => Bay.all.map(bay => drive_at(site.name, bay.name)))
  spares = ["S1", "S2", "S3", "S4"].map(serial => spare_at("ams", serial))
  var pool = Pool.new(spares), plain = Model.new(spares)
  for at, Outlook { on, horizon } in reverse outlooks {
    event = Event { date: day(on), drive: drives[at], need: due_in(horizon, on) }
    expect pool.apply(event) == plain.apply(event)
  }

  var silent = List<Drive>()
  for at, Outlook { on, horizon } in outlooks {
    if horizon == 0 or on + days >= 3 { continue }
    silent.push(drives[at])
    _ = plain.apply(Event { date: day(3), drive: drives[at], need: none })
  }

  lapsed = withdraw_lapsed(edit pool, Map.of(Site.all, site => (site.name, day(3))), days)
  expect lapsed.map(row => row.drive) == silent and plain.matches(pool)
}
