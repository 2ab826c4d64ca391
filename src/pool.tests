import ./model { Model, Step, StockItem }
import ./samples { big_sata, drive_at, due_in, failed_on, sas, spare_at }

const a = drive_at("ams", "a")
const b = drive_at("ams", "b")
const c = drive_at("ams", "c")

fn Pool.serial_for(self, drive: Drive) -> Text? { (try @spare_for(drive)).serial }

test "the pool is sorted by site, capacity and interface" {
  pool = Pool.new([
    spare_at("fra", "1", sas),
    spare_at("ams", "2", big_sata),
    spare_at("ams", "3"),
    spare_at("ams", "4", sas),
  ])
  expect pool.spares.map(spare => spare.serial) == ["4", "3", "2", "1"]
}

test "a spare has to match in both capacity and interface" {
  var pool = Pool.new([spare_at("ams", "1", sas), spare_at("ams", "2", big_sata)])
  pool.request(a, due_in(5))
  expect pool.serial_for(a) is none and pool.free.size == 2
}

test "a drive gets a spare from its own site, and else from another" {
  var pool = Pool.new([spare_at("ams", "1"), spare_at("fra", "2")])
  pool.request(drive_at("fra", "a"), due_in(5))
  pool.request(drive_at("fra", "b"), due_in(5))
  expect pool.serial_for(drive_at("fra", "a")) == "2"
  expect pool.serial_for(drive_at("fra", "b")) == "1"
}

test "a drive keeps its one spare when its horizon changes" {
  var pool = Pool.new([spare_at("ams", "1"), spare_at("ams", "2")])
  pool.request(a, due_in(50))
  pool.request(a, due_in(5))
  expect pool.serial_for(a) == "1" and pool.free.size == 1
  expect pool.needs.get(a) == due_in(5)
}

test "a nearer prediction doesn't take a spare" {
  var pool = Pool.new([spare_at("ams", "1")])
  pool.request(a, due_in(80))
  pool.request(b, due_in(2))
  expect pool.serial_for(a) == "1" and pool.serial_for(b) is none
}

test "a withdrawn prediction frees its spare" {
  var pool = Pool.new([spare_at("ams", "1")])
  pool.request(a, due_in(5))
  pool.withdraw(a)
  expect pool.free.size == 1 and pool.reserved.is_empty() and pool.needs.is_empty()
}

test "a released spare goes to the uncovered drive that's due first" {
  var pool = Pool.new([spare_at("ams", "1")])
  pool.request(a, due_in(5))
  pool.request(b, due_in(10, on: 25))
  pool.request(c, due_in(30, on: 1))
  pool.withdraw(a)
  expect pool.serial_for(c) == "1" and pool.serial_for(b) is none and pool.free.is_empty()
}

test "a failure takes a free spare, even another site's, before a prediction's" {
  var pool = Pool.new([spare_at("ams", "1"), spare_at("fra", "2")])
  pool.request(a, due_in(80))
  pool.request(b, failed_on(2))
  expect pool.serial_for(a) == "1" and pool.serial_for(b) == "2"
}

test "with none free, a failure takes the spare of the prediction that's furthest off" {
  var pool = Pool.new([spare_at("ams", "1"), spare_at("ams", "2"), spare_at("ams", "3", sas)])
  pool.request(drive_at("ams", "other kind", sas), due_in(90))
  pool.request(a, due_in(30, on: 1))
  pool.request(b, due_in(10, on: 25))
  pool.request(c, failed_on(26))
  expect pool.serial_for(a) == "1" and pool.serial_for(c) == "2"
  expect pool.serial_for(b) is none and pool.needs.has(b)
}

test "of two predictions for the same day, the later name loses its spare" {
  var pool = Pool.new([spare_at("ams", "1"), spare_at("ams", "2")])
  pool.request(b, due_in(10, on: 1))
  pool.request(a, due_in(9, on: 2))
  pool.request(c, failed_on(3))
  expect pool.serial_for(b) is none and pool.serial_for(c) == "1"
}

test "a predicted drive that fails keeps its spare, and no other failure can take it" {
  var pool = Pool.new([spare_at("ams", "1")])
  pool.request(a, due_in(80))
  pool.request(a, failed_on(3))
  pool.request(a, due_in(80, on: 4))
  pool.request(b, failed_on(2))
  expect pool.serial_for(a) == "1" and pool.serial_for(b) is none
}

test "an uncovered prediction that comes true takes a spare" {
  var pool = Pool.new([spare_at("ams", "1")])
  pool.request(a, due_in(5))
  pool.request(b, due_in(80))
  pool.request(b, failed_on(2))
  expect pool.serial_for(a) is none and pool.serial_for(b) == "1"
}

test "a released spare goes to a failure before a prediction that's overdue" {
  var pool = Pool.new([spare_at("ams", "1")])
  pool.request(a, failed_on(1))
  pool.request(b, due_in(0, on: 2))
  pool.request(c, failed_on(9))
  pool.withdraw(a)
  expect pool.serial_for(c) == "1" and pool.serial_for(b) is none
}

test "the pool agrees with a plain model" (stock: List<StockItem>, steps: List<Step>) {
  spares = model.spares_of(stock)
  var pool = Pool.new(spares), plain = Model.new(spares)
  for step in steps {
    event = step.event()
    expect pool.apply(event) == plain.apply(event)
    expect plain.matches(pool)
  }
}
