import ./samples { big_sata, drive_at, due_in, sas, spare_at }

const a = drive_at("ams", "a")
const b = drive_at("ams", "b")
const c = drive_at("ams", "c")

fn Pool.serial_for(self, drive: Drive) -> Text? { (try @spare_for(drive)).serial }

test "the pool is sorted by site, capacity and interface" {
  pool = Pool.new([
    spare_at("fra", "1", sas),
    spare_at("ams", "2", big_sata),
    spare_at("ams", "3"),
    spare_at("ams", "4", sas),
  ])
  expect pool.spares.map(spare => spare.serial) == ["4", "3", "2", "1"]
}

test "a spare has to match in both capacity and interface" {
  var pool = Pool.new([spare_at("ams", "1", sas), spare_at("ams", "2", big_sata)])
  pool.request(a, due_in(5))
  expect pool.serial_for(a) is none and pool.free.size == 2
}

test "a drive gets a spare from its own site, and else from another" {
  var pool = Pool.new([spare_at("ams", "1"), spare_at("fra", "2")])
  pool.request(drive_at("fra", "a"), due_in(5))
  pool.request(drive_at("fra", "b"), due_in(5))
  expect pool.serial_for(drive_at("fra", "a")) == "2"
  expect pool.serial_for(drive_at("fra", "b")) == "1"
}

test "a drive keeps its one spare when its horizon changes" {
  var pool = Pool.new([spare_at("ams", "1"), spare_at("ams", "2")])
  pool.request(a, due_in(50))
  pool.request(a, due_in(5))
  expect pool.serial_for(a) == "1" and pool.free.size == 1
  expect pool.needs.get(a) == due_in(5)
}

test "a nearer prediction doesn't take a spare" {
  var pool = Pool.new([spare_at("ams", "1")])
  pool.request(a, due_in(80))
  pool.request(b, due_in(2))
  expect pool.serial_for(a) == "1" and pool.serial_for(b) is none
}

test "a withdrawn prediction frees its spare" {
  var pool = Pool.new([spare_at("ams", "1")])
  pool.request(a, due_in(5))
  pool.withdraw(a)
  expect pool.free.size == 1 and pool.reserved.is_empty() and pool.needs.is_empty()
}

test "a released spare goes to the uncovered drive that's due first" {
  var pool = Pool.new([spare_at("ams", "1")])
  pool.request(a, due_in(5))
  pool.request(b, due_in(10, on: 25))
  pool.request(c, due_in(30, on: 1))
  pool.withdraw(a)
  expect pool.serial_for(c) == "1" and pool.serial_for(b) is none and pool.free.is_empty()
}
