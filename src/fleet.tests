import ./samples { day, drive_at, due_in, failed_on, given, sas, sata }

fn reading(on: Int, health: Health, drive: Str = "a", kind: Kind = sata) -> Reading {
  Reading { date: day(on), drive, kind: given(kind), health }
}

fn event(on: Int, need: Need?) -> Event {
  Event { date: day(on), drive: drive_at("ams", "a"), need }
}

// Returns the events for one drive that has a reading each day, from day 1.
fn events_for(days: [Health]) -> List<Event> {
  var fleet = Fleet.new("ams"), events = List<Event>()
  for at, health in days {
    if fleet.observe(reading(at + 1, health)) is some(found) { events.push(found) }
  }

  events
}

test "a healthy drive comes and goes unreported" {
  expect events_for([:working(3, 8), :working(3, 8), :removed]).is_empty()
}

test "either count can predict a failure, and the sooner one wins" {
  expect events_for([:working(0, 0), :working(10, 0)]) == [event(2, due_in(9, on: 2))]
  expect events_for([:working(0, 0), :working(0, 10)]) == [event(2, due_in(19, on: 2))]
  expect events_for([:working(0, 0), :working(10, 10)]) == [event(2, due_in(9, on: 2))]
  expect events_for([:working(0, 0), :working(10, 50)]) == [event(2, due_in(3, on: 2))]
}

test "later readings revise a prediction, and withdraw it once" {
  expect events_for([
    :working(0, 0),
    :working(3, 0),
    :working(3, 0),
    :working(3, 0),
    :working(3, 0),
  ]) == [event(2, due_in(33, on: 2)), event(3, due_in(65, on: 3)), event(4, none)]
}

test "a failed drive stays failed until it's removed" {
  expect events_for([:failed, :working(0, 0), :failed, :working(50, 0), :removed])
    == [event(1, failed_on(1)), event(5, none)]
}

test "a removal withdraws a prediction, and the name starts afresh" {
  expect events_for([:working(0, 0), :working(10, 0), :removed, :working(60, 0)])
    == [event(2, due_in(9, on: 2)), event(3, none)]
}

test "each drive has its own history" {
  var fleet = Fleet.new("ams")
  expect fleet.observe(reading(1, :working(0, 0), drive: "a")) is none
  expect fleet.observe(reading(2, :working(50, 0), drive: "b")) is none
}

test "a date can't go back" {
  var fleet = Fleet.new("ams")
  _ = fleet.observe(reading(2, :working(0, 0)))
  expect fleet.observe(reading(1, :failed, drive: "b")) fails :out_of_order
}

test "a name can have another kind of drive only after a removal" {
  var fleet = Fleet.new("ams")
  _ = fleet.observe(reading(1, :working(0, 0)))
  expect fleet.observe(reading(2, :working(0, 0), kind: sas)) fails :kind_changed
  _ = fleet.observe(reading(3, :removed))
  expect fleet.observe(reading(3, :working(0, 0), kind: sas)) is none
}
