// A slow, plain pool that's written from the rules and shares no logic with the real one, and
// small inputs to compare them on.
import time
import ./drives { Delivery, Drive, Event, Item, Minimums, Need, Spare }
import ./pool { Pool }
import ./samples { big_sata, day, delivery_to, drive_at, due_in, failed_on, sas, sata, spare_at }

data Slot { spare: Spare, holder: Drive? = none }
data Ticket { drive: Drive, need: Need, is_prediction: Bool, due: Int }
pub data Model { slots: List<Slot>, tickets: List<Ticket> = [] }

pub fn Model.new(spares: [Spare]) -> Model {
  in_order = spares.sorted_by(spare => (spare.site[..], spare.serial[..]))
  Model { slots: in_order.map(spare => Slot { spare }) }
}

fn Model.slot_of(self, drive: Drive) -> Int? { @slots.find_where(slot => slot.holder == drive) }

fn ticket_for(drive: Drive, need: Need) -> Ticket {
  match need {
    :failed(on) => Ticket { drive, need, is_prediction: false, due: on.day_number() }
    :predicted(on, horizon) => Ticket {
      drive,
      need,
      is_prediction: true,
      due: on.day_number() + horizon,
    }
  }
}

fn Model.free_slot_for(self, drive: Drive) -> Int? {
  @slots.find_where(
    slot => slot.holder is none and slot.spare.kind == drive.kind and slot.spare.site == drive.site
  ) else @slots.find_where(slot => slot.holder is none and slot.spare.kind == drive.kind)
}

fn Model.slot_to_take_for(self, drive: Drive) -> Int? {
  loser = try @tickets.last_where(
    ticket => ticket.is_prediction
      and ticket.drive.kind == drive.kind
      and @slot_of(ticket.drive) is not none
  )
  @slot_of(loser.drive)
}

// Notes the event, and then offers a spare to every drive that has none, most urgent first.
pub fn Model.apply(edit self, event: Event) -> Spare? {
  if event.need is some(need) {
    @tickets.retain(ticket => ticket.drive != event.drive or not ticket.is_prediction)
    if not @tickets.any(ticket => ticket.drive == event.drive) {
      @tickets.push(ticket_for(event.drive, need))
    }
  } else {
    @tickets.retain(ticket => ticket.drive != event.drive)
    if @slot_of(event.drive) is some(at) { @slots[at].holder = none }
  }

  @tickets.sort_by(t => (t.is_prediction, t.due, t.drive.site[..], t.drive.name[..]))
  for ticket in copy @tickets {
    if @slot_of(ticket.drive) is not none { continue }
    if @free_slot_for(ticket.drive) is some(at) {
      @slots[at].holder = ticket.drive
    } else if not ticket.is_prediction and @slot_to_take_for(ticket.drive) is some(at) {
      @slots[at].holder = ticket.drive
    }
  }

  @slots[try @slot_of(event.drive)].spare
}

// Whether the pool has the same needs, reservations and number of free spares.
pub fn Model.matches(self, real: Pool) -> Bool {
  real.free.size == @slots.count(slot => slot.holder is none)
    and real.needs.size == @tickets.size
    and real.needs.all((drive, need) => @tickets.has(ticket_for(drive, need)))
    and @slots.all(
      slot => slot.holder is none
        or slot.holder is some(drive) and real.spare_for(drive) == slot.spare
    )
}

// Returns the report's lines, with one space between cells. `latest` is the last date in any log.
pub fn Model.report(
  self,
  latest: time.Date,
  lapsed: List<(Drive, Need)>?,
  deliveries: List<Delivery>?,
  minimums: Minimums?,
) -> List<Text> {
  var reservations = List<Text>(), shortfalls = List<Text>(), to_order = List<(Text, Int, Text)>()

  // This has a copy of a delivery for each of its unmatched spares.
  var coming = (deliveries else []).flat_map(delivery => List.filled(delivery.count, delivery))
  for ticket in @tickets {
    Ticket { drive, need, .. } = ticket
    row = row_for(drive, need)
    if @slot_of(drive) is some(at) {
      reservations.push("{row} {@slots[at].spare.serial} {@slots[at].spare.site}")
    } else if ticket.choice_among(coming, latest) is some(chosen) {
      coming.remove(coming.find(chosen) else panic("it was chosen from these"))
      shortfalls.push(
        "{row} {chosen.order} {chosen.site} {chosen.arrives}{ticket.remark_on(chosen, latest)}"
      )
    } else {
      shortfalls.push(if deliveries is none { row } else { "{row} - - -" })
      to_order.push((drive.site, drive.kind.capacity_gb, drive.kind.interface))
    }
  }

  free = @slots
    .filter(slot => slot.holder is none)
    .map(slot => Item { site: slot.spare.site, kind: slot.spare.kind })
  unmatched = coming.map(delivery => Item { site: delivery.site, kind: delivery.kind })
  for Item { site, kind } in bought_for(minimums else Map(), free + unmatched) {
    to_order.push((site, kind.capacity_gb, kind.interface))
  }

  var orders = to_order.sorted()
    .map(item => "{item.0} {item.1} {item.2} {to_order.count(other => other == item)}")
  orders.dedup()
  match_headings = if deliveries is none { "" } else { " ORDER AT ARRIVES" }
  section("Reservations", "SITE DRIVE GB INTERFACE STATUS SPARE FROM", reservations)
    + section(
      "Shortfalls (uncovered drives)",
      "SITE DRIVE GB INTERFACE STATUS{match_headings}",
      shortfalls,
    )
    + (lapsed.map(all => lapsed_section(all)) else [])
    + (deliveries.map(all => on_order(all, coming, latest)) else [])
    + (minimums.map(all => below_minimum(all, free, unmatched)) else [])
    + section("To order", "SITE GB INTERFACE COUNT", orders)
    + ["Spares: {@slots.size} on hand, {reservations.size} reserved, {free.size} free"]
}

fn row_for(drive: Drive, need: Need) -> Text {
  status = match need {
    :failed(on) => "failed on {on}"
    :predicted(on, 1) => "predicted 1 day from {on}"
    :predicted(on, days) => "predicted {days} days from {on}"
  }

  "{drive.site} {drive.name} {drive.kind.capacity_gb} {drive.kind.interface} {status}"
}

fn lapsed_section(lapsed: [(Drive, Need)]) -> List<Text> {
  rows = lapsed.map(((drive, need)) => row_for(drive, need))
  section("Lapsed", "SITE DRIVE GB INTERFACE STATUS", rows)
}

fn Ticket.choice_among(self, coming: [Delivery], latest: time.Date) -> Delivery? {
  fitting = coming
    .filter(d => d.kind == @drive.kind)
    .sorted_by(d => (d.arrives, d.site != @drive.site, d.site[..], d.order[..]))
  current = fitting.filter(d => d.arrives >= latest)
  in_time = current.filter(d => d.site == @drive.site and d.arrives.day_number() <= @due)
  (in_time + current + fitting).first()
}

fn Ticket.remark_on(self, delivery: Delivery, latest: time.Date) -> Text {
  if delivery.arrives < latest { return " (overdue)" }
  late = delivery.arrives.day_number() - @due
  if late <= 0 { "" } else { " ({late} day{if late == 1 { "" } else { "s" }} late)" }
}

fn on_order(deliveries: [Delivery], unmatched: [Delivery], latest: time.Date) -> List<Text> {
  rows = deliveries
    .sorted_by(
      d => "{d.arrives} {d.site} {d.order} {d.kind.capacity_gb.zero_pad(9)} {d.kind.interface}"
    )
    .map(d => {
      matched = d.count - unmatched.count(other => other == d)
      remark = if d.arrives < latest { " (overdue)" } else { "" }
      "{d.order} {d.site} {d.kind.capacity_gb} {d.kind.interface} {d.count} {matched} {d.arrives}{remark}"
    })

  section("On order", "ORDER SITE GB INTERFACE COUNT MATCHED ARRIVES", rows)
}

// `stock` and the result have an item for each spare.
fn bought_for(minimums: Minimums, stock: List<Item>) -> List<Item> {
  var bought = List<Item>()
  for kind in [sata, sas, big_sata] {
    wanted = minimums.entry_list().filter(entry => entry.key.kind == kind)
    while (stock + bought).count(item => item.kind == kind) < wanted.sum(entry => entry.value) {
      held = stock + bought
      lowest = wanted.min_by(
        entry => (held.count(item => item == entry.key) - entry.value, entry.key.site[..])
      )
      bought.push(lowest?.key else panic("some site has a minimum"))
    }
  }

  bought
}

fn below_minimum(minimums: Minimums, free: [Item], coming: [Item]) -> List<Text> {
  var rows = List<Text>()
  for place in Place.all {
    for kind in [sas, sata, big_sata] {
      item = Item { site: place.name, kind }
      on_hand = free.count(other => other == item)
      if minimums.get(item) is some(minimum) and on_hand < minimum {
        counts = "{minimum} {on_hand} {coming.count(other => other == item)}"
        rows.push("{place.name} {kind.capacity_gb} {kind.interface} {counts}")
      }
    }
  }

  section("Below minimum", "SITE GB INTERFACE MINIMUM FREE COMING", rows)
}

fn section(title: Str, headings: Text, rows: List<Text>) -> List<Text> {
  if rows.is_empty() { ["{title}: none", ""] } else { ["{title}:", headings] + rows + [""] }
}

// There are few of each, and most drives are of one kind, so that they compete for spares.
pub type Site = ams | fra | lon
pub type Bay = a | b | c | d
pub type Few = Int where 0 <= it <= 3
pub type News = predict(Few) | failure | withdrawal

pub data StockItem { site: Site, like: Bay }
pub data Step { site: Site, bay: Bay, on: Few, news: News }

pub fn Bay.drive(self, site: Site) -> Drive {
  drive_at(site.name, @name, match self {
    :a | :b => sata
    :c => sas
    :d => big_sata
  })
}

// Keeps to four spares, so that they run out.
pub fn spares_of(stock: [StockItem]) -> List<Spare> {
  var spares = List<Spare>()
  for at, item in stock.first_items(4) {
    spares.push(spare_at(item.site.name, "s{at}", item.like.drive(item.site).kind))
  }

  spares
}

// A depot has no log and no spares.
type Place = ams | depot | fra | lon
type OrderName = first | second
type Several = Int where 1 <= it <= 3

// These fall on and around the dates of generated logs.
table Arrival | day: Int {
  long_ago    | 1
  early       | 6
  middle      | 10
  eve         | 13
  last_line   | 14
  next_day    | 15
  distant     | 40
}

pub data Purchase { order: OrderName, place: Place, like: Bay, count: Several, arrival: Arrival }

// Leaves out a purchase that repeats a delivery, which would be bad input.
pub fn deliveries_of(purchases: [Purchase]) -> List<Delivery> {
  var deliveries = List<Delivery>()
  for Purchase { order, place, like, count, arrival } in purchases.first_items(8) {
    delivery = delivery_to(place.name, order.name, arrival.day, count, like.drive(:ams).kind)
    if not deliveries.any(other => Delivery { ..other, count } == delivery) {
      deliveries.push(delivery)
    }
  }

  deliveries
}

pub data Wish { place: Place, like: Bay, count: Several }

pub fn minimums_of(wishes: [Wish]) -> Minimums {
  Map.of(
    wishes,
    wish => (Item { site: wish.place.name, kind: wish.like.drive(:ams).kind }, wish.count),
  )
}

pub fn Step.event(self) -> Event {
  need: Need? = match @news {
    :predict(horizon) => due_in(horizon, @on)
    :failure => failed_on(@on)
    :withdrawal => none
  }

  Event { date: day(@on), drive: @bay.drive(@site), need }
}
