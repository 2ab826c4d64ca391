// The deliveries that are still to come, and the rules for which drive is matched with which.
import time
import ./drives { Delivery, Drive, Kind, Need }

// The deliveries of a kind, for one site or for any.
data Search { kind: Kind, site: Text? }

// A delivery is known by its index in `deliveries`, which never changes.
pub type OnOrder {
  pub readonly latest_date: time.Date?,  // On any log line.
  pub readonly deliveries: List<Delivery>,
  pub readonly matched: List<Int>,  // The number of drives, for each delivery.
  pub readonly matches: Map<Drive, Int>,
  searched: Map<Search, Int>,  // Where each search stopped, so that it needn't start again.
}
  // No delivery is matched with more drives than its count, or with a drive of another kind.
  claim @matched.size == @deliveries.size
  claim every at, count in @matched {
    count == @matches.values().count_of(at) and count <= @deliveries[at].count
  }
  claim every drive, at in @matches {
    0 <= at < @deliveries.size and @deliveries[at].kind == drive.kind
  }
  // Of each kind, the matched drives and the unmatched spares add up to what's on order.
  claim every kind: Kind {
    drives_of(kind, @matches.keys()) + spares_left(kind, @deliveries, @matched)
      == spares_in(kind, @deliveries)
  }
  // The deliveries are in the order that suits a drive at none of their sites.
  claim every later, delivery in @deliveries {
    every at in 0..later {
      sort_key(@deliveries[at], @latest_date) <= sort_key(delivery, @latest_date)
    }
  }
  // A search has passed over nothing that it could still use.
  claim every search, stop in @searched {
    0 <= stop <= @deliveries.size and every at in 0..stop {
      not search.is_for(@deliveries[at]) or @matched[at] == @deliveries[at].count
    }
  }
  claim every method {
    identical(@deliveries, old @deliveries) and @latest_date == old @latest_date
  }

pub spec fn drives_of(kind: Kind, drives: [Drive]) -> Int {
  drives.count(drive => drive.kind == kind)
}

pub spec fn spares_in(kind: Kind, deliveries: [Delivery]) -> Int {
  deliveries.sum(delivery => if delivery.kind == kind { delivery.count } else { 0 })
}

pub spec fn spares_left(kind: Kind, deliveries: [Delivery], matched: [Int]) -> Int {
  range_list(0, deliveries.size).sum(at => {
    if deliveries.get(at) is some(delivery) and delivery.kind == kind {
      delivery.count - (matched.get(at) else 0)
    } else {
      0
    }
  })
}

pub fn OnOrder.new(take deliveries: List<Delivery>, latest_date: time.Date?) -> OnOrder {
  claim is_permutation(result.deliveries, old deliveries)
  claim result.latest_date == latest_date and result.matches.is_empty()

  deliveries.sort_by(delivery => sort_key(delivery, latest_date))
  matched = List.filled(deliveries.size, 0)
  OnOrder { latest_date, deliveries, matched, matches: Map(), searched: Map() }
}

fn sort_key(delivery: Delivery, latest_date: time.Date?) -> (Bool, Int, Str, Str) {
  (is_overdue(delivery, latest_date), delivery.arrives.day_number(), delivery.site, delivery.order)
}

pub fn is_overdue(delivery: Delivery, latest_date: time.Date?) -> Bool {
  latest_date is some(latest) and delivery.arrives < latest
}

// Returns 0 or less for a delivery that arrives by the drive's due day.
pub fn days_late(delivery: Delivery, need: Need) -> Int {
  delivery.arrives.day_number() - need.due_day()
}

pub fn OnOrder.delivery_for(self, drive: Drive) -> read Delivery? {
  @deliveries[try @matches.get(drive)]
}

pub fn OnOrder.unmatched(self, at: Int) -> Int { @deliveries[at].count - @matched[at] }

pub spec fn OnOrder.is_used_up(self, kind: Kind) -> Bool {
  every at, delivery in @deliveries { delivery.kind != kind or @matched.get(at) == delivery.count }
}

// The order in which a drive takes deliveries, lowest first.
spec fn preference(
  delivery: Delivery,
  drive: Drive,
  need: Need,
  latest_date: time.Date?,
) -> (Int, Int, Bool, Str, Str) {
  day = delivery.arrives.day_number()
  group = if latest_date is some(latest) and delivery.arrives < latest {
    3
  } else if delivery.site == drive.site and day <= need.due_day() {
    1
  } else {
    2
  }

  (group, day, delivery.site != drive.site, delivery.site, delivery.order)
}

// Matches a drive with the best spare of its kind that's still unmatched, if there is one.
pub fn OnOrder.match_drive(edit self, drive: Drive, need: Need) {
  require not @matches.has(drive)

  // If any spare of its kind is unmatched, the drive gets one, and none would have suited it
  // better.
  claim every at, delivery in @deliveries {
    if delivery.kind == drive.kind and (old @matched)[at] < delivery.count {
      @matches.get(drive) is some(chosen)
        and preference(@deliveries[chosen], drive, need, @latest_date)
          <= preference(delivery, drive, need, @latest_date)
    }
  }

  // No other drive's match changes.
  claim every other: Drive {
    other == drive or @matches.get(other) == (old @matches).get(other)
  }

  var best = @first_unmatched(Search { kind: drive.kind, site: none }) else return

  // The drive's own site comes first if its delivery is in time, or is no later.
  if @first_unmatched(Search { kind: drive.kind, site: drive.site }) is some(own) {
    delivery = @deliveries[own]
    is_in_time = not is_overdue(delivery, @latest_date) and days_late(delivery, need) <= 0
    if is_in_time or delivery.arrives == @deliveries[best].arrives { best = own }
  }

  spec was_matched = @matched
  spec had = @matches
  @matched[best] += 1
  @matches[drive] = best
  prove every kind: Kind {
    drives_of(kind, @matches.keys()) == drives_of(kind, had.keys()) + Int(kind == drive.kind)
  }

  prove every kind: Kind {
    spares_left(kind, @deliveries, @matched)
      == spares_left(kind, @deliveries, was_matched) - Int(kind == drive.kind)
  } by {
    one_fewer_left(kind, @deliveries, was_matched, best)
  }
}

// Returns the first delivery that the search is for, and that has an unmatched spare.
fn OnOrder.first_unmatched(edit self, search: Search) -> Int? {
  var at = @searched.get(search) else 0
  while at < @deliveries.size and not (search.is_for(@deliveries[at]) and @unmatched(at) > 0) {
    at += 1
  }

  @searched[search] = at
  if at < @deliveries.size { at } else { none }
}

fn Search.is_for(self, delivery: Delivery) -> Bool {
  delivery.kind == @kind and (@site is none or @site == delivery.site)
}

proof fn one_fewer_left(kind: Kind, deliveries: [Delivery], matched: [Int], at: Int) {
  require matched.size == deliveries.size, 0 <= at < deliveries.size
  claim spares_left(kind, deliveries, matched.with_item_at(at, matched[at] + 1))
    == spares_left(kind, deliveries, matched) - Int(deliveries[at].kind == kind)
}

// The drives use up the spares of their kind, so only the more numerous of the two is left over.
pub spec fn OnOrder.settles(self, kind: Kind, drives: [Drive], unmatched: [Drive]) -> Bool {
  surplus = spares_in(kind, @deliveries) - drives_of(kind, drives)
  drives_of(kind, unmatched) == max(-surplus, 0)
    and spares_left(kind, @deliveries, @matched) == max(surplus, 0)
}

pub proof fn kind_is_settled(on_order: OnOrder, kind: Kind, drives: [Drive], unmatched: [Drive]) {
  require every drive: Drive {
    unmatched.count_of(drive) + Int(on_order.matches.has(drive)) == drives.count_of(drive)
  }

  require every drive in unmatched { on_order.is_used_up(drive.kind) }
  claim on_order.settles(kind, drives, unmatched)

  spec matched = on_order.matches.keys()
  prove every drive: Drive { matched.count_of(drive) == Int(on_order.matches.has(drive)) }
  prove is_permutation(unmatched + matched, drives)
  prove drives_of(kind, unmatched) + drives_of(kind, matched) == drives_of(kind, drives)
  prove if drives_of(kind, unmatched) > 0 { on_order.is_used_up(kind) }
}
