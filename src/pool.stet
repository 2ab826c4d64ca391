// The spare pool, and the rules for which drive gets which spare.
import ./drives { Drive, Event, Kind, Need, Spare }

// A spare is known by its index in `spares`, which never changes. A drive that's in `needs` but not
// in `reserved` is uncovered.
pub type Pool {
  pub readonly spares: List<Spare>,
  pub readonly free: Set<Int>,
  pub readonly reserved: Map<Drive, Int>,
  pub readonly needs: Map<Drive, Need>,
}
  // The spares are in order of site, so the first that fits is at the first site that has one.
  claim every later, spare in @spares {
    every at in 0..later { @spares[at].site <= spare.site }
  }
  // Free and reserved spares add up to those on hand, and no spare is both.
  claim @free.size + @reserved.size == @spares.size
  claim every spare in @free { 0 <= spare < @spares.size }
  claim every _, spare in @reserved { 0 <= spare < @spares.size and not @free.has(spare) }
  // No spare is promised to two drives, or is in the pool twice.
  claim @spares.all_distinct(spare => spare.serial)
  claim every drive, spare in @reserved {
    every other, other_spare in @reserved { other == drive or other_spare != spare }
  }
  // A spare is only held for a drive that needs one, and that it fits.
  claim every drive, spare in @reserved { @needs.has(drive) and @spares[spare].kind == drive.kind }
  // No drive goes without while a spare that fits is free.
  claim every drive, _ in @needs {
    @reserved.has(drive) or every spare in @free { @spares[spare].kind != drive.kind }
  }
  // No failed drive goes without while a prediction holds a spare that fits.
  claim every drive, need in @needs {
    if need is :failed(_) and not @reserved.has(drive) {
      every holder, _ in @reserved { holder.kind != drive.kind or @needs[holder] is :failed(_) }
    }
  }
  // No method, even one that's added later, changes what's on hand or does a drive harm.
  claim every method {
    identical(@spares, old @spares) and harms_no_drive(old self, self)
  }

// A drive that still needs its spare keeps it, unless it's still working and a failed drive has it.
spec fn harms_no_drive(was: Pool, now: Pool) -> Bool {
  every drive, spare in was.reserved {
    if now.needs.has(drive) and now.reserved.get(drive) != spare {
      now.needs[drive] is :predicted(_, _) and any taker, taken in now.reserved {
        taken == spare and now.needs.get(taker) is some(:failed(_))
      }
    }
  }
}

// Returns a pool in which every spare is free, sorted by site, capacity and interface.
pub fn Pool.new(take spares: List<Spare>) -> Pool {
  proved require spares.all_distinct(spare => spare.serial)
  claim is_permutation(result.spares, old spares)
  claim result.needs.is_empty() and result.reserved.is_empty()

  spares.sort_by(
    spare => (spare.site[..], spare.kind.capacity_gb, spare.kind.interface[..], spare.serial[..])
  )
  var free = Set<Int>()
  for spare in 0..spares.size { free.add(spare) }
  Pool { spares, free, reserved: Map(), needs: Map() }
}

pub fn Pool.spare_for(self, drive: Drive) -> read Spare? {
  claim (result is not none) == @reserved.has(drive)
  claim if result is some(spare) {
    spare == @spares[@reserved[drive]] and spare.kind == drive.kind
  }

  @spares[try @reserved.get(drive)]
}

// The rule as the people at the shelf see it: no serial is promised to two drives.
pub proof fn no_serial_is_shared(pool: Pool, a: Drive, b: Drive) {
  claim if a != b and pool.spare_for(a) is some(first) and pool.spare_for(b) is some(second) {
    first.serial != second.serial
  }
}

// Applies an event in one step, and returns the spare that its drive then holds. Other modules have
// no other way to change the pool, so the rules about a change are claimed here.
pub fn Pool.apply(edit self, event: Event) -> Spare? {
  spec drive = event.drive
  claim result == @spare_for(drive)

  // The event sets its drive's need, and no other. A failure stands until it's withdrawn.
  claim @needs.get(drive)
    == if event.need is not none and (old @needs).get(drive) is some(:failed(_)) {
      (old @needs).get(drive)
    } else {
      event.need
    }

  claim every other: Drive {
    other == drive or @needs.get(other) == (old @needs).get(other)
  }

  // A free spare comes from the drive's own site if it can, and else from the first site by name.
  claim if @reserved.get(drive) is some(taken) and (old @free).has(taken) {
    @spares[taken].site == drive.site or every other in old @free {
      if @spares[other].kind == drive.kind {
        @spares[other].site != drive.site and @spares[taken].site <= @spares[other].site
      }
    }
  }

  // A withdrawal releases the drive's spare in this step, and takes nobody else's.
  claim if event.need is none {
    not @reserved.has(drive) and every holder, spare in old @reserved {
      if holder == drive {
        @free.has(spare) or any _, held in @reserved { held == spare }
      } else {
        @reserved.get(holder) == spare
      }
    }
  }

  // A drive that gets the released spare is at least as urgent as any of its kind that still waits.
  claim every heir, _ in @reserved {
    if event.need is none and not (old @reserved).has(heir) {
      every other, need in @needs {
        if other.kind == heir.kind and not @reserved.has(other) {
          not need.is_more_urgent_than(@needs[heir])
        }
      }
    }
  }

  // On any other event, a drive's spare only goes to an actual failure that had none, when no free
  // spare fits. The loser is a prediction, which is left uncovered, and none is further off.
  claim every loser, spare in old @reserved {
    if event.need is not none and @reserved.get(loser) != spare {
      event.need is some(:failed(_))
        and not (old @reserved).has(drive)
        and @reserved.get(drive) == spare
        and (every free in old @free { @spares[free].kind != drive.kind })
        and @needs.get(loser) is some(:predicted(_, _))
        and not @reserved.has(loser)
        and every other, _ in old @reserved {
          if other.kind == drive.kind and @needs[other] is :predicted(_, _) {
            @needs[other].due_day() <= @needs[loser].due_day()
          }
        }
    }
  }

  if event.need is some(need) { @request(event.drive, need) } else { @withdraw(event.drive) }
  @spare_for(event.drive)
}

// Records what a drive needs now, and reserves a spare for it unless it has one.
fn Pool.request(edit self, drive: Drive, need: Need) {
  if @needs.get(drive) is some(:failed(_)) { return }

  // A free spare can only fit a drive that's new, since any other would have had it by now.
  if not @needs.has(drive) and @best_free_spare(drive) is some(spare) {
    @free.swap_remove(spare)
    @reserved[drive] = spare
  } else if need is :failed(_) and not @reserved.has(drive) {
    if @furthest_prediction(drive.kind) is some(loser) {
      spare = @reserved[loser]
      @reserved.swap_remove(loser)
      @reserved[drive] = spare
    }
  }

  @needs[drive] = need
}

// Forgets a drive's need. Its spare goes to the most urgent uncovered drive that it fits, or else
// is free again.
fn Pool.withdraw(edit self, drive: Drive) {
  spare = @reserved.get(drive) else {
    @needs.swap_remove(drive)
    return
  }

  next_in_line = @most_urgent_uncovered(drive.kind)
  @needs.swap_remove(drive)
  @reserved.swap_remove(drive)
  if next_in_line is some(next) { @reserved[next] = spare } else { @free.add(spare) }
}

// Returns the first free spare that fits at the drive's own site, or else at any site.
fn Pool.best_free_spare(self, drive: Drive) -> Int? {
  claim if result is some(spare) { @free.has(spare) and @spares[spare].kind == drive.kind }
  claim if result is none {
    every spare in @free { @spares[spare].kind != drive.kind }
  }

  claim if result is some(chosen) and @spares[chosen].site != drive.site {
    every spare in @free {
      if @spares[spare].kind == drive.kind { @spares[spare].site != drive.site and chosen <= spare }
    }
  }

  @free
    .filter_map(spare => if @spares[spare].kind == drive.kind { some(spare) } else { none })
    .min_by(spare => (@spares[spare].site != drive.site, spare))
}

fn Pool.most_urgent_uncovered(self, kind: Kind) -> Drive? {
  claim if result is some(chosen) {
    chosen.kind == kind and @needs.has(chosen) and not @reserved.has(chosen)
  }

  claim every drive, need in @needs {
    if drive.kind == kind and not @reserved.has(drive) {
      result is some(chosen) and not need.is_more_urgent_than(@needs[chosen])
    }
  }

  var best: (Drive, Need)? = none
  for drive, need in @needs {
    invariant if best is some((rival, rival_need)) {
      rival.kind == kind and @needs.get(rival) == rival_need and not @reserved.has(rival)
    }

    invariant every seen, seen_need in @needs {
      if not _rest.has(seen) and seen.kind == kind and not @reserved.has(seen) {
        best is some((_, rival_need)) and not seen_need.is_more_urgent_than(rival_need)
      }
    }

    if drive.kind != kind { continue }
    if best is some((rival, rival_need)) and goes_before(rival, rival_need, drive, need) {
      continue
    }

    if not @reserved.has(drive) { best = (drive, need) }
  }

  (try best).0
}

// Returns the least urgent of the predicted drives that hold a spare of this kind.
fn Pool.furthest_prediction(self, kind: Kind) -> Drive? {
  claim if result is some(chosen) {
    chosen.kind == kind and @reserved.has(chosen) and @needs[chosen] is :predicted(_, _)
  }

  claim every drive, _ in @reserved {
    if drive.kind == kind and @needs[drive] is :predicted(_, _) {
      result is some(chosen) and @needs[drive].due_day() <= @needs[chosen].due_day()
    }
  }

  var best: (Drive, Need)? = none
  for drive, _ in @reserved {
    invariant if best is some((rival, rival_need)) {
      rival.kind == kind
        and @reserved.has(rival)
        and @needs.get(rival) == rival_need
        and rival_need is :predicted(_, _)
    }

    invariant every seen, _ in @reserved {
      if not _rest.has(seen) and seen.kind == kind and @needs[seen] is :predicted(_, _) {
        best is some((_, rival_need)) and @needs[seen].due_day() <= rival_need.due_day()
      }
    }

    if drive.kind != kind { continue }
    need = @needs[drive]
    if need is :failed(_) { continue }
    if best is some((rival, rival_need)) and goes_before(drive, need, rival, rival_need) {
      continue
    }

    best = (drive, need)
  }

  (try best).0
}

pub data Reservation { drive: Drive, spare: Spare }

// Returns each drive that holds a spare, once, with that spare. The most urgent comes first.
pub fn Pool.reservations(self) -> List<Reservation> {
  claim every drive: Drive {
    result.count(row => row.drive == drive) == Int(@reserved.has(drive))
  }

  claim every row in result { @spare_for(row.drive) == row.spare }

  @by_urgency(@reserved.keys()).map(drive => {
    Reservation { drive, spare: @spare_for(drive) else panic("the drive has a reservation") }
  })
}

// Returns each drive that needs a spare and has none, once. The most urgent comes first.
pub fn Pool.shortfalls(self) -> List<Drive> {
  claim every drive: Drive {
    result.count_of(drive) == Int(@needs.has(drive) and not @reserved.has(drive))
  }

  @by_urgency(@needs.keys().filter(drive => not @reserved.has(drive)))
}

fn Pool.by_urgency(self, take listed: List<Drive>) -> List<Drive> {
  listed.sort_with((a, b) => goes_before(a, @needs[a], b, @needs[b]))
  listed
}

// Orders drives by urgency. Names settle a tie, so that the order of a Map never does.
fn goes_before(drive: Drive, need: Need, other: Drive, other_need: Need) -> Bool {
  if need.is_more_urgent_than(other_need) { return true }
  if other_need.is_more_urgent_than(need) { return false }
  (drive.site[..], drive.name[..]) < (other.site[..], other.name[..])
}
