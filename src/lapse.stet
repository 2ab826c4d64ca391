// Withdraws the predictions of drives that have gone silent.
import time
import ./drives { Drive, Event, Need }
import ./pool { Pool }

pub type Days = Int where 1 <= it <= 365

pub data Lapsed { drive: Drive, prediction: Need }

// `latest` is the latest date in the logs of the drive's own site. Each of a predicted drive's
// lines renews the prediction or ends it, so the prediction's date is that of its latest line.
fn has_lapsed(need: Need, latest: time.Date, days: Days) -> Bool {
  match need {
    :failed(_) => false
    // The drive is at or past a limit, so it has to stay a reservation or a shortfall.
    :predicted(_, 0) => false
    :predicted(on, _) => latest.day_number() - on.day_number() > days
  }
}

// Returns the predictions that have lapsed, in order of site and drive.
fn find_lapsed(pool: Pool, latest_dates: Map<Text, time.Date>, days: Days) -> List<Lapsed> {
  claim lists_just_the_silent(result, pool, latest_dates, days)

  var lapsed = List<Lapsed>()
  for drive, need in pool.needs {
    invariant every row in lapsed { pool.needs.get(row.drive) == row.prediction }
    invariant every other: Drive {
      lapsed.count(row => row.drive == other)
        == Int(not _rest.has(other) and is_silent(other, pool, latest_dates, days))
    }

    if has_lapsed(need, latest_dates[drive.site], days) {
      lapsed.push(Lapsed { drive, prediction: need })
    }
  }

  lapsed.sorted_by(row => (row.drive.site[..], row.drive.name[..]))
}

spec fn is_silent(drive: Drive, pool: Pool, latest_dates: Map<Text, time.Date>, days: Int) -> Bool {
  pool.needs.get(drive) is some(:predicted(on, horizon))
    and horizon > 0
    and latest_dates.get(drive.site) is some(latest)
    and on.day_number() + days < latest.day_number()
}

// Each prediction that's too old for its own site is listed once, as it stood, and nothing else is.
spec fn lists_just_the_silent(
  rows: [Lapsed],
  pool: Pool,
  latest_dates: Map<Text, time.Date>,
  days: Int,
) -> Bool {
  (every row in rows { pool.needs.get(row.drive) == row.prediction }) and every drive: Drive {
    rows.count(row => row.drive == drive) == Int(is_silent(drive, pool, latest_dates, days))
  }
}

// Withdraws the lapsed predictions in order of site and drive, and returns them in that order.
pub fn withdraw_lapsed(
  edit pool: Pool,
  latest_dates: Map<Text, time.Date>,
  days: Days,
) -> List<Lapsed> {
  spec was = old pool
  claim lists_just_the_silent(result, was, latest_dates, days)

  // Those are withdrawn, and every other drive keeps its need and any spare that it had.
  claim every drive: Drive {
    pool.needs.get(drive)
      == if result.any(row => row.drive == drive) { none } else { was.needs.get(drive) }
  }

  claim every drive, _ in was.reserved {
    result.any(row => row.drive == drive) or pool.spare_for(drive) == was.spare_for(drive)
  }

  // However long it's silent, a drive that has failed or is due at once loses nothing.
  claim every drive, need in was.needs {
    if need is :failed(_) | :predicted(_, 0) {
      pool.needs.get(drive) == need
        and (not was.reserved.has(drive) or pool.spare_for(drive) == was.spare_for(drive))
    }
  }

  lapsed = find_lapsed(pool, latest_dates, days)
  for at, Lapsed { drive, .. } in lapsed {
    invariant identical(pool.spares, was.spares)
    invariant every other: Drive {
      pool.needs.get(other)
        == if lapsed[..at].any(row => row.drive == other) { none } else { was.needs.get(other) }
    }

    invariant every holder, spare in was.reserved {
      not pool.needs.has(holder) or pool.reserved.get(holder) == spare
    }

    _ = pool.apply(Event { date: latest_dates[drive.site], drive, need: none })
  }

  lapsed
}
