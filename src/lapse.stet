// Withdraws the predictions of drives that have gone silent.
import time
import ./drives { Drive, Event, Need }
import ./pool { Pool }

pub type Days = Int where 1 <= it <= 365

pub data Lapsed { drive: Drive, prediction: Need }

// `latest` is the latest date in the logs of the drive's own site. Each of a predicted drive's
// lines renews the prediction or ends it, so the prediction's date is that of its latest line.
fn has_lapsed(need: Need, latest: time.Date, days: Days) -> Bool {
  match need {
    :failed(_) => false
    // The drive is at or past a limit, so it has to stay a reservation or a shortfall.
    :predicted(_, 0) => false
    :predicted(on, _) => latest.day_number() - on.day_number() > days
  }
}

// Withdraws the lapsed predictions in order of site and drive, and returns them in that order.
pub fn withdraw_lapsed(
  edit pool: Pool,
  latest_dates: Map<Text, time.Date>,
  days: Days,
) -> List<Lapsed> {
  lapsed = pool.needs.keys()
    .filter(drive => has_lapsed(pool.needs[drive], latest_dates[drive.site], days))
    .sorted_by(drive => (drive.site[..], drive.name[..]))
    .map(drive => Lapsed { drive, prediction: pool.needs[drive] })
  for Lapsed { drive, .. } in lapsed {
    _ = pool.apply(Event { date: latest_dates[drive.site], drive, need: none })
  }

  lapsed
}
