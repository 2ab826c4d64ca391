// Follows one site's drives through its log, and says when their need for a spare changes.
import time
import ./drives { Drive, Event, Horizon, Kind, Need }
import ./trend { Count, Trend }

const error_limit = 100
const reallocated_limit = 200

pub type Health = working(errors: Count, reallocated: Count) | failed | removed
pub data Reading { date: time.Date, drive: Text, kind: Kind, health: Health }

// A reading that doesn't fit with the earlier ones.
pub table Contradiction | message: Str {
  out_of_order          | "the date is earlier than the one before it"
  kind_changed          | "the drive's capacity or interface has changed, but it was never removed"
}

type Stage = healthy | predicted | failed
type History { kind: Kind, errors: Trend, reallocated: Trend, stage: Stage = :healthy }

pub type Fleet {
  site: Text,
  drives: Map<Text, History> = Map(),
  pub readonly last_date: time.Date? = none,
}

pub fn Fleet.new(site: Str) -> Fleet { Fleet { site } }

spec fn Fleet.stage_of(self, name: Text) -> Stage { @drives.get(name)?.stage else :healthy }

// Takes the next reading. Returns none if it changes nothing for the pool.
pub fn Fleet.observe(edit self, reading: Reading) -> Event? {
  spec was = old @stage_of(reading.drive)

  // A reading is refused just when its date goes back, or its drive is known as another kind.
  claim fails
    == (((old @last_date) is some(last) and reading.date < last)
      or ((old @drives).get(reading.drive) is some(known) and known.kind != reading.kind))

  // The next reading is checked against this one, even if the drive is healthy.
  claim if succeeds { @last_date == reading.date }
  claim if succeeds and reading.health is not :removed {
    @drives.get(reading.drive)?.kind == reading.kind
  }

  // A drive has failed from the line that says so until it's removed, and then it needs nothing.
  claim if succeeds {
    now = @stage_of(reading.drive)
    match reading.health {
      :removed => not @drives.has(reading.drive)
      :failed => now is :failed
      :working(_, _) => (now is :failed) == (was is :failed)
    }
  }

  // The pool hears of every change of stage and every new horizon, and of nothing else.
  claim if succeeds {
    now = @stage_of(reading.drive)
    (result is not none) == (now != was or now is :predicted)
  }

  claim if succeeds and result is some(event) {
    event.date == reading.date
      and event.drive == Drive { site: @site, name: reading.drive, kind: reading.kind }
      and match @stage_of(reading.drive) {
        :healthy => event.need is none
        :predicted => event.need is some(:predicted(on, _)) and on == reading.date
        :failed => event.need is some(:failed(on)) and on == reading.date
      }
  }

  // A drive that's at or past a limit is due that day, whatever came before, unless it has failed.
  claim if succeeds and reading.health is :working(errors, reallocated) and was is not :failed {
    if errors >= 100 or reallocated >= 200 {
      result is some(event) and event.need == :predicted(reading.date, 0)
    }
  }

  // No other drive is touched.
  claim @site == old @site
  claim every other: Text {
    other == reading.drive or identical(@drives.get(other), (old @drives).get(other))
  }

  Reading { date, drive: name, kind, health } = reading
  if @last_date is some(last) and date < last { fail Contradiction.out_of_order }
  @last_date = date

  edit history = @drives.get_or_insert_by(name, () => History {
    kind,
    errors: Trend.new(),
    reallocated: Trend.new(),
  })

  if history.kind != kind { fail Contradiction.kind_changed }
  had_need = history.stage is not :healthy

  need: Need? = match health {
    :removed => {
      @drives.swap_remove(name)
      none
    }
    _ if history.stage is :failed => return none
    :failed => {
      history.stage = :failed
      :failed(date)
    }
    :working(errors, reallocated) => history.predict(date, errors, reallocated)
  }

  if need is none and not had_need { return none }
  Event { date, drive: Drive { site: @site, name, kind }, need }
}

// Whichever count will reach its limit first sets the horizon.
fn History.predict(edit self, date: time.Date, errors: Count, reallocated: Count) -> Need? {
  horizon = sooner(
    @errors.add(date, errors, error_limit),
    @reallocated.add(date, reallocated, reallocated_limit),
  )
  @stage = if horizon is none { :healthy } else { :predicted }
  :predicted(date, try horizon)
}

fn sooner(first: Horizon?, second: Horizon?) -> Horizon? {
  if first is some(a) and second is some(b) { min(a, b) } else { first else second }
}
