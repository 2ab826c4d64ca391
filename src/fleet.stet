// Follows one site's drives through its log, and says when their need for a spare changes.
import time
import ./drives { Drive, Event, Gigabytes, Horizon, Kind, Need }
import ./trend { Count, Trend }

const error_limit = 100
const reallocated_limit = 200

pub type Health = working(errors: Count, reallocated: Count) | failed | removed
pub data Reading { date: time.Date, drive: Text, kind: GivenKind, health: Health }

// As much of its drive's kind as a line gives. The rest is as on the drive's earlier lines.
pub data GivenKind { capacity_gb: Gigabytes?, interface: Text? }

fn GivenKind.whole(self) -> Kind? {
  Kind { capacity_gb: try @capacity_gb, interface: try @interface }
}

fn GivenKind.check_against(self, known: Kind) {
  fits = (@capacity_gb is none or @capacity_gb == known.capacity_gb)
    and (@interface is none or @interface == known.interface)
  if not fits { fail Contradiction.kind_changed }
}

// A reading that doesn't fit with the earlier ones.
pub table Contradiction | message: Str {
  out_of_order          | "the date is earlier than the one before it"
  kind_changed          | "the drive's capacity or interface has changed, but it was never removed"
  kind_unknown          | "the drive's capacity or interface is missing, and no earlier line gives it"
}

type Stage = healthy | predicted | failed
type History { kind: Kind, errors: Trend, reallocated: Trend, stage: Stage = :healthy }

pub type Fleet {
  site: Text,
  drives: Map<Text, History> = Map(),
  pub readonly last_date: time.Date? = none,
}

pub fn Fleet.new(site: Str) -> Fleet { Fleet { site } }

spec fn Fleet.stage_of(self, name: Text) -> Stage { @drives.get(name)?.stage else :healthy }

// Takes the next reading. Returns none if it changes nothing for the pool.
pub fn Fleet.observe(edit self, reading: Reading) -> Event? {
  spec was = old @stage_of(reading.drive)

  // What the line gives, or else what the drive's earlier lines did.
  spec known = (old @drives).get(reading.drive)?.kind
  spec capacity_gb = reading.kind.capacity_gb else known?.capacity_gb
  spec interface = reading.kind.interface else known?.interface

  // A reading is refused just when its date goes back, its drive is known as another kind, or it
  // isn't a removal and its drive's kind can't be told.
  claim fails
    == (((old @last_date) is some(last) and reading.date < last)
      or (known is some(kind) and (capacity_gb != kind.capacity_gb or interface != kind.interface))
      or (reading.health is not :removed and (capacity_gb is none or interface is none)))

  // The next reading is checked against this one, even if the drive is healthy.
  claim if succeeds { @last_date == reading.date }
  claim if succeeds and reading.health is not :removed {
    @drives.get(reading.drive) is some(now)
      and capacity_gb == now.kind.capacity_gb
      and interface == now.kind.interface
  }

  // A drive has failed from the line that says so until it's removed, and then it needs nothing.
  claim if succeeds {
    now = @stage_of(reading.drive)
    match reading.health {
      :removed => not @drives.has(reading.drive)
      :failed => now is :failed
      :working(_, _) => (now is :failed) == (was is :failed)
    }
  }

  // The pool hears of every change of stage and every new horizon, and of nothing else.
  claim if succeeds {
    now = @stage_of(reading.drive)
    (result is not none) == (now != was or now is :predicted)
  }

  claim if succeeds and result is some(event) {
    event.date == reading.date
      and event.drive.site == @site
      and event.drive.name == reading.drive
      and capacity_gb == event.drive.kind.capacity_gb
      and interface == event.drive.kind.interface
      and match @stage_of(reading.drive) {
        :healthy => event.need is none
        :predicted => event.need is some(:predicted(on, _)) and on == reading.date
        :failed => event.need is some(:failed(on)) and on == reading.date
      }
  }

  // A drive that's at or past a limit is due that day, whatever came before, unless it has failed.
  claim if succeeds and reading.health is :working(errors, reallocated) and was is not :failed {
    if errors >= 100 or reallocated >= 200 {
      result is some(event) and event.need == :predicted(reading.date, 0)
    }
  }

  // No other drive is touched.
  claim @site == old @site
  claim every other: Text {
    other == reading.drive or identical(@drives.get(other), (old @drives).get(other))
  }

  if @last_date is some(last) and reading.date < last { fail Contradiction.out_of_order }
  @last_date = reading.date

  match reading.health {
    :working(errors, reallocated) => @note_counts(reading, errors, reallocated)
    :failed => @note_failure(reading)
    :removed => @note_removal(reading)
  }
}

fn Fleet.note_counts(edit self, reading: Reading, errors: Count, reallocated: Count) -> Event? {
  edit history = @history_for(reading)
  was = history.stage

  // A failed drive stays failed until it's removed, whatever its counts say.
  if was is :failed { return none }

  need = history.predict(reading.date, errors, reallocated)
  if need is none and was is :healthy { return none }
  event_for(@site, reading, history.kind, need)
}

fn Fleet.note_failure(edit self, reading: Reading) -> Event? {
  edit history = @history_for(reading)
  if history.stage is :failed { return none }

  history.stage = :failed
  event_for(@site, reading, history.kind, :failed(reading.date))
}

// The removal of a drive that isn't known counts only for its date.
fn Fleet.note_removal(edit self, reading: Reading) -> Event? {
  history = try @drives.get(reading.drive)
  reading.kind.check_against(history.kind)

  had_need = history.stage is not :healthy
  event = if had_need { some(event_for(@site, reading, history.kind, none)) } else { none }
  @drives.swap_remove(reading.drive)
  event
}

// Returns the history of the reading's drive, whose kind is settled by its first line.
fn Fleet.history_for(edit self, reading: Reading) -> edit History fails Contradiction {
  if edit @drives.get(reading.drive) is some(known) {
    reading.kind.check_against(known.kind)
    return known
  }

  kind = reading.kind.whole() else fail Contradiction.kind_unknown
  @drives.get_or_insert(reading.drive, History {
    kind,
    errors: Trend.new(),
    reallocated: Trend.new(),
  })
}

fn event_for(site: Str, reading: Reading, kind: Kind, need: Need?) -> Event {
  Event { date: reading.date, drive: Drive { site, name: reading.drive, kind }, need }
}

// Whichever count will reach its limit first sets the horizon.
fn History.predict(edit self, date: time.Date, errors: Count, reallocated: Count) -> Need? {
  horizon = sooner(
    @errors.add(date, errors, error_limit),
    @reallocated.add(date, reallocated, reallocated_limit),
  )
  @stage = if horizon is none { :healthy } else { :predicted }
  :predicted(date, try horizon)
}

fn sooner(first: Horizon?, second: Horizon?) -> Horizon? {
  if first is some(a) and second is some(b) { min(a, b) } else { first else second }
}
