# spare-pool

This command helps a storage team get spare drives onto the shelf before drives fail. It reads every
site's health logs at once, predicts failures from rising counts, and reserves a spare for each.
Then it prints the reservations, the shortfalls and what to order. It changes no file, and keeps
nothing between runs.

## Running it
Build it, and give it the list of spares and then the logs:

    stet build
    tmp/main sample/spares.csv sample/logs/*.csv

```
Reservations:
SITE  DRIVE  GB    INTERFACE  STATUS                            SPARE   FROM
lon   bay-7  4000  sata       failed on 2027-01-06              SP-201  fra
ams   bay-1  4000  sata       predicted 6 days from 2027-01-05  SP-101  ams

Shortfalls (uncovered drives):
SITE  DRIVE  GB    INTERFACE  STATUS
fra   bay-1  4000  sata       predicted 45 days from 2027-01-04

To order:
SITE  GB    INTERFACE  COUNT
fra   4000  sata       1

Spares: 3 on hand, 2 reserved, 1 free
```

Here lon's drive failed when no spare that fits was free, so it took the one that fra's drive had.

The exit code is 0 for a report, even one with shortfalls. It's 1 for a file that's unreadable or
invalid, which gives no report, 2 for a wrong command line, and 3 if the report couldn't be written.

## How it decides
- **A drive is predicted to fail** if, at the last week's rate, it will reach 100 errors or 200
  reallocated sectors within 90 days. Each later reading revises the prediction or withdraws it.
- **A drive that's at or past a limit** is predicted to fail in 0 days, whatever its rate.
- **A spare fits** a drive of the same *kind*, which means the same capacity and interface. It comes
  from the drive's own site if one is free there, and otherwise from the first by name that has one.
- **A failed drive** that finds no spare free takes the one whose drive is predicted to fail last. A
  prediction never takes another's spare, however soon it's due.
- **A released spare** goes to the most urgent uncovered drive that it fits. Failures come first,
  and then the drive that's due earliest.
- **All the sites' lines count in order of date,** so the same files always give the same report.

[NOTES.md](NOTES.md) has the finer rules, such as how rates are worked out and ties are settled.

## The files
Every file is CSV with a header. The list of spares has a line for each spare on hand. Take a spare
off it once it's fitted, or it may be offered to another drive.

    site,serial,capacity_gb,interface
    ams,SP-101,4000,sata

A log has one site's readings, in order of date.

    date,drive,capacity_gb,interface,errors,reallocated,status
    2027-01-02,bay-1,4000,sata,10,0,ok

The two counts are running totals, which only an `ok` line needs. The status is `ok`, `failed` or
`removed`. A failed drive needs a spare until it's logged as `removed`, whatever its other lines
say. A line that changes any drive's kind before its removal is refused.

A `failed` or `removed` line may leave the capacity blank or 0, or the interface blank. It then has
the one from the drive's earlier lines, since any removal. With no such line, a failure is refused,
and a removal counts only for its date.

A log that's given by a plain path has to be called `SITE.csv`, with `.csv` in any case. Name any
other as `SITE=PATH`, such as `ams=health.log`. An argument is split at its first `=` unless a `/`
comes before that, so `./a=b.csv` is a plain path.

Give a site's logs oldest first, as in `dec/ams.csv jan/ams.csv` or `ams=ams.csv.1 ams=ams.csv`. A
plain one has to begin after the date on which the site's earlier logs end, and a named one may
begin on it.

## Options
Each option can be given once, with or without the others. A count in their files is from 1 to
10,000, and may be for a site that has no logs or spares. Neither `--orders` nor `--minimum` changes
a reservation, which drives are shortfalls, or the totals.

**`--orders FILE`** lists the deliveries still to come, which the report shows under "On order". No
two can have the same order, site, kind and date.

    order,site,capacity_gb,interface,count,arrives
    PO-1,fra,4000,sata,2,2027-01-09

A delivery is *overdue* if it was to arrive before the latest date on any site's log line. Each
shortfall, most urgent first, is matched with a spare of its kind from the first of these that has
one:
1. deliveries to its own site that aren't overdue, and arrive by the day that it failed or is due
   to;
2. any others that aren't overdue;
3. overdue ones.

Within each, it takes the earliest, then its own site's, and then the first by site and order. A
matched drive adds nothing to "To order", even if its spare is marked late or overdue. A match
reserves nothing, so the next run may match another drive. **When a delivery arrives, move it to the
list of spares,** since it counts twice if it's in both files.

**`--minimum FILE`** says how many free spares each site should have, with at most one line for a
site and kind. "Below minimum" lists each site that has fewer free.

    site,capacity_gb,interface,count
    ams,4000,sata,2

A site's *stock* is just its free spares and its unmatched ones on order. Spares can be moved, so
"To order" gains only what the whole fleet's stock lacks of a kind. Those spares go one at a time to
the site that's then furthest below its minimum, with ties by name.

**`--lapse DAYS`** takes a whole number from 1 to 365. It's for drives that were pulled and never
logged as `removed`, which otherwise keep their predictions for good. A prediction lapses if its
drive's latest line is more than DAYS days before its own site's latest. A failure never lapses, and
nor does a drive at or past a limit. After every line has counted, the lapsed predictions are
withdrawn by site and then drive, and listed under "Lapsed". The rest of the report is worked out
from what's left.

## What's proved
Each proof covers one step of the work, given that step's input. They're about calls that return: an
overflow or a bad index that the compiler can't rule out would end the command with exit 101.

- **The pool.** No spare is reserved for two drives, or for one that it doesn't fit, and the free
  and reserved spares add up to those that were read. No drive goes without while a spare that fits
  is free, and no failed drive does while a prediction holds one. A withdrawal releases its spare in
  the same step. Otherwise a drive loses its spare only to a failure that found none free, and is
  then uncovered. The spare that's chosen, taken or passed on is as "How it decides" says.
- **Log lines.** A line gives the pool an update, with its drive's kind, just when the drive newly
  fails, is predicted to, or stops needing a spare. A failed drive stays failed until it's removed,
  and any other whose line is at or past a limit is due that day. A line is refused as a
  contradiction just when its date goes back, or its drive's kind has changed or is needed and
  unknown. Given a count's rate, its horizon is the first day on which it would reach its limit.
- **Reading.** No line is swallowed by a quoted cell on an earlier one. A site's logs are read
  before it waits for any other site. No report is written once a problem has been found in a log.
- **Deliveries.** Only shortfalls are matched, each with the best spare of its kind that's left, and
  no delivery with more drives than its count. None goes unmatched while a spare of its kind does.
- **What to order.** Of each kind, it's just what the shortfalls and the minimums still lack, so
  once that's on order, nothing more is asked for. Given how far each site is below its minimum,
  each spare for the minimums goes to a site that's then furthest below, and takes none past its
  minimum.
- **Lapses.** Given each site's latest date, just the predictions that are too old, and aren't for 0
  days, are withdrawn and listed. Every other drive keeps its need and its spare.
- **The rows.** Each drive in need is listed once, as a reservation with its own spare or as a
  shortfall. Each site and kind with unmatched shortfalls has one row to order, with a spare for
  each.

## What's only tested
- Reading the files and the command line is only tested. That includes which site a log belongs to,
  the logs' latest dates, and refusing a log that's cut short, rotated or given twice.
- So is working out the rates. For a drive below both limits, whether and when it's predicted to
  fail isn't proved.
- So is handing each step's answer to the next. That includes that the pool hears of each update
  once and in order, whichever site is read fastest, and that a prediction has its drive's latest
  date.
- So are the ties between drives and between sites' minimums, and the order of matches and lapses.
- So are each site's own stock and its share of "To order", the rows of "On order" and "Below
  minimum", and the report's order and text.

The tests compare the whole command with a slow model on generated files, and simulate scans with
reordered tasks and a failing disk. `stet prove` checks the proofs, and `stet test --scripts` runs
the tests.

## Limits
- A quoted cell has to close on its own line, so a note can't span lines and a ditto mark is
  refused.
- A log whose last reading has no line ending is refused as half written, unless its last column is
  `status`. The other files need no last line ending, so one that's cut short may be believed.
- A dated path like `ams-2027-01-05.csv` is a site of its own, so give it as
  `ams=ams-2027-01-05.csv`.
- Two sites' logs with one file name pass for one site's, if they aren't named and the second begins
  after the first ends.
- A file that's given as a log twice is refused, by any path or link, but a copy counts as another
  log.
- A row of "To order" that's over 10,000 has to go into `--orders` as several deliveries.
- With more sites than the program may have files open, a run can be refused with exit 1. Raise the
  limit with `ulimit -n`.

A log that's added to during a run is read as far as it went when its turn came. If one is replaced
or gets shorter, the report is on what it held before, or else the log is refused and the command
can be run again. These rotations can't be noticed:
- The rotation is half done when the run begins, as when a log is copied and not yet cut back.
- The log is written over and ends up no shorter, with its old first and last 4 KB still in place.
  That includes a log that had only its header.
- The log is written over, or deleted and made again, and ends up no shorter, all before its site's
  reading begins. That's just after the spares and the options' files are read.

Six million lines from 200 sites, with 5,000 spares, take about 4 seconds and 300 MB. More drives in
need cost more: 41,000 with 10,000 spares take 24 seconds, and six million lines that are all past a
limit take 1.3 GB. Lapses are slowest when every drive lapses, and 50,000 then take 90 seconds.
