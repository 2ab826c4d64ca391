# spare-pool

Gets spare drives onto the shelf before drives fail. It reads every site's health logs at once,
predicts failures from rising counts, reserves a spare for each, and prints the reservations, the
shortfalls and what to order. It can also count what's already on order, keep a minimum on each
site's shelf, and let a silent drive's prediction lapse. It only reads its files, and keeps nothing
between runs.

    stet build
    tmp/main sample/spares.csv sample/logs/*.csv

```
Reservations:
SITE  DRIVE  GB    INTERFACE  STATUS                            SPARE   FROM
lon   bay-7  4000  sata       failed on 2027-01-06              SP-201  fra
ams   bay-1  4000  sata       predicted 6 days from 2027-01-05  SP-101  ams

Shortfalls (uncovered drives):
SITE  DRIVE  GB    INTERFACE  STATUS
fra   bay-1  4000  sata       predicted 45 days from 2027-01-04

To order:
SITE  GB    INTERFACE  COUNT
fra   4000  sata       1

Spares: 3 on hand, 2 reserved, 1 free
```

Here lon's drive failed with no spare free, and took the one that fra's drive had. The free spare
is an NVMe drive, whose prediction was withdrawn.

## Input
The first file lists the spares on hand, and the rest are logs. All are CSV with a header.

    site,serial,capacity_gb,interface
    ams,SP-101,4000,sata

In every file, a quoted cell has to close on the line where it opens. So a note can't span lines,
and a ditto mark (`"`) is refused.

Take a spare off this list once you've fitted it. A failed drive needs a spare until its log says
that it was removed, and a spare that's still listed then is offered to another drive.

A log's lines are in order of date.

    date,drive,capacity_gb,interface,errors,reallocated,status
    2027-01-02,bay-1,4000,sata,10,0,ok

`errors` and `reallocated` are the drive's running totals. `status` is `ok`, `failed`, or `removed`
once the drive is out of service and needs no spare. Only an `ok` line needs the two counts.

A dead drive often can't give its size. So on a `failed` or `removed` line, a blank or 0 capacity,
or a blank interface, means the one on the drive's earlier lines, since any removal. A value that's
given still has to match. If there's no such earlier line, a `failed` line that leaves one out is
bad input, and a `removed` line counts only for its date.

A log whose last reading has no line ending is refused, since it may be half written. The exception
is one whose last column is `status`, where a cut can't pass for a whole line.

There are two ways to say which site a log belongs to:
- **`SITE=PATH`,** as in `ams=ams/health.csv`, whatever the file is called. An argument has this
  form if it has an `=` before any `/`, and is split at its first `=`. So `./a=b.csv` is a plain
  path.
- **A plain path,** whose file has to be called `SITE.csv`, with `.csv` in any case.

A site can have several logs, in either form, given oldest first: `dec/ams.csv jan/ams.csv`, or
`ams=ams.csv.1 ams=ams.csv`. One that's given by a plain path has to begin on a later date than any
line of the site's earlier logs. A named one may begin on the date that the one before ended.

Giving one file as a log twice is bad input, by any path or link and for any sites. That leaves
these limits:
- **Dated logs have to be named.** A plain path like `ams-2027-01-05.csv` is a site of its own, so
  its counts aren't compared with the next day's. Give it as `ams=ams-2027-01-05.csv`.
- A copy of a log counts as another log.
- Two sites' logs with one file name, where the second begins after the first ends, pass for one
  site's unless they're named.

If a log is replaced or gets shorter during a run, as when it's rotated, the report is on what it
held before, or else the log is named as bad input, and the command can be run again. A log that's
only added to is read as far as it went when its turn came. These rotations can't be noticed:
- One that's half done when the run begins, such as a log that's been copied and not yet cut back.
- A log that's written over, and ends up no shorter, with the first and last 4 KB of what it had
  still in place. So one that had only its header passes for one that was added to.
- A log that's written over, or deleted and made again, and ends up no shorter, all before its
  site's reading begins. That's just after the spares and the options' files are read.

The exit code is 0 for a report, even one with shortfalls, 1 for a file that's unreadable or invalid,
2 for a wrong command line and 3 if the report couldn't be written. Bad input gives no report.

## Orders and minimums
These options can be used alone or together, and each only once. Neither changes a reservation,
which drives are shortfalls, or the totals. Their files are read like the list of spares, and need
no last line ending. A count is from 1 to 10,000, and a site needs no logs or spares. A *kind* is a
capacity and interface.

**`--orders FILE`** lists the deliveries still to come. No two can have the same order, site, kind
and date.

    order,site,capacity_gb,interface,count,arrives
    PO-1,fra,4000,sata,2,2027-01-09

A delivery is *overdue* if it was to arrive before the latest date on any log line, and it still
counts. Each shortfall, most urgent first, is matched with the first there is of these spares of its
kind:
1. one for its own site that isn't overdue, and arrives by the day that the drive failed or is
   predicted to;
2. any other that isn't overdue;
3. an overdue one.

Within each, it takes the earliest date, then its own site, and then the first by site and order.
The shortfalls' ORDER, AT and ARRIVES show the match, and whether it's overdue or late. A matched
drive adds nothing to "To order", even if its spare is late. "On order" lists every delivery.

**A match is only a forecast.** It reserves nothing, and the next run may match another drive.
**When a delivery arrives, move it to the list of spares.** If it's left in this file too, it's
counted twice.

Once you've added what "To order" says to this file, the report says "To order: none". A row of more
than 10,000 has to go in as several deliveries, with different dates or orders.

**`--minimum FILE`** says how many free spares each site should have, with at most one line for a
site and kind.

    site,capacity_gb,interface,count
    ams,4000,sata,2

A site's *stock* is its free spares and its unmatched ones on order. Spares can be moved, so "To
order" only gains what the whole fleet lacks of a kind: the sum of the minimums, less the stock at
all sites. Those spares go one at a time to the site that's then furthest below its minimum, with
ties by name. "Below minimum" lists each site that has fewer free than its minimum, even if nothing
has to be bought for it.

## Drives that go silent
A drive that's pulled, and never logged as `removed`, keeps its last prediction for good. With
**`--lapse DAYS`**, a prediction lapses if its drive's latest line is more than DAYS days before the
latest date in its own site's logs. So a site whose logs are merely late loses nothing. DAYS is a
whole number from 1 to 365, and can be given once, with or without the other options.

    tmp/main --lapse 14 sample/spares.csv sample/logs/*.csv

**A failure never lapses, and nor does a drive whose latest line is at or past a limit.** Those stay
reservations or shortfalls however long they're silent, so log them as `removed` once they're pulled.

After every log line has counted, the lapsed predictions are withdrawn one at a time, by site and
then drive, and each one's spare is released as for any other withdrawal. The rest of the report,
with the matches and minimums, is worked out from what's left. "Lapsed" comes after the shortfalls,
and lists them in that order, so that their bays can be checked.

## How it decides
- **A prediction** is made when, at the last week's rate, a drive will reach 100 errors or 200
  reallocated sectors within 90 days. Each later reading revises the horizon or withdraws it.
- **A count that's at or past its limit** predicts failure in 0 days, whether it's rising, flat or
  has just fallen, and even on the drive's first line. That's a prediction like any other,
  except that it never lapses.
- **A spare** has to have the drive's capacity and interface. It comes from the drive's own site if
  one is free there, and otherwise from another.
- **A failure** that finds no spare free takes the one whose drive is predicted to fail last.
- **A released spare** goes to the most urgent uncovered drive that it fits: failures first, and then
  the earliest due.
- **The sites' lines count in order of date,** so the same files always give the same report.

Six million lines from 200 sites, with 5,000 spares, take about 4 seconds and 290 MB. With 10,000
spares and 41,000 drives in need, that grows to 24 seconds and 490 MB. Finding a spare searches the
pool, and each line that predicts a failure is kept in memory until the pool has had it. If all six
million are past a limit, they take 15 seconds and 1.3 GB.

With 100,000 shortfalls at 2,000 sites, matching 100,000 deliveries adds 4 seconds and 100 MB, and
100,000 minimums of 10,000 add 1 second and 50 MB.

A released spare searches the drives in need for its next holder, whether its drive lapsed or was
removed. With 100,000 in need, 10,000 lapses add 2 seconds. At worst, every drive lapses and the
spares pass from one to the next: 20,000 then take 11 seconds, and 50,000 take 90.

A year of daily logs for 10 sites, 3,650 in all, takes a tenth of a second, named or plain. For
that, package.stet lets the program read any file. It opens only those that it's given, and can
change none.

## What's proved, and what's tested
Each proof covers one step of the work, and starts from what that step is given. Handing one step's
answer to the next is only tested. That includes that the pool hears of each prediction, withdrawal
and failure once and in order, and that the options' files and dates reach the rules below.

**Proved of the pool,** after any sequence of predictions, withdrawals and failures:
- No spare is reserved for two drives, or for a drive of another capacity or interface. No serial is
  in the pool twice.
- The free and the reserved spares add up to those that were read, which never change.
- A withdrawal releases the drive's spare in the same step, and takes nobody else's. If another
  drive gets that spare, no drive of its kind that's still waiting is more urgent.
- Otherwise a drive loses its spare only to an actual failure, when no free spare fits. Of the
  predicted drives with a spare that fits, the one that's due last loses it, and is then uncovered.
- No drive goes without while a spare that fits is free, and no failed drive goes without while a
  prediction holds one that fits.
- A free spare comes from the drive's own site if one there fits, and else from the first by name.

The choice between two equally urgent drives is only tested.

**Proved of every file:** no line is read while a quoted cell from an earlier line is still open.

**Proved of a site's log lines,** once they've been read from the file:
- A line gives an update for the pool just when its drive newly fails, is predicted to, or stops
  needing a spare. The update has that line's drive and date. Its capacity and interface are the
  line's, or where the line leaves one out, those of the drive's earlier lines since any removal.
- A failed drive stays failed until it's removed.
- A line is refused as contradicting the earlier ones just when its date goes back, its drive's
  capacity or interface has changed, or it isn't a removal and leaves out one that they don't give.
- An `ok` line with at least 100 errors or 200 reallocated sectors gives a prediction of 0 days from
  its date, unless the drive has already failed.
- Given a count's rate, its horizon is the first day on which it would reach its limit.
- A site's logs are read to their end before it waits for any other site.

Working out the rates is only tested. So for a drive that's below both limits, whether it's
predicted to fail, and when, isn't proved.

**Proved of orders and minimums:**
- No delivery is matched with more drives than its count, or with a drive of another kind.
- Only shortfalls are matched, and none goes unmatched while a spare of its kind does.
- Given the day that a drive is due and the logs' latest date, it gets the best spare that's left by
  the rules above.
- Of each kind, "To order" adds up to just what the shortfalls and the minimums still lack. Once
  that much more is on order, for any sites and dates, it's empty.
- Given how far each site is below its minimum, each spare that's bought for the minimums goes to a
  site that's then furthest below, and takes none past its minimum.

That the most urgent drive is matched first, and that a tie between sites goes by name, are only
tested. So are each site's own stock, that its share goes in its own row of "To order", and the rows
of "On order" and "Below minimum".

**Proved of `--lapse`,** given each site's latest date:
- A prediction lapses just when it's dated more than DAYS days before that, and isn't for 0 days. So
  no failure lapses, and no drive that's at or past a limit.
- Each lapsed prediction is withdrawn, and listed once.
- Every other drive keeps its need, and the very spare that it had. The pool's rules still hold.

The order of the withdrawals is only tested, and so is that a prediction's date is still that of its
drive's latest line when the logs end.

**Proved of the report's rows:**
- Each drive in need is listed once, as a reservation with its own spare or as a shortfall. Orders
  and minimums can't change which.
- Each site and kind with unmatched shortfalls has one row in "To order", with a spare for each.
- No report is written once a problem has been found in a log.

The rows' order, and turning them and the totals into text, are only tested.

**Only tested,** besides those: reading the files and the command line, which site a log belongs to,
finding the logs' latest dates, refusing a log that's cut short, rotated or given twice, and that
the same files give the same report whichever site is read fastest.
- The whole command is compared with a slow model that shares none of its logic, on generated spares
  and logs. Those have removals, several logs for a site, dead drives that give no size, and bays
  that get another kind of drive. It's run with every combination of the options, on generated
  deliveries and minimums.
- On such files, "To order" is added to the deliveries and has to come back empty, and orders and
  minimums have to leave the reservations, the shortfalls and the totals alone. `--lapse` has to
  leave every other drive its spare, and keep each drive that has failed or is past a limit.
- Generated command lines mix plain, rotated and named logs. Each site's failed drive has to be
  listed once, unless the rules above refuse the logs. Others reach a few files by many paths and
  links, and have to be refused at the first repeat.
- A site's logs are rotated in several ways, at each file operation of a run. The report has to be
  on what they held, or name a log, apart from the limits above.
- Generated files of all four sorts have quotes in their notes, and have to give a row for each line
  or be refused at the right one. Generated lines leave out capacities and interfaces in every way.
- Generated logs are cut at every byte after the header, and have to give whole readings or be
  refused.
- Simulated scans of such logs check the pool at every step, with tasks reordered and a sample of the
  ways that the disk can fail. Every update has to arrive once and in order, unless its site's
  problem is reported.
- Concurrent scanners' replies are checked against a sequential model.
- Scripts run the built program on named pipes, on logs that are rotated meanwhile, on 3,650 named
  logs, and on a million lines with 50,000 deliveries or 3,000 lapses.

The proofs are about calls that return. An overflow or a bad index that the compiler can't rule out
is checked at run time, and would end the command with 101.
