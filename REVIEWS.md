# Reviews

## 2027-01-07, of f9f3a60

### Bugs

**1. A one-day log that's given twice drops a failing drive from the report, with no warning.**
`spares.csv` has one spare, `ams,S1,4000,sata`, and the logs are:

    # old
    date,drive,capacity_gb,interface,errors,reallocated,status
    2027-01-01,bay-1,4000,sata,0,0,ok

    # new
    date,drive,capacity_gb,interface,errors,reallocated,status
    2027-01-08,bay-1,4000,sata,0,100,ok
    2027-01-08,bay-1,4000,sata,0,101,ok

    tmp/main spares.csv ams=old ams=new ams=new

- **Right:** a refusal, as for a plain path that's given twice, or else the report for
  `ams=old ams=new`, where bay-1 is "predicted 7 days from 2027-01-08" and holds S1. The drive gained
  101 sectors in a week, and its count never fell.
- **Seen:** exit 0, with no reservation, no shortfall and "To order: none". It's the same if the last
  argument is `ams=current`, a link to `new`. With errors of 0, 80 and 81 in place of those sectors,
  the drive stays listed, but its horizon goes from 2 days to 19.

The rules let a named log begin on the date that the one before ended, and call every fall a reset.
Neither seems meant to let one file count twice.

**2. A year of daily logs takes minutes if they're named.** The input is 10 sites with 365 logs
each, of one reading each, given oldest first as `s0=day/2026-01-01/s0.csv` and so on.
- **Right:** a second or so. The same 3,650 files take 0.07 s as plain paths. A user whose logs are
  rotated to names like `ams-2026-01-01.csv` can only give them as `SITE=PATH`.
- **Seen:** the same report, after 150 s. The first 1,000 take 4 s, and 2,000 take 24 s. README.md
  warns of this, but its figures stop at 2,000 and 16 s.

### For the owner to decide
Each of these was seen, and all but the last two are as README.md or NOTES.md says.
- **`--lapse` doesn't free the spare of a silent drive that's at or past a limit.** One that last
  showed 100 errors a year ago kept the only spare, and wasn't under "Lapsed". A live drive that was
  due in 1 day went without, and had one ordered. The ticket exempts only failures, and these are
  likely drives to be pulled. It's the open question in NOTES.md.
- **One misdated line lapses its site's predictions.** With `--lapse 14`, a last line that had 2072
  for 2027 freed the spare of a drive that was due in 1 day. That drive is shown under "Lapsed".
- **A small fall ends a prediction.** A drive whose errors went 60, 90, 89 isn't in the report.
- **Two sites can pass for one.** With `x/h.csv y/h.csv`, where drive `a` fails a day later in the
  second, one failure is listed.
- **A delivery counts however overdue it is.** One that was seven years overdue was matched with a
  failed drive, and left "To order: none". It's marked as overdue.
- **A list that's cut short is believed.** A list of spares that ended in `4000,sa` left a failed
  sata drive uncovered, and had a spare ordered.
- **Many lapses are slow.** 20,000 take 11 s, against 0.08 s without `--lapse`.
- **One file can be given for two sites.** `ams.csv fra=ams.csv` lists its drive at both.
- **There can't be more large logs than open files.** With a hard limit of 1,024, 1,100 sites of 9,000
  lines each gave exit 1, and a message that says to raise the limit.

### What else was tried, and held
- 10,000 random fleets, with every mix of the options, ties, resets, gaps, removals and split logs,
  against a model written for this review. Every row agreed.
- Odd CSV: a byte-order mark, CR LF, spaces, blank and repeated columns, quoted newlines, control
  characters, bad UTF-8, the years 0000 and 9999, and the largest counts. Each was read rightly or
  refused, with no panic.
- Logs with and without a last line ending, at sizes around each power of two from 4 KB to 128 KB.
- Links, a folder, swapped arguments, bad values for `--lapse`, a full output disk, and 600 named pipes
  that were filled from last to first.
- 5,000 small sites took 3 s, and a year of 50,000 drives (18 million lines) took 18 s.

## 2027-01-07, second review, of 932c689

This looked where the first didn't: at files that change during a run, slow sites, and ordinary
content that's read wrongly. The first review's two bugs haven't been fixed, and weren't tried again.

### Bugs

**1. A log that's rotated during a run is skipped, and its failed drive is left out with no warning.**
`spares.csv` has one spare, `ams,S1,4000,sata`. The logs are named as in README.md:

    h=date,drive,capacity_gb,interface,errors,reallocated,status
    { echo $h; seq -f '2027-01-05,bay-%.0f,4000,sata,0,0,ok' 1000000; } > ams.csv.1
    { echo $h; echo 2027-01-06,bay-1,4000,sata,,,failed; } > ams.csv
    tmp/main spares.csv ams=ams.csv.1 ams=ams.csv &
    sleep 0.1; mv ams.csv.1 ams.csv.2; mv ams.csv ams.csv.1; echo $h > ams.csv; wait $!

- **Right:** bay-1 is "failed on 2027-01-06" and holds S1, which is what the same command says both
  before and after the rotation. Exit 1 would also do, as for a log that's emptied while it's read.
- **Seen:** exit 0, with no reservation, no shortfall and "To order: none", in 6 runs of 6. Nothing
  in the site's newest log counted. It's the same with `cp ams.csv ams.csv.1` for the second `mv`.

The rotation has to come during the run, as it may if both are nightly jobs, and the next run is
right. With 20 more large sites, a rotation 3 s into a run of 7 s still lost the drive.

### For the owner to decide
Each of these was seen, with exit 0 unless it says otherwise. None breaks a stated rule.
- **Dated logs that are given as plain paths become a site each.** With `ams-2027-01-05.csv
  ams-2027-01-06.csv`, a drive whose errors went from 60 to 90 isn't in the report, and nothing hints
  at why. Given as `ams=…`, it's due in 1 day.
- **Ditto marks hide lines.** If two lines have just `"` in an extra column of notes, all that's
  between the marks is one cell, as CSV has it. A failed drive on the second line wasn't listed. A
  list of three spares was counted as two in the same way.
- **A drive that stops just short of the limits loses its spare.** One that jumped to 99 errors and
  199 sectors, and still had those 8 days later, isn't in the report.
- **A site that has stopped logging looks healthy.** A log that ended seven years before another
  site's, or that has only a header, gets no mention, even with `--lapse`.
- **A failed drive's spare can be at another site while one at its own is held for that site.** fra's
  failed drive had the spare at ams, and ams's predicted drive had the one at fra.
- **A spare that's "commented out" still counts.** `#ams,S1,4000,sata` was reserved, from site `#ams`.
- **A no-break space makes another kind.** A spare whose interface ended in one stayed free, while a
  failed drive went without and had one ordered.
- **A dead drive that reports a capacity of 0 stops the whole report,** with exit 1. So does a
  `removed` line with no capacity, or a note such as `3.5" WD` in a column that's otherwise ignored.

### What else was tried, and held
- A log that was deleted, touched or replaced by a rename while it was read gave the report for the
  log as it was opened, and so did one that was added to. One that was emptied or rewritten in place
  was refused.
- A pipe that was silent for 130 s while 5,000 sites waited, pipes fed a byte at a time, a file that
  was slow to open, a small site beside ten large ones, and signals during a scan.
- `/dev/stdin`, `<(…)`, a closed output, the report piped back in, `--orders=FILE`, options among the
  logs, and two dozen odd paths after `SITE=`, including ones that aren't UTF-8.
- CR alone, UTF-16, NUL padding, a log joined to itself, short and long rows, a line of 20 MB, and
  other ways to write numbers, dates and statuses. Each was read rightly or refused, with no panic.
- 40,000 sites took 0.5 s, and 5,000 with a prediction on each day of a year took 4 s. A year of
  50,000 drives, with bursts of errors, failures, replacements and 10,000 spares, took 13 s.
