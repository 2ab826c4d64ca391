# Notes

## Open questions
None.

## Rules that must always hold
1. No spare is promised to two drives.
2. A drive's spare has the same capacity and interface as the drive.
3. When a prediction is withdrawn, its spare is released in the same step.
4. A failed drive takes a predicted drive's spare only if no free spare fits. It takes the one with
   the furthest horizon, and that prediction is then listed as uncovered.
5. The free and the reserved spares add up to the spares on hand.
6. No drive goes without while a spare that fits is free, and no failed drive goes without while a
   prediction holds one that fits.
7. The same files give the same report, whichever site's log is read fastest.
8. A slow site doesn't hold up the reading of another's logs.
9. Logs that are named as different sites never share a drive.
10. No report rests on a log's count that was cut short. The other files are kept by hand, and need
    no last line ending.
11. A drive whose latest line is `ok` with a count at or past a limit is always in the report, as a
    reservation or a shortfall.
12. If what "To order" says is added as a new order, with any dates, and nothing else changes, the
    report says "To order: none".
13. Neither `--orders` nor `--minimum` changes a reservation, which drives are shortfalls, or the
    line of totals.
14. No delivery is matched with more drives than its count, or with a drive of another kind.
15. `--lapse` never takes a spare from a failed drive, or from one whose prediction hasn't lapsed.
16. No line is swallowed by a cell on an earlier line.
17. No log counts twice, and no report takes a log's replacement for the log. README.md gives the
    rotations that can't be noticed.
18. A failed drive's spare matches the capacity and interface that its log gave, even if its
    `failed` line gives neither.

## Other rules
- A spare may go to another site.
- Only an actual failure takes a reserved spare. A drive that's due in 2 days can be uncovered while
  one that's due in 80 keeps the spare that it got earlier.
- The limits are 100 errors and 200 reallocated sectors, within 90 days.
- A prediction lapses only with `--lapse DAYS`, when its drive's latest line is more than DAYS days
  before the latest line of its own site. A failure never does, and nor does a drive under rule 11.
- Lapsed predictions are withdrawn after every log line has counted, one at a time, by site and then
  drive. Names are compared as text, so bay-10 comes before bay-2.
- Every fall in a count is a reset, and the rate starts again from there. So a drive whose errors go
  50, 90, 89 loses its prediction until they rise again.
- A count's rate runs from its first reading 7 days back. If that day has none, the count is taken
  to have risen evenly between the readings on either side. With less than a week of readings, it
  runs from the oldest, and less than a day counts as a day.
- A failed drive stays failed, and needs a spare, until it's removed, whatever its later lines say.
- A drive is known by its site and name. The name can be used again after a removal, and until
  then a change of capacity or interface is an error.
- On the same date, sites take turns in order of name, each with all of that day's lines.
- Of two drives that are equally urgent, the one that's first by site and then name comes first.
- A spare that has to come from another site comes from the first by name that has one free. A
  reservation isn't moved when a nearer spare comes free.
- A site can have spares and no log, as a depot does.
- An interface's case doesn't matter, and a site's, a drive's, a serial's and an order's does.
- Columns may be in any order, and extra ones are ignored. A file with no header is an error.
- A log that isn't there when the run begins is an error, even if it appears before its turn.
- A log that's given twice is found before any file is read, and only the first such is named.
- Any log line can make a delivery overdue, even a healthy drive's at another site. If the logs have
  no lines, nothing is overdue.
- What's to be ordered for a shortfall isn't part of its site's stock.
