# Notes

## Open questions
None.

## Rules that must always hold
1. No spare is promised to two drives, and no delivery is matched with more drives than its count.
2. A drive only gets a spare or a delivery of the capacity and interface that its log gave, even if
   its `failed` line gives neither.
3. The free and the reserved spares add up to the spares on hand.
4. No drive goes without while a spare that fits is free, and no failed drive goes without while a
   prediction holds one that fits.
5. A failed drive takes a predicted drive's spare only if no free spare fits. It takes the one with
   the furthest horizon, and that prediction is then listed as uncovered.
6. When a prediction is withdrawn, its spare is released in the same step.
7. A drive whose latest line is `ok` with a count at or past a limit is always in the report, as a
   reservation or a shortfall.
8. `--lapse` never takes a spare from a failed drive, or from one whose prediction hasn't lapsed.
9. Neither `--orders` nor `--minimum` changes a reservation, which drives are shortfalls, or the
   line of totals.
10. If what "To order" says is added as a new order, with any dates, and nothing else changes, the
    report says "To order: none".
11. The same files give the same report, whichever site's log is read fastest.
12. A slow site doesn't hold up the reading of another's logs.
13. No log counts twice, and logs that are named as different sites never share a drive.
14. No report rests on a count that was cut short in a log, or takes a log's replacement for the
    log. README.md gives the rotations that can't be noticed.
15. No line is swallowed by a cell on an earlier line.

## Other rules
- Every fall in a count is a reset, and the rate starts again from there. So a drive whose errors go
  50, 90, 89 loses its prediction until they rise again.
- A count's rate runs from its first reading 7 days back. If that day has none, the count is taken
  to have risen evenly between the readings on either side. With less than a week of readings, it
  runs from the oldest, and less than a day counts as a day.
- A drive is known by its site and name, which another drive can have after a removal.
- On the same date, sites take turns in order of name, each with all of that day's lines.
- Of two drives that are equally urgent, the one that's first by site and then name comes first.
- Names are compared as text, so bay-10 comes before bay-2. An interface's case doesn't matter, and
  a site's, a drive's, a serial's and an order's does.
- A reservation isn't moved when a nearer spare comes free.
- A site can have spares and no log, as a depot does.
- Columns may be in any order, and extra ones are ignored. A file with no header is an error.
- A log that isn't there when the run begins is an error, even if it appears before its turn.
- A log that's given twice is found before any file is read, and only the first such is named.
- If the logs have no lines, no delivery is overdue.
