# spare-pool

Gets spare drives onto the shelf before drives fail. It reads every site's health logs at once,
predicts failures from rising counts, reserves a spare for each, and prints the reservations, the
shortfalls and what to order. It only reads its files, and keeps nothing between runs.

    stet build
    tmp/main sample/spares.csv sample/logs/*.csv

```
Reservations:
SITE  DRIVE  GB    INTERFACE  STATUS                            SPARE   FROM
lon   bay-7  4000  sata       failed on 2027-01-06              SP-201  fra
ams   bay-1  4000  sata       predicted 6 days from 2027-01-05  SP-101  ams

Shortfalls (uncovered drives):
SITE  DRIVE  GB    INTERFACE  STATUS
fra   bay-1  4000  sata       predicted 45 days from 2027-01-04

To order:
SITE  GB    INTERFACE  COUNT
fra   4000  sata       1

Spares: 3 on hand, 2 reserved, 1 free
```

Here lon's drive failed with no spare free, and took the one that fra's drive had. The free spare
is an NVMe drive, whose prediction was withdrawn.

## Input
The first file lists the spares on hand, and the rest are logs. All are CSV with a header.

    site,serial,capacity_gb,interface
    ams,SP-101,4000,sata

A log is named after its site, as in `ams.csv`, and its lines are in order of date. A site can have
several, such as `december/ams.csv january/ams.csv`, given oldest first.

    date,drive,capacity_gb,interface,errors,reallocated,status
    2027-01-02,bay-1,4000,sata,10,0,ok

`errors` and `reallocated` are the drive's running totals. `status` is `ok`, `failed`, or `removed`
once the drive is out of service and needs no spare. Only an `ok` line needs the two counts.

The exit code is 0 for a report, even one with shortfalls, 1 for a file that's unreadable or invalid,
2 for a wrong command line and 3 if the report couldn't be written. Bad input gives no report.

## How it decides
- **A prediction** is made when, at the last week's rate, a drive will reach 100 errors or 200
  reallocated sectors within 90 days. Each later reading revises the horizon or withdraws it.
- **A spare** has to have the drive's capacity and interface. It comes from the drive's own site if
  one is free there, and otherwise from another.
- **A failure** that finds no spare free takes the one whose drive is predicted to fail last.
- **A released spare** goes to the most urgent uncovered drive that it fits: failures first, and then
  the earliest due.
- **The sites' lines count in order of date,** so the same files always give the same report.

Six million lines from 200 sites, with 5,000 spares, take about 7 seconds and 250 MB. Finding a spare
searches the pool, so that grows to 30 seconds with 10,000 spares and 37,000 drives in need.

## What's proved, and what's tested
Proved of the pool, after any sequence of predictions, withdrawals and failures:
- No spare is reserved for two drives, or for a drive of another capacity or interface.
- The free and the reserved spares add up to those on hand.
- A withdrawal releases the drive's spare in the same step, and takes nobody else's.
- A drive loses its spare only to an actual failure, when no free spare fits. The loser is a
  prediction, none that holds such a spare is further off, and it's then among the shortfalls.
- No drive goes without while a spare that fits is free, and no failed drive goes without while a
  prediction holds one that fits.

It's also proved that the orders count one spare for each shortfall, by site and kind, and that a
horizon is the first day on which a given rate reaches the limit.

Only tested: reading the files (including refusing a serial that's listed twice), working out the
rate, turning lines into predictions and withdrawals, preferring a drive's own site, and the report's
text. So is the concurrency. Simulated scans check the pool at every step, with tasks reordered and
disks failing, and the scanners' replies are checked against a sequential model.
