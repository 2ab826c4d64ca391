#!/bin/sh
# Runs the built program, $PROGRAM, on a million lines from 500 sites, with too few spares.
set -eu

# Each site has 4 spares and 200 drives, of two capacities. Drives 0 to 9 get worse every day,
# drives 10 to 19 get worse once and recover, and drives 20 and 21 fail.
mkdir logs
awk 'BEGIN {
  print "site,serial,capacity_gb,interface" > "spares.csv"
  for (site = 0; site < 500; site++) {
    for (n = 0; n < 4; n++)
      printf "site%d,S%d-%d,%d,sata\n", site, site, n, 4000 * (1 + n % 2) > "spares.csv"
    file = "logs/site" site ".csv"
    print "date,drive,capacity_gb,interface,errors,reallocated,status" > file
    for (day = 1; day <= 10; day++) for (drive = 0; drive < 200; drive++) {
      errors = drive < 10 ? day * (2 + drive) : (drive < 20 && day > 1 ? 30 : 0)
      status = (drive == 20 || drive == 21) && day >= 5 ? "failed" : "ok"
      printf "2027-01-%02d,d%d,%d,sata,%d,0,%s\n", day, drive, 4000 * (1 + drive % 2), errors, status > file
    }
    close(file)
  }
}'

"$PROGRAM" spares.csv logs/*.csv > report

check() { [ "$2" = "$3" ] || { echo "$1: expected $3, but got $2"; exit 1; }; }
rows_of() { sed -n "/^$1/,/^\$/p" report | grep '^site'; }
count() { awk 'END { print NR }'; }

check totals "$(tail -n 1 report)" 'Spares: 2000 on hand, 2000 reserved, 0 free'
check reservations "$(rows_of Reservations | count)" 2000
check 'different spares' "$(rows_of Reservations | awk '{ print $(NF - 1) }' | sort -u | count)" 2000
check 'covered failures' "$(rows_of Reservations | grep failed | count)" 1000
check shortfalls "$(rows_of Shortfalls | count)" 4000
check 'spares to order' "$(rows_of 'To order' | awk '{ n += $4 } END { print n }')" 4000

"$PROGRAM" spares.csv $(ls -r logs/*.csv) | cmp - report

# A named log's path isn't a whole argument, so the program's limits allow it in another way.
"$PROGRAM" spares.csv $(ls logs | sed 's|\(.*\)\.csv|\1=logs/&|') | cmp - report
