#!/bin/sh
# Runs the built program, $PROGRAM, on a million lines from 500 sites, with too few spares.
set -eu

# Each site has 4 spares and 200 drives, of two capacities. Drives 0 to 9 get worse every day,
# drives 10 to 19 get worse once and recover, and drives 20 and 21 fail.
mkdir logs
awk 'BEGIN {
  print "site,serial,capacity_gb,interface" > "spares.csv"
  for (site = 0; site < 500; site++) {
    for (n = 0; n < 4; n++)
      printf "site%d,S%d-%d,%d,sata\n", site, site, n, 4000 * (1 + n % 2) > "spares.csv"
    file = "logs/site" site ".csv"
    print "date,drive,capacity_gb,interface,errors,reallocated,status" > file
    for (day = 1; day <= 10; day++) for (drive = 0; drive < 200; drive++) {
      errors = drive < 10 ? day * (2 + drive) : (drive < 20 && day > 1 ? 30 : 0)
      status = (drive == 20 || drive == 21) && day >= 5 ? "failed" : "ok"
      printf "2027-01-%02d,d%d,%d,sata,%d,0,%s\n", day, drive, 4000 * (1 + drive % 2), errors, status > file
    }
    close(file)
  }
}'

"$PROGRAM" spares.csv logs/*.csv > report

check() { [ "$2" = "$3" ] || { echo "$1: expected $3, but got $2"; exit 1; }; }
rows_of() { sed -n "/^$1/,/^\$/p" report | grep '^site'; }
count() { awk 'END { print NR }'; }

check totals "$(tail -n 1 report)" 'Spares: 2000 on hand, 2000 reserved, 0 free'
check reservations "$(rows_of Reservations | count)" 2000
check 'different spares' "$(rows_of Reservations | awk '{ print $(NF - 1) }' | sort -u | count)" 2000
check 'covered failures' "$(rows_of Reservations | grep failed | count)" 1000
check shortfalls "$(rows_of Shortfalls | count)" 4000
check 'spares to order' "$(rows_of 'To order' | awk '{ n += $4 } END { print n }')" 4000

"$PROGRAM" spares.csv $(ls -r logs/*.csv) | cmp - report

# Naming the logs changes nothing.
"$PROGRAM" spares.csv $(ls logs | sed 's|\(.*\)\.csv|\1=logs/&|') | cmp - report

# Each site gets 10 deliveries of one spare for each of 10 capacities, and has the largest minimum
# of each. The fleet's drives are of the first two.
awk 'BEGIN {
  print "order,site,capacity_gb,interface,count,arrives" > "orders.csv"
  print "site,capacity_gb,interface,count" > "min.csv"
  for (site = 0; site < 500; site++) for (gb = 4000; gb <= 40000; gb += 4000) {
    printf "site%d,%d,sata,10000\n", site, gb > "min.csv"
    for (n = 0; n < 10; n++)
      printf "PO-%d,site%d,%d,sata,1,2027-01-%02d\n", n, site, gb, 1 + (site + 3 * n) % 28 > "orders.csv"
  }
}'

# An option's file can be given in either form.
plan() { "$PROGRAM" --orders=orders.csv --minimum min.csv spares.csv logs/*.csv > report; }
plan
check 'matched spares' "$(awk '/^PO-/ { n += $6 } END { print n }' report)" 4000
check 'low shelves' "$(rows_of 'Below minimum' | count)" 5000
check 'spares for the minimums' "$(rows_of 'To order' | awk '{ n += $4 } END { print n }')" \
  $((5000 * 10000 - (50000 - 4000)))

rows_of 'To order' | awk '{ printf "new,%s,%s,%s,%s,2027-02-01\n", $1, $2, $3, $4 }' >> orders.csv
plan
check 'after ordering' "$(grep '^To order' report)" 'To order: none'

# Ten days on, only drives 0 and 1 are heard from. Drives 2 to 7 lapse, and 8 and 9 are at or past a
# limit. The rest of the report has to be as if the lapsed drives were then logged as removed.
mkdir silent removed
awk 'BEGIN {
  for (site = 0; site < 500; site++) for (form = 0; form < 2; form++) {
    file = (form ? "removed" : "silent") "/site" site ".csv"
    print "date,drive,capacity_gb,interface,errors,reallocated,status" > file
    for (drive = 0; drive < 2; drive++)
      printf "2027-01-20,d%d,%d,sata,60,0,ok\n", drive, 4000 * (1 + drive % 2) > file
    if (form) for (drive = 2; drive < 8; drive++)
      printf "2027-01-21,d%d,%d,sata,,,removed\n", drive, 4000 * (1 + drive % 2) > file
    close(file)
  }
}'

"$PROGRAM" --lapse 9 spares.csv logs/*.csv silent/*.csv > report
check lapsed "$(rows_of Lapsed | count)" 3000
sed '/^Lapsed/,/^$/d' report > rest
"$PROGRAM" spares.csv logs/*.csv removed/*.csv | cmp - rest
