#!/bin/sh
# Shows that the built program, $PROGRAM, is as quick with many named logs as with plain ones.
set -eu

printf 'site,serial,capacity_gb,interface\ns0,S1,4000,sata\n' > spares.csv

# A year of one-line daily logs for 10 sites, whose drives are past a limit by its end.
seq -f 'day/%.0f' 0 364 | xargs mkdir -p
awk 'BEGIN {
  for (day = 0; day < 365; day++) for (site = 0; site < 10; site++) {
    file = "day/" day "/s" site ".csv"
    print "date,drive,capacity_gb,interface,errors,reallocated,status" > file
    date = sprintf("%d-%02d-%02d", 2026 + day / 336, 1 + day / 28 % 12, 1 + day % 28)
    print date ",a,4000,sata," day ",0,ok" > file
    close(file)
    print file > "plain"
    print "s" site "=" file > "named"
  }
}'

# Either form takes a fraction of a second.
run() { timeout 15 "$PROGRAM" spares.csv $(cat "$1") || { echo "$1 logs: exit $?" >&2; exit 1; }; }

run plain > report
[ "$(grep -c 'predicted 0 days' report)" = 10 ]
run named > named_report
cmp report named_report

# It mustn't matter how they're laid out. Here each log is a link, in a folder of its own, to a file
# that's elsewhere. Nor may each one need an open file.
seq -f 'linked/%.0f' 3650 | xargs mkdir -p
number=0
while read -r file; do
  number=$((number + 1))
  ln -s "../../$file" "linked/$number/log"
  site=${file##*/}
  echo "${site%.csv}=linked/$number/log"
done < plain > scattered
(ulimit -n 100; run scattered) > named_report
cmp report named_report
