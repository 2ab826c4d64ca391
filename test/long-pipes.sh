#!/bin/sh
# Shows that the built program, $PROGRAM, reads a site's log to its end while another's is silent.
set -eu

printf 'site,serial,capacity_gb,interface\nams,S1,4000,sata\n' > spares.csv
mkfifo ams.csv fra.csv

timeout 30 "$PROGRAM" spares.csv ams.csv fra.csv > report &
program=$!

# After its failure, each log has far more than a pipe holds. The second isn't begun until the
# first has all been taken.
write_log() {
  awk -v date="$2" 'BEGIN {
    print "date,drive,capacity_gb,interface,errors,reallocated,status"
    print date ",a,4000,sata,,,failed"
    for (drive = 0; drive < 100000; drive++) print date ",d" drive ",4000,sata,0,0,ok"
  }' | timeout 30 tee "$1.csv" > /dev/null || { echo "$1's log wasn't read to its end"; exit 1; }
}
write_log ams 2027-01-02
write_log fra 2027-01-01
wait "$program"

cat > expected <<END
Reservations:
SITE  DRIVE  GB    INTERFACE  STATUS                SPARE  FROM
fra   a      4000  sata       failed on 2027-01-01  S1     ams

Shortfalls (uncovered drives):
SITE  DRIVE  GB    INTERFACE  STATUS
ams   a      4000  sata       failed on 2027-01-02

To order:
SITE  GB    INTERFACE  COUNT
ams   4000  sata       1

Spares: 1 on hand, 1 reserved, 0 free
END
diff expected report
