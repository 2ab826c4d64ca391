#!/bin/sh
# Shows that the built program, $PROGRAM, reads its sites at once and takes their lines by date.
set -eu

header=date,drive,capacity_gb,interface,errors,reallocated,status
printf 'site,serial,capacity_gb,interface\nams,S1,4000,sata\n' > spares.csv
mkfifo ams.csv fra.csv lon.csv

timeout 30 "$PROGRAM" spares.csv ams.csv fra.csv lon.csv > report &
program=$!

# The pipes are filled from last to first, so reading them in turn would never end. The earliest
# failure arrives last, and still gets the only spare.
write_log() {
  printf '%s\n%s,a,4000,sata,,,failed\n' "$header" "$2" | timeout 30 tee "$1.csv" > /dev/null
}
write_log lon 2027-01-03
write_log fra 2027-01-02
write_log ams 2027-01-01
wait "$program"

cat > expected <<END
Reservations:
SITE  DRIVE  GB    INTERFACE  STATUS                SPARE  FROM
ams   a      4000  sata       failed on 2027-01-01  S1     ams

Shortfalls (uncovered drives):
SITE  DRIVE  GB    INTERFACE  STATUS
fra   a      4000  sata       failed on 2027-01-02
lon   a      4000  sata       failed on 2027-01-03

To order:
SITE  GB    INTERFACE  COUNT
fra   4000  sata       1
lon   4000  sata       1

Spares: 1 on hand, 1 reserved, 0 free
END
diff expected report
