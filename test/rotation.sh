#!/bin/sh
# Shows that the built program, $PROGRAM, notices a log that's rotated before its turn comes.
set -eu

header=date,drive,capacity_gb,interface,errors,reallocated,status
printf 'site,serial,capacity_gb,interface\nams,S1,4000,sata\n' > spares.csv
mkfifo older

# Runs a command while the site's older log, which has far more than a pipe holds, is being read.
run_during() {
  printf '%s\n2027-01-06,bay-1,4000,sata,,,failed\n' $header > ams.csv
  timeout 30 "$PROGRAM" spares.csv ams=older ams=ams.csv > report 2> message &
  program=$!
  { echo $header; seq -f '2027-01-05,bay-%.0f,4000,sata,0,0,ok' 100000; "$1"; } > older
  code=0
  wait $program || code=$?
}

rename() { mv ams.csv ams.csv.1; echo $header > ams.csv; }
copy_and_cut() { cp ams.csv ams.csv.1; echo $header > ams.csv; }
add_healthy() { seq -f '2027-01-07,bay-%.0f,4000,sata,0,0,ok' 2 9 >> ams.csv; }
cut_and_refill() { copy_and_cut; add_healthy; }
remove_and_refill() { rm ams.csv; echo $header > ams.csv; add_healthy; }

for rotation in rename copy_and_cut cut_and_refill remove_and_refill; do
  run_during $rotation
  [ $code = 1 ] || { echo "$rotation: expected exit 1, but got $code"; exit 1; }
  [ ! -s report ]
  grep -q '^spare-pool: ams.csv: the log was replaced or cut short during the run$' message
done

add_failure() { echo 2027-01-07,bay-2,4000,sata,,,failed >> ams.csv; }
run_during add_failure
[ $code = 0 ]
[ "$(grep -c 'failed on' report)" = 2 ]
