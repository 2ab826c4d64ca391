#!/bin/sh
# Shows that the built program, $PROGRAM, notices a pipe that stops partway through a count.
set -eu

printf 'site,serial,capacity_gb,interface\nams,S1,4000,sata\n' > spares.csv

# Runs it on a log that ends with these bytes, after several reads' worth of whole lines.
run_ending_in() {
  awk -v end="$1" 'BEGIN {
    print "date,drive,capacity_gb,interface,status,reallocated,errors"
    for (n = 0; n < 10000; n++) print "2027-01-05,a,4000,sata,ok,0,70"
    printf "2027-01-06,a,4000,sata,ok,0,%s", end
  }' | "$PROGRAM" spares.csv ams=/dev/stdin > report 2> message
}

run_ending_in '80\n'
grep -q 'predicted 2 days from 2027-01-06  S1' report

code=0
run_ending_in 8 || code=$?
[ "$code" = 1 ]
[ ! -s report ]
grep -q ':10002: the last line has no line ending' message
