#!/bin/sh
# Plans for far more aircraft than any airline has: 50,000, with 500,000 results.
set -eu

awk 'BEGIN {
  print "tail" > "fleet.csv"
  print "tail,hours" > "hours.csv"
  print "tail,date,hours,result" > "results.csv"
  for (n = 1; n <= 50000; n++) {
    print "N" n > "fleet.csv"
    print "N" n "," 10000 + n > "hours.csv"
    for (year = 1; year <= 10; year++)
      printf "N%d,%d-%02d-%02d,%d,clean\n", n, 2015 + year, n % 12 + 1, n % 28 + 1, year * 1000 > "results.csv"
  }
}'
plan() { "$PROGRAM" fleet.csv hours.csv results.csv --percent 12.5 --date 2027-01-07 > out; }

echo 'N7,2020-12-31,5000,finding' >> results.csv
plan
grep -q 'fleet cleared on 2021-12-28' out
grep -q '^N50000 .* most hours since inspection$' out
test "$(grep -c '^N[0-9]' out)" = 6250

echo 'N7,2026-06-01,10005,finding' >> results.csv
plan
test "$(grep '^N[0-9]' out | cut -d' ' -f1 | sort -u | wc -l)" -eq 50000
