#!/bin/sh
# Plans for far more aircraft than any airline has: 50,000, with 500,000 results.
set -eu

awk 'BEGIN {
  print "tail" > "fleet.csv"
  print "tail,hours" > "hours.csv"
  print "tail,date,hours,result" > "results.csv"
  for (n = 1; n <= 50000; n++) {
    print "N" n > "fleet.csv"
    printf "N%d,%.2f\n", n, 10000 + n / 100 > "hours.csv"
    for (year = 1; year <= 10; year++)
      printf "N%d,%d-%02d-%02d,%d,clean\n", n, 2015 + year, n % 12 + 1, n % 28 + 1, year * 1000 > "results.csv"
  }
}'
plan() { "$PROGRAM" fleet.csv hours.csv results.csv --percent 12.5 --date 2027-01-07 "$@" > out; }

echo 'N7,2020-12-31,5000,finding' >> results.csv
plan
grep -q 'fleet cleared on 2021-12-28' out
grep -q '^N50000 .* most hours since inspection$' out
test "$(grep -c '^N[0-9]' out)" = 6250

echo 'N7,2026-06-01,10000.05,finding' >> results.csv
plan
test "$(grep '^N[0-9]' out | cut -d' ' -f1 | sort -u | wc -l)" -eq 50000

expect_refusal() {
  status=0
  plan 2> error || status=$?
  test $status = 1
  test ! -s out
  grep -qF "$1" error
}

echo 'N50000,2026-01-01,9999,clean' >> results.csv
expect_refusal "10000.00 on 2025-09-21 (line 500001) to 9999.00 on 2026-01-01 (line 500004)"

# Only the very last result is too recent for the hours flown since.
sed '$s/2026-01-01,9999/2027-01-01,10000/' results.csv > recent.csv
mv recent.csv results.csv
expect_refusal "24 a day, from 10000.00 on 2027-01-01 (line 500004) to 10500.00 now"

# One aircraft has all of the results, newest first. Comparing every pair would take far too long.
awk 'BEGIN {
  print "tail,date,hours,result"
  for (n = 499999; n >= 0; n--) printf "N1,%d-01-01,%.2f,clean\n", 1975 + int(n / 10000), n / 100
}' > results.csv
plan
echo 'N1,2025-01-01,4999.98,clean' >> results.csv
expect_refusal "4999.99 on 2024-01-01 (line 2) to 4999.98 on 2025-01-01 (line 500002)"

# By intervals, aircraft join on thousands of days and there's a finding on each, but none is clean.
awk 'BEGIN {
  print "tail,joined" > "fleet.csv"
  print "tail,date,hours,result" > "results.csv"
  for (n = 1; n <= 50000; n++) {
    printf "N%d,%d-%02d-%02d\n", n, 2016 + n % 11, int(n / 11) % 12 + 1, int(n / 132) % 28 + 1 > "fleet.csv"
    for (year = 1; year <= 10; year++)
      printf "N%d,%d-%02d-%02d,%d,finding\n", n, 2014 + year, n % 12 + 1, int(n / 12) % 28 + 1, year * 1000 > "results.csv"
  }
}'
plan --start 2026-01-01 --days 730
test "$(grep -c '^N[0-9].* OVERDUE ' out)" = "$(grep -c ',20\(1.\|2[0-5]\)-' fleet.csv)"
grep -qx 'Inspect 50000 aircraft:' out

# With no findings, half of the fleet is done, and only the highest-time aircraft is left.
awk -F, -v OFS=, 'NR > 1 { $4 = "clean" } 1
  END { for (n = 1; n <= 25000; n++) print "N" n, "2026-12-01", 10000, "clean" }' results.csv > clean.csv
mv clean.csv results.csv
plan --start 2026-01-01 --days 730
grep -qx 'Done in this interval: 25000 aircraft' out
grep -qx 'Inspect 1 aircraft:' out
grep -q '^N50000 .* 2027-12-31  most hours since inspection$' out

# All but the 100 aircraft with the fewest hours are away. Those 100 are listed, and others make up
# the shortfall, from the most hours down.
set -- $(awk 'BEGIN { for (n = 101; n <= 50000; n++) print "--away=n" n }')
head -n 500001 results.csv > clean.csv
mv clean.csv results.csv
for intervals in '' '--start 2026-01-01 --days 730'; do
  plan $intervals "$@"
  test "$(grep '^Away: N1000, N10000, ' out | wc -w)" -eq 49901
  test "$(grep '^N[0-9]' out | cut -d' ' -f1)" = "$({ seq 50000 -1 43851; seq 100 -1 1; } | sed 's/^/N/')"
done
