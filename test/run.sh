#!/bin/sh
# Runs the built program, $PROGRAM, with its Rust module, on real files.
set -eu

printf 'tail\nN1\nN2\n' > fleet.csv
printf 'tail,hours\nN1,900\nN2,300\n' > hours.csv
printf 'tail,date,hours,result\nN1,2020-01-05,850,clean\n' > results.csv
plan() { "$PROGRAM" fleet.csv hours.csv results.csv --percent 10 "$@"; }

plan --date 2020-02-01 > out
test "$(tail -n +9 out)" = 'N2         300.00  never           most hours since inspection'

echo 'N2,2020-01-20,290,finding' >> results.csv
plan --date 2020-02-01 > out
grep -qx 'Inspect 2 aircraft:' out

# The planning date is the local one. These zones are 26 hours apart, so their dates always differ.
for zone in EAST-14 WEST+12; do
  export TZ=$zone
  before=$(date +%F)
  plan > out
  grep -q -e "starting $before" -e "starting $(date +%F)" out
done
