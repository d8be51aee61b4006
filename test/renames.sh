#!/bin/sh
# Runs the built program, $PROGRAM, on a year in which two jobs swap names every ten minutes.
set -eu

# Both jobs are due every five minutes, and their policies tell them apart.
{
  echo "nodes a b c"
  echo "2027-01-01 00:00 job blue all */5 * * * *"
  echo "2027-01-01 00:00 job green skip */5 * * * *"
  for month in $(seq -w 1 12); do
    for day in $(seq -w 1 28); do
      for hour in $(seq -w 0 23); do
        for minute in 00 10 20 30 40 50; do
          for names in "blue spare" "green blue" "spare green"; do
            echo "2027-$month-$day $hour:$minute rename $names"
          done
        done
      done
    done
  done
  echo "2028-01-01 00:00 end"
} > scenario

timeout 60 "$PROGRAM" scenario > out
rows() { grep -c "$1 .*fired" out; }

# The first job is green after each odd swap, which is for half of each month's first 28 days.
green=$((12 * 28 * 288 / 2))
test "$(rows ':[024][05]  green  all')" = $green
test "$(rows 'green  all')" = $green
test "$(rows 'blue   skip')" = $green
test "$(rows 'blue   all')" = $((365 * 288 - green))
test "$(rows 'green  skip')" = $((365 * 288 - green))

# The rows are in order of time and name, and no two have the same.
grep '^2027' out | cut -c 1-23 | LC_ALL=C sort -cu
