#!/bin/sh
# Runs the built program, $PROGRAM, on a year in which two jobs swap names every ten minutes.
set -eu
. "$(dirname "$0")/helpers"

# The swaps stop a month before the end, to show that the last names stay.
swapping_days=336

# Both jobs are due every five minutes, and their policies tell them apart.
{
  at 0 "job blue all */5 * * * *"
  at 0 "job green skip */5 * * * *"
  for names in "blue spare" "green blue" "spare green"; do
    every 0 $((swapping_days * day)) 600 "rename $names"
  done
} | scenario $year > in

run "renames"
rows() { grep -c "$1 .*fired" out; }

# The first job is green after each odd swap, which is for half of the time that they go on.
green=$((swapping_days * 288 / 2))
test "$(rows ':[024][05]  green  all')" = $green
test "$(rows 'green  all')" = $green
test "$(rows 'blue   skip')" = $green
test "$(rows 'blue   all')" = $((365 * 288 - green))
test "$(rows 'green  skip')" = $((365 * 288 - green))

# The rows are in order of time and name, and no two have the same.
grep '^2027' out | cut -c 1-23 | LC_ALL=C sort -cu
