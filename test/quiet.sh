#!/bin/sh
# Runs the built program, $PROGRAM, on a year of trouble in which jobs are seldom due. Each run takes
# seconds, however often leaders and rules change.
set -eu

# Prints these events on each of the first 28 days of every month. Each starts with a time of day.
daily() {
  for month in $(seq -w 1 12); do
    for day in $(seq -w 1 28); do
      for event; do echo "2027-$month-$day $event"; done
    done
  done
}

# Runs ten jobs with this schedule through the events on standard input, and checks how many fire.
check() {
  {
    echo "nodes a b c"
    for job in $(seq 10); do echo "2027-01-01 00:00 job j$job all $2"; done
    cat
    echo "2028-01-01 00:00 end"
  } > scenario

  timeout 60 "$PROGRAM" scenario > out || { echo "$1: exit code $?, where 124 is too slow"; exit 1; }
  test "$(grep -c '^2027.* fired' out)" = "$3"
  tail -1 out | grep -q "^$3 due times: .* 0 skipped, 0 pending$"
}

echo "2027-01-01 00:00 lose 50%" | check "a poor network" @monthly 120
daily "12:00 crash leader" "12:10 recover all" | check "failovers" @yearly 10
daily "12:00 policy j1 latest" "13:00 policy j1 all" | check "changes of policy" @yearly 10

# February has five Mondays about once in 28 years.
check "a schedule that isn't due for years" "0 0 * 2 1#5" 0 < /dev/null
