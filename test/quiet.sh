#!/bin/sh
# Runs the built program, $PROGRAM, on a year of trouble in which jobs are seldom due. Each run takes
# seconds, however often leaders and rules change.
set -eu
. "$(dirname "$0")/helpers"

# Runs ten jobs with this schedule through the events on standard input, and checks how many fire.
check() {
  {
    for job in $(seq 10); do at 0 "job j$job all $2"; done
    cat
  } | scenario $year > in

  run "$1"
  test "$(grep -c '^2027.* fired' out)" = "$3"
  tail -1 out | grep -q "^$3 due times: .* 0 skipped, 0 pending$"
}

at 0 "lose 50%" | check "a poor network" @monthly 120

{
  every $((12 * hour)) $year $day "crash leader"
  every $((12 * hour + 600)) $year $day "recover all"
} | check "failovers" @yearly 10

{
  every $((12 * hour)) $year $day "policy j1 latest"
  every $((13 * hour)) $year $day "policy j1 all"
} | check "changes of policy" @yearly 10

# February has five Mondays about once in 28 years.
check "a schedule that isn't due for years" "0 0 * 2 1#5" 0 < /dev/null
