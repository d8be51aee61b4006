#!/bin/sh
# Runs the built program, $PROGRAM, on many changes and failovers. Each run takes seconds.
set -eu
. "$(dirname "$0")/helpers"

# Runs the events on standard input until $2, and compares the summary with $3.
check() {
  scenario "$2" > in
  run "$1"
  echo "$3" > expected
  tail -1 out | diff expected -
}

{
  at 0 "job tick all * * * * *"
  every 600 $year 600 "crash leader"
  every 720 $year 600 "recover all"
} | check "failovers" $year "525,600 due times: 525,600 fired, 0 fired late, 0 skipped, 0 pending"

# Each of 300 jobs gets a line a day, and those are spread evenly over the day.
for job in $(seq 0 299); do
  at "$job" "job j$job all 0 2 * * *"
  every $((300 + job * day / 300)) $((30 * day)) $day "policy j$job skip"
done | check "many jobs" $((30 * day)) "9,000 due times: 9,000 fired, 0 fired late, 0 skipped, 0 pending"

{
  at 0 "job nightly all 0 2 * * *"
  at 60 "crash all"
  every 600 $year 600 "policy nightly skip" "policy nightly all"
  at $((year - 300)) "recover all"
} | check "a long outage" $year "365 due times: 0 fired, 365 fired late, 0 skipped, 0 pending"

{
  at 0 "job nightly all 0 2 * * *"
  every 1 40001 1 "policy nightly skip" "policy nightly all"
} | check "a line a second" $((2 * day)) "2 due times: 2 fired, 0 fired late, 0 skipped, 0 pending"
