#!/bin/sh
# Runs the built program, $PROGRAM, on many changes and failovers. Each run takes seconds.
set -eu
. "$(dirname "$0")/events"

# Runs the events on standard input until $2, and compares the summary with $3.
check() {
  scenario "$2" > in
  timeout 60 "$PROGRAM" in > out || { echo "$1: exit code $?, where 124 is too slow"; exit 1; }
  echo "$3" > expected
  tail -1 out | diff expected -
}

{
  at 0 "job tick all * * * * *"
  every 600 $year 600 "crash leader"
  every 720 $year 600 "recover all"
} | check "failovers" $year "525,600 due times: 525,600 fired, 0 fired late, 0 skipped, 0 pending"

{
  every 0 300 1 "job j%d all 0 2 * * *"
  every 300 $((30 * day)) 288 "policy j%d skip"
} | check "many jobs" $((30 * day)) "9,000 due times: 9,000 fired, 0 fired late, 0 skipped, 0 pending"

{
  at 0 "job nightly all 0 2 * * *"
  at 60 "crash all"
  every 600 $year 600 "policy nightly skip" "policy nightly all"
  at $((year - 300)) "recover all"
} | check "a long outage" $year "365 due times: 0 fired, 365 fired late, 0 skipped, 0 pending"

{
  at 0 "job nightly all 0 2 * * *"
  every 1 40001 1 "policy nightly skip" "policy nightly all"
} | check "a line a second" $((2 * day)) "2 due times: 2 fired, 0 fired late, 0 skipped, 0 pending"
