#!/bin/sh
# Runs the built program, $PROGRAM, on every kind of change and failover, in several conditions. No
# event may cost more for those that came before it, so four times as many take four times as long.
set -eu
. "$(dirname "$0")/helpers"

# Each of these prints its events up to the time $1.
changes() {
  at 0 "job tick all */10 * * * *"
  at 0 "job nightly all 0 2 * * *"
  every 600 "$1" 600 "policy tick skip" "zone tick Asia/Tokyo" "job tick all */10 * * * *"
  every 630 "$1" 600 "zone nightly Europe/Berlin" "policy nightly latest" "zone nightly UTC"
}

failovers() {
  changes "$1"
  at 300 "delay 2s"
  at 300 "lose 20%"
  every 604 "$1" 600 "crash leader" "isolate leader" "crash all" "crash followers"
  every 720 "$1" 600 "recover all"
  every 720 "$1" 600 "heal"
}

outage() {
  changes "$1"
  at 60 "crash all"
  at $(($1 - 300)) "recover all"
}

stream() {
  at 0 "job nightly all 0 2 * * *"
  every 1 "$1" 1 "policy nightly skip" "policy nightly latest" "zone nightly UTC"
}

stream_and_runs() {
  stream "$1"
  at 0 "job tick all * * * * *"
  at 0 "delay 2s"
}

fast_clocks() {
  stream "$1"
  at 0 "crash c"
  at 0 "clock a 5h"
  at 0 "clock b 20h"
}

# Prints how many milliseconds of processor time the events $1 take, up to the time $2.
cost() (
  "$1" "$2" | scenario "$2" > in
  (run "$1"; times) > spent
  tail -1 out | grep -q "due time"
  tail -1 spent | awk -F '[ms]' '{ print int(($1 * 60 + $2) * 1000) }'
)

# This allows twice the fair time, and a second for noise. A cost that grew would make it 16 times.
check() {
  short=$(cost "$1" "$2")
  long=$(cost "$1" $((4 * $2)))
  echo "$1: $short ms, and $long ms for four times as many"
  test "$long" -le $((8 * short + 1000))
}

check failovers $((60 * day))
check outage $((60 * day))
check stream 20000
check stream_and_runs 20000
check fast_clocks 20000
