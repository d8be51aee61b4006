#!/bin/sh
# Runs the built program, $PROGRAM, on a year of jobs that go by local time.
set -eu

{
  echo "nodes a b c"
  echo "2027-01-01 00:00 job fixed all 0-59 0-23 * * * in Europe/Berlin"
  echo "2027-01-01 00:00 job hourly all @hourly in Europe/Berlin"
  echo "2027-01-01 00:00 job nightly all 30 2 * * * in America/New_York"
  echo "2027-01-01 00:00 job roaming all 30 2 * * * in Europe/Berlin"
  for month in $(seq -w 1 12); do
    for day in $(seq -w 1 28); do
      echo "2027-$month-$day 03:00 zone roaming America/Los_Angeles"
      echo "2027-$month-$day 18:00 zone roaming Asia/Tokyo"
      echo "2027-$month-$day 20:00 zone roaming Europe/Berlin"
    done
  done
  echo "2028-01-01 00:00 end"
} > scenario

timeout 60 "$PROGRAM" scenario > out
fired() { grep -c " $1 .* fired" out; }

# `fixed` is due in every minute but those of the repeated hour. No night is lost or run twice.
test "$(fired fixed)" = $((365 * 1440 - 60))
test "$(fired hourly)" = $((365 * 24))
test "$(fired nightly)" = 365
test "$(fired roaming)" = 365
