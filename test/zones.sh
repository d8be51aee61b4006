#!/bin/sh
# Runs the built program, $PROGRAM, on a year of jobs that go by local time.
set -eu
. "$(dirname "$0")/helpers"

{
  at 0 "job fixed all 0-59 0-23 * * * in Europe/Berlin"
  at 0 "job hourly all @hourly in Europe/Berlin"
  at 0 "job nightly all 30 2 * * * in America/New_York"
  at 0 "job roaming all 30 2 * * * in Europe/Berlin"

  # It stays put on the last day, when going to Tokyo would reach a night of the next year.
  every $((3 * hour)) $((year - day)) $day "zone roaming America/Los_Angeles"
  every $((18 * hour)) $((year - day)) $day "zone roaming Asia/Tokyo"
  every $((20 * hour)) $((year - day)) $day "zone roaming Europe/Berlin"
} | scenario $year > in

run "zones"
fired() { grep -c " $1 .* fired" out; }

# `fixed` is due in every minute but those of the repeated hour. No night is lost or run twice.
test "$(fired fixed)" = $((365 * 1440 - 60))
test "$(fired hourly)" = $((365 * 24))
test "$(fired nightly)" = 365
test "$(fired roaming)" = 365
