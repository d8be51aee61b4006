// Schedules name whole minutes, so the calendar counts time in those.
import time

const ms_per_minute = 60_000
const minutes_per_400_years = 146_097 * 24 * 60

pub const earliest = time.min_millis / ms_per_minute - 1
const latest = time.max_millis / ms_per_minute + 1

// No zone is as much as a day from UTC.
pub const max_offset = 24 * 60

// A minute, counted from 1970 in UTC. This covers the years 0 to 9999 and one minute on each side,
// so that every time in those years has a minute before it and a minute after it.
pub type Minute = Int where earliest <= it <= latest

// How many minutes a zone's clock is ahead of UTC.
pub type Offset = Int where -max_offset <= it <= max_offset

// A minute as a zone's clock shows it, counted from the start of 1970 on that clock.
pub type LocalMinute = Int where earliest - max_offset <= it <= latest + max_offset

// When a minute starts, in microseconds since 1970. Claims use this to check the rounding below.
pub spec fn in_micros(minute: Int) -> Int { minute * 60_000_000 }

// The minute that a clock shows at `moment`.
pub fn containing(moment: Moment) -> Minute {
  claim in_micros(result) <= moment.micros() < in_micros(result + 1)

  moment.ms().floor_div(ms_per_minute)
}

// The first minute that starts at `moment` or later.
pub fn first_from(moment: Moment) -> Minute {
  claim in_micros(result - 1) < moment.micros() <= in_micros(result)

  containing(moment - 1us) + 1
}

pub fn start(minute: Minute) -> Moment {
  claim result.micros() == in_micros(minute)

  Moment.from_ms(minute * ms_per_minute)
}

// The libraries' dates end with the year 9999, which a zone's clock can pass. Dates and weekdays
// repeat every 400 years, so this returns a moment at which UTC shows the same but for the year,
// and how many years to add to that.
pub fn look_alike(local: LocalMinute) -> (Moment, Int) {
  (start(local.floor_mod(minutes_per_400_years)), 400 * local.floor_div(minutes_per_400_years))
}

test "a moment is rounded to a minute, on both sides of 1970" {
  minute: Minute = each(-2, 0, 30_000_000)
  expect containing(start(minute)) == minute
  expect containing(start(minute) + 1m - 1us) == minute
  expect first_from(start(minute)) == minute
  expect first_from(start(minute) + 1us) == minute + 1
}
