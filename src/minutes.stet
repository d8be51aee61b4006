// Schedules name whole minutes, so the calendar counts time in those.
import time

const ms_per_minute = 60_000

pub const earliest = time.min_millis / ms_per_minute - 1

// A minute, counted from 1970 in UTC. This covers the years 0 to 9999 and one minute on each side,
// so that every time in those years has a minute before it and a minute after it.
pub type Minute = Int where earliest <= it <= time.max_millis / ms_per_minute + 1

// When a minute starts, in microseconds since 1970. Claims use this to check the rounding below.
pub spec fn in_micros(minute: Int) -> Int { minute * 60_000_000 }

// The minute that a clock shows at `moment`.
pub fn containing(moment: Moment) -> Minute {
  claim in_micros(result) <= moment.micros() < in_micros(result + 1)

  moment.ms().floor_div(ms_per_minute)
}

// The first minute that starts at `moment` or later.
pub fn first_from(moment: Moment) -> Minute {
  claim in_micros(result - 1) < moment.micros() <= in_micros(result)

  containing(moment - 1us) + 1
}

pub fn start(minute: Minute) -> Moment {
  claim result.micros() == in_micros(minute)

  Moment.from_ms(minute * ms_per_minute)
}

test "a moment is rounded to a minute, on both sides of 1970" {
  minute: Minute = each(-2, 0, 30_000_000)
  expect containing(start(minute)) == minute
  expect containing(start(minute) + 1m - 1us) == minute
  expect first_from(start(minute)) == minute
  expect first_from(start(minute) + 1us) == minute + 1
}
