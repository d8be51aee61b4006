// A recurring schedule, written as for cron. It names dates and times, on whichever clock reads it.
import zone
import ./minutes { LocalMinute }

const utc = zone.Zone.new_utc()

// The library tells whether a schedule is due by searching on to its next due time, which may be
// decades away. So it's asked about the time of day, the month and the day separately. Each of
// those comes round again soon, and the schedule is due when all three match.
pub type Schedule {
  cron: zone.Cron,
  // The answers for the time of day are kept, since they rule out most minutes.
  in_minute: List<Bool>,
  in_hour: List<Bool>,
  parts: List<zone.Cron>,            // the month, and the day
  pub readonly is_fixed_time: Bool,  // Neither its minute nor its hour begins with *.
}
  claim @in_minute.size == 60 and @in_hour.size == 24

// A Cron has no `==`, which comparing two logs needs.
pub Schedule is Equal {
  fn equals(self, other: Schedule) -> Bool { @cron.text() == other.cron.text() }
}

pub fn Schedule.parse(text: Str) -> Schedule {
  cron = zone.parse_cron(text)
  written = "{cron}"
  [minute, hour, day, month, weekday] = written.words().list() else panic("a Cron has five fields")

  // The day and the weekday stay together, since it may be enough for either of them to match.
  parts: List<zone.Cron> = [parse_part("* * * {month} *"), parse_part("* * {day} * {weekday}")]
  (by_minute, by_hour) = (parse_part("{minute} * * * *"), parse_part("* {hour} * * *"))
  Schedule {
    cron,
    in_minute: List.filled_by(60, n => by_minute.fires_exactly_at(utc, minutes.start(n))),
    in_hour: List.filled_by(24, n => by_hour.fires_exactly_at(utc, minutes.start(n * 60))),
    parts,
    is_fixed_time: not minute.starts_with("*") and not hour.starts_with("*"),
  }
}

fn parse_part(text: Str) -> zone.Cron {
  zone.parse_cron(text) catch _ { panic("each field is valid") }
}

// Returns true for a schedule such as 30 February. The calendar repeats every 400 years, so it
// doesn't matter where the search starts.
pub fn Schedule.is_never_due(self) -> Bool { @cron.next(utc, Moment.epoch()) is none }

pub fn Schedule.is_due(self, local: LocalMinute) -> Bool {
  of_day = local.floor_mod(24 * 60)
  if not @in_minute[of_day % 60] or not @in_hour[of_day / 60] { return false }
  (moment, _) = minutes.look_alike(local)
  @parts.all(part => part.fires_exactly_at(utc, moment))
}
