// A recurring schedule, written as for cron and read in UTC.
import zone
import ./minutes { Minute }

const utc = zone.Zone.new_utc()

pub type Schedule { cron: zone.Cron }

// A Cron has no `==`, which comparing two logs needs.
pub Schedule is Equal {
  fn equals(self, other: Schedule) -> Bool { @cron.text() == other.cron.text() }
}

pub fn Schedule.parse(text: Str) -> Schedule { Schedule { cron: zone.parse_cron(text) } }

// Returns true for a schedule such as 30 February. The calendar repeats every 400 years, so it
// doesn't matter where the search starts.
pub fn Schedule.is_never_due(self) -> Bool { @cron.next(utc, Moment.epoch()) is none }

pub fn Schedule.is_due(self, minute: Minute) -> Bool {
  @cron.fires_exactly_at(utc, minutes.start(minute))
}
