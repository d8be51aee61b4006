// Values that several modules' tests use.
import zone
import ./job { JobId, Policy, Rule }
import ./minutes { Minute }
import ./schedule { Schedule }
import ./time_zone { TimeZone }

pub const backup: JobId = 0
pub const digest: JobId = 1

pub const every_ten_minutes = "*/10 * * * *"

pub fn rule(job: JobId, from: Minute, policy: Policy, schedule: Str = every_ten_minutes) -> Rule {
  Rule {
    job,
    from,
    policy,
    schedule: Schedule.parse(schedule) catch _ { panic("a bad sample") },
    zone: TimeZone.utc(),
    starts_afresh: true,
  }
}

pub fn zone_named(name: Str) -> TimeZone { TimeZone.find(name) else panic("a bad sample") }

// Reads a date and a time, such as 2027-03-01 02:00.
pub fn minute_at(text: Str) -> Minute {
  minutes.containing(zone.parse("%F %R %z", "{text} +0000")?.moment() else panic("a bad sample"))
}
