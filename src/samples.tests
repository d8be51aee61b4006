// Values that several modules' tests use.
import zone
import ./job { Policy, Rule }
import ./minutes { Minute }

pub const every_ten_minutes = "*/10 * * * *"

pub fn rule(job: Str, from: Minute, policy: Policy, schedule: Str = every_ten_minutes) -> Rule {
  Rule { job, from, policy, schedule: zone.parse_cron(schedule) catch _ { panic("a bad sample") } }
}
