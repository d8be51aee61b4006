// Values that several modules' tests use.
import ./job { Policy, Rule }
import ./minutes { Minute }
import ./schedule { Schedule }

pub const every_ten_minutes = "*/10 * * * *"

pub fn rule(job: Str, from: Minute, policy: Policy, schedule: Str = every_ten_minutes) -> Rule {
  Rule { job, from, policy, schedule: Schedule.parse(schedule) catch _ { panic("a bad sample") } }
}
