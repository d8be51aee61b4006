// When one job is due, and what becomes of each of its due times.
import ./minutes { Minute }
import ./schedule { Schedule }
import ./time_zone { TimeZone }

// What to do about the due times that an outage made a job miss.
pub type Policy = all | latest | skip

// A job's schedule, policy and zone from one minute on, until a later rule replaces them.
pub data Rule { job: Text, from: Minute, schedule: Schedule, policy: Policy, zone: TimeZone }

fn Rule.is_due(self, minute: Minute) -> Bool {
  shown = @zone.local(minute)
  if not @schedule.is_fixed_time { return @schedule.is_due(shown) }
  any local in @zone.furthest(minutes.earliest, minute - 1) + 1..shown + 1 {
    @schedule.is_due(local)
  }
}

pub type Fate = on_time | caught_up | skipped

// What became of one due time, and the policy that was in force at it.
pub data Record { job: Text, due: Minute, policy: Policy, fate: Fate }

pub fn in_force(rules: [Rule], minute: Minute) -> read Rule? {
  rules.last_where(rule => rule.from <= minute)
}

// Returns the policy in force at `minute` if the job with these rules is due then, or else none.
pub fn policy_if_due(rules: [Rule], minute: Minute) -> Policy? {
  rule = try in_force(rules, minute)
  if rule.is_due(minute) { rule.policy } else { none }
}

// The last minute before `now` and later than `after` that the job missed under the policy
// `latest`.
fn latest_missed(rules: [Rule], after: Minute, now: Minute) -> Minute? {
  claim if result is some(found) {
    after < found < now and policy_if_due(rules, found) == :latest
  }

  claim every later in (result else after) + 1..now { policy_if_due(rules, later) != :latest }

  for minute in reverse after + 1..now {
    if policy_if_due(rules, minute) == :latest { return minute }
  }

  none
}

table fate_of_missed(policy: Policy, is_latest: Bool) -> Fate {
  :all    | _     => :caught_up
  :latest | true  => :caught_up
  :latest | false => :skipped
  :skip   | _     => :skipped
}

// The spec's rule for the fate of a due time that a leader comes to at `now`.
pub spec fn follows_policy(record: Record, rules: [Rule], now: Minute) -> Bool {
  if record.due == now { return record.fate == :on_time }
  match record.policy {
    :all => record.fate == :caught_up
    :skip => record.fate == :skipped
    :latest => {
      missed_later = any later in record.due + 1..now { policy_if_due(rules, later) == :latest }
      record.fate == if missed_later { :skipped } else { :caught_up }
    }
  }
}

// Says that this is the late run for which `latest` skipped an earlier one.
pub spec fn Record.makes_up_for(self, skipped: Record) -> Bool {
  @job == skipped.job and @due > skipped.due and @policy == :latest and @fate == :caught_up
}

// Decides the fate of each of a job's due times that's later than `after`, up to and including
// `now`.
pub fn settle(job: Str, rules: [Rule], after: Minute, now: Minute) -> List<Record> {
  // No due time is recorded twice.
  claim every j in 0..result.size {
    every i in 0..j { result[i].due < result[j].due }
  }

  // No due time is left out.
  claim every minute in after + 1..now + 1 {
    if policy_if_due(rules, minute) is not none {
      any record in result { record.due == minute }
    }
  }

  // Each record is for a real due time, and follows the policy that was in force at it.
  claim every record in result {
    record.job == job
      and after < record.due <= now
      and policy_if_due(rules, record.due) == record.policy
      and follows_policy(record, rules, now)
  }

  // However long the outage was, `latest` never sets off a burst of runs.
  claim every a in result {
    every b in result {
      if a.policy == :latest == b.policy and a.fate == :caught_up == b.fate { a.due == b.due }
    }
  }

  // Nor does it skip them all.
  claim every record in result {
    if record.policy == :latest and record.fate == :skipped {
      any later in result { later.makes_up_for(record) }
    }
  }

  latest = latest_missed(rules, after, now)
  var records = List<Record>()
  for due in after + 1..now + 1 {
    policy = policy_if_due(rules, due) else continue
    fate: Fate = if due == now { :on_time } else { fate_of_missed(policy, latest == due) }
    records.push(Record { job, due, policy, fate })
  }

  records
}
