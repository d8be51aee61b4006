// A job's rules, and what becomes of each of its due times.
import ./minutes { Minute }
import ./schedule { Schedule }
import ./time_zone { TimeZone }
import ./timeline { Timeline }

// Jobs are numbered from 0, in the order in which they're added.
pub type JobId = Size

// What to do about the due times that an outage made a job miss.
pub type Policy = all | latest | skip

// A job's schedule, policy and zone from one minute on, until a later rule replaces them.
pub data Rule {
  job: JobId,
  from: Minute,
  schedule: Schedule,
  policy: Policy,
  zone: TimeZone,
  starts_afresh: Bool,  // A `job` line forgets how far the job's clock has been.
}

pub type Fate = on_time | caught_up | skipped

// What became of one due time, and the policy that was in force at it.
pub data Record { job: JobId, due: Minute, policy: Policy, fate: Fate }

// The last minute before `now` and later than `after` that the job missed under the policy
// `latest`.
fn latest_missed(timeline: Timeline, after: Minute, now: Minute) -> Minute? {
  claim if result is some(found) {
    after < found < now and timeline.policy_if_due(found) == :latest
  }

  claim every later in (result else after) + 1..now { timeline.policy_if_due(later) != :latest }

  for minute in reverse after + 1..now {
    if timeline.policy_if_due(minute) == :latest { return minute }
  }

  none
}

table fate_of_missed(policy: Policy, is_latest: Bool) -> Fate {
  :all    | _     => :caught_up
  :latest | true  => :caught_up
  :latest | false => :skipped
  :skip   | _     => :skipped
}

// The spec's rule for the fate of a due time that a leader comes to at `now`.
pub spec fn follows_policy(record: Record, timeline: Timeline, now: Minute) -> Bool {
  if record.due == now { return record.fate == :on_time }
  match record.policy {
    :all => record.fate == :caught_up
    :skip => record.fate == :skipped
    :latest => {
      missed_later = any later in record.due + 1..now { timeline.policy_if_due(later) == :latest }
      record.fate == if missed_later { :skipped } else { :caught_up }
    }
  }
}

// Says that this is the late run for which `latest` skipped an earlier one.
pub spec fn Record.makes_up_for(self, skipped: Record) -> Bool {
  @job == skipped.job and @due > skipped.due and @policy == :latest and @fate == :caught_up
}

// Decides the fate of each of a job's due times that's later than `after`, up to and including
// `now`.
pub fn settle(job: JobId, timeline: Timeline, after: Minute, now: Minute) -> List<Record> {
  // No due time is recorded twice.
  claim every j in 0..result.size {
    every i in 0..j { result[i].due < result[j].due }
  }

  // No due time is left out.
  claim every minute in after + 1..now + 1 {
    if timeline.policy_if_due(minute) is not none {
      any record in result { record.due == minute }
    }
  }

  // Each record is for a real due time, and follows the policy that was in force at it.
  claim every record in result {
    record.job == job
      and after < record.due <= now
      and timeline.policy_if_due(record.due) == record.policy
      and follows_policy(record, timeline, now)
  }

  // However long the outage was, `latest` never sets off a burst of runs.
  claim every a in result {
    every b in result {
      if a.policy == :latest == b.policy and a.fate == :caught_up == b.fate { a.due == b.due }
    }
  }

  // Nor does it skip them all.
  claim every record in result {
    if record.policy == :latest and record.fate == :skipped {
      any later in result { later.makes_up_for(record) }
    }
  }

  latest = latest_missed(timeline, after, now)
  var records = List<Record>()
  for due in after + 1..now + 1 {
    policy = timeline.policy_if_due(due) else continue
    fate: Fate = if due == now { :on_time } else { fate_of_missed(policy, latest == due) }
    records.push(Record { job, due, policy, fate })
  }

  records
}
