// The state that the nodes replicate: each job's rules, and how far its due times have been
// settled.
import ./job as jobs { JobId, Policy, Record, Rule }
import ./minutes { Minute }
import ./timeline { Period, Timeline }

// The fates of all jobs' unsettled due times, up to and including `through`. It's one entry of the
// log, so a catch-up is committed as a whole or not at all.
pub data Settlement { through: Minute, records: List<Record> }

// What an entry of the log tells every node to do.
pub type Command = define(List<Rule>) | settle(Settlement)

pub data Job {
  timeline: Timeline = Timeline(),
  // Every due time up to here is settled. This comes from the log, and not from a node's clock.
  passed: Minute,
  // The due time of the job's last record.
  last_recorded: Minute = minutes.earliest,
}

pub type Calendar {
  pub readonly jobs: Map<JobId, Job> = Map(),
  // How many of the operator's rules have been defined, so that none is defined twice.
  pub readonly rule_count: Size = 0,
}
  claim every _, job in @jobs { job.last_recorded <= job.passed }

pub spec fn has_no_repeats(records: [Record]) -> Bool {
  every j in 0..records.size {
    every i in 0..j {
      records[i].job != records[j].job or records[i].due != records[j].due
    }
  }
}

// Says that one of the records is this job's, for `minute` or for a later one.
pub spec fn reaches(records: [Record], id: JobId, minute: Minute) -> Bool {
  any record in records { record.job == id and minute <= record.due }
}

// The policy in force for this job at `minute`, or none if the job isn't due then.
pub spec fn Calendar.policy_if_due(self, id: JobId, minute: Minute) -> Policy? {
  (try @jobs.get(id)).timeline.policy_if_due(minute)
}

pub spec fn Calendar.has_passed(self, id: JobId, minute: Minute) -> Bool {
  @jobs.get(id) is some(job) and minute <= job.passed
}

// Says that the job is due at `minute`, and that its fate there hasn't been decided.
pub spec fn Calendar.is_unsettled(self, id: JobId, minute: Minute) -> Bool {
  @policy_if_due(id, minute) is not none and not @has_passed(id, minute)
}

// Says that the job has a record for `minute` or for a later one.
pub spec fn Calendar.has_recorded_through(self, id: JobId, minute: Minute) -> Bool {
  @jobs.get(id) is some(job) and minute <= job.last_recorded
}

// Says that each record is for a real due time, and has the policy that was in force at it.
pub spec fn Calendar.accounts_for(self, records: [Record]) -> Bool {
  every record in records { @policy_if_due(record.job, record.due) == record.policy }
}

// Says that each record has the fate that its job's policy gives it.
pub spec fn Calendar.follows_policies(self, settlement: Settlement) -> Bool {
  every record in settlement.records {
    @jobs.get(record.job) is some(job)
      and jobs.follows_policy(record, job.timeline, settlement.through)
  }
}

// Says that the settlement is just what `plan` gives for this calendar.
pub spec fn Calendar.is_plan(self, settlement: Settlement) -> Bool {
  if @plan(settlement.through) returns plan { return plan == settlement }
  false
}

// Says that whatever the earlier calendar had recorded is unchanged, and that no new due time has
// been recorded or passed.
pub spec fn Calendar.keeps_the_past(self, earlier: Calendar) -> Bool {
  every id: JobId, minute: Minute {
    if earlier.has_recorded_through(id, minute) {
      @has_recorded_through(id, minute)
        and @policy_if_due(id, minute) == earlier.policy_if_due(id, minute)
    } else {
      (minute == minutes.earliest or not @has_recorded_through(id, minute))
        and (not @has_passed(id, minute)
          or @policy_if_due(id, minute) is none
          or earlier.has_passed(id, minute) and earlier.policy_if_due(id, minute) is not none)
    }
  }
}

// Says that each due time that's newly unsettled is one of these rules' jobs', from its date on.
pub spec fn Calendar.only_unsettles_under(self, rules: [Rule], earlier: Calendar) -> Bool {
  every id: JobId, minute: Minute {
    if @is_unsettled(id, minute) and not earlier.is_unsettled(id, minute) {
      any rule in rules { rule.job == id and rule.from <= minute }
    }
  }
}

// Says that this is the earlier calendar, with the settlement's records noted and its time passed.
pub spec fn Calendar.has_advanced(self, earlier: Calendar, settlement: Settlement) -> Bool {
  (every record in settlement.records { @has_recorded_through(record.job, record.due) })
    and every id: JobId, minute: Minute {
      @policy_if_due(id, minute) == earlier.policy_if_due(id, minute)
        and @has_recorded_through(id, minute)
          == (earlier.has_recorded_through(id, minute) or reaches(settlement.records, id, minute))
        and @has_passed(id, minute)
          == (earlier.has_passed(id, minute) or @jobs.has(id) and minute <= settlement.through)
    }
}

pub fn Calendar.new() -> Calendar { Calendar {} }

pub fn Calendar.period_at(self, id: JobId, minute: Minute) -> read Period? {
  (try @jobs.get(id)).timeline.period_at(minute)
}

// Returns true if some job has an unsettled due time later than `after`, and no later than
// `through`.
pub fn Calendar.has_due_time(self, after: Minute, through: Minute) -> Bool {
  claim result
    == any id: JobId, minute: Minute { after < minute <= through and @is_unsettled(id, minute) }

  any _, job in @jobs { job.has_due_time(after, through) }
}

// The same for just one rule's job, from the rule's date on.
pub fn Calendar.has_due_time_under(self, rule: Rule, through: Minute) -> Bool {
  claim result == any minute: Minute {
    rule.from <= minute <= through and @is_unsettled(rule.job, minute)
  }

  @jobs.get(rule.job) is some(job) and job.has_due_time(rule.from - 1, through)
}

fn Job.has_due_time(self, after: Int, through: Minute) -> Bool {
  claim result == any minute: Minute {
    after < minute <= through and minute > @passed and @timeline.policy_if_due(minute) is not none
  }

  any minute in max(after, @passed) + 1..through + 1 { @timeline.policy_if_due(minute) is not none }
}

// Returns true if some job isn't settled as far as `minute`, whether or not it's due by then.
pub fn Calendar.is_behind(self, minute: Int) -> Bool {
  any _, job in @jobs { job.passed < minute }
}

// Works out what a leader should log when the schedulers' time is `now`.
pub fn Calendar.plan(self, now: Minute) -> Settlement {
  claim result.through == now
  claim has_no_repeats(result.records)
  claim @accounts_for(result.records)

  // Nothing is decided again, even if the schedulers' time has gone backwards.
  claim every record in result.records {
    not @has_passed(record.job, record.due) and record.due <= now
  }

  // Every other due time up to `now` is decided, by its policy.
  claim every id: JobId, minute: Minute {
    if @is_unsettled(id, minute) and minute <= now {
      any record in result.records { record.job == id and record.due == minute }
    }
  }

  claim @follows_policies(result)
  claim every record in result.records {
    if record.policy == :latest and record.fate == :skipped {
      any later in result.records { later.makes_up_for(record) }
    }
  }

  var records = List<Record>()
  for id, job in @jobs {
    invariant every record in records {
      not _rest.has(record.job) and not @has_passed(record.job, record.due) and record.due <= now
    }

    records.append(jobs.settle(id, job.timeline, job.passed, now))
  }

  Settlement { through: now, records }
}

// Adds a job, or changes one. The rule starts at its date, unless clocks that were ahead have
// already recorded the job beyond that. Then it starts just after the job's last record.
pub fn Calendar.define(edit self, rule: Rule) {
  require rule.from > minutes.earliest
  claim every id: JobId, minute: Minute {
    if id != rule.job or minute < rule.from or (old self).has_recorded_through(id, minute) {
      @policy_if_due(id, minute) == (old self).policy_if_due(id, minute)
        and identical(@period_at(id, minute), (old self).period_at(id, minute))
    } else {
      not @has_passed(id, minute)
        and @period_at(id, minute) is some(period)
        and identical(period.rule, Rule { ..rule, from: period.rule.from })
        and @policy_if_due(id, minute) == if period.is_due(minute) { rule.policy } else { none }
    }
  }

  edit job = @jobs.get_or_insert(rule.job, Job { passed: rule.from - 1 })
  from = max(rule.from, job.last_recorded + 1)
  job.timeline.add(Rule { ..rule, from })

  // The new schedule may be due in minutes that were passed with nothing to record.
  job.passed = min(job.passed, from - 1)
  @rule_count += 1
}

pub fn Calendar.advance(edit self, settlement: Settlement) {
  claim @has_advanced(old self, settlement)
  claim every id: JobId, minute: Minute {
    identical(@period_at(id, minute), (old self).period_at(id, minute))
  }

  claim every _, job in @jobs { job.passed >= settlement.through }

  for _, edit job in @jobs {
    job.passed = max(job.passed, settlement.through)

    // Without this, the recent periods would pile up, and each plan that's made behind rules in
    // flight would copy them all. It's here because such a plan's copy only takes in rules.
    job.timeline.make_cheap_to_copy()
  }

  for at, record in settlement.records {
    // Only the records so far have moved any job's last one.
    invariant every id: JobId, minute: Minute {
      @has_recorded_through(id, minute)
        == ((old self).has_recorded_through(id, minute)
          or reaches(settlement.records[..at], id, minute))
    }

    edit job = @jobs.get(record.job) else panic("a record's job was defined earlier in the log")
    if record.due > job.passed { panic("a record is within its settlement") }
    job.last_recorded = max(job.last_recorded, record.due)
  }
}

pub fn Calendar.apply(edit self, command: Command) {
  claim match command {
    :define(rules) => @keeps_the_past(old self) and @rule_count == old @rule_count + rules.size
    :settle(settlement) => @has_advanced(old self, settlement) and @rule_count == old @rule_count
  }

  claim if command is :define(rules) { @only_unsettles_under(rules, old self) }

  match command {
    :define(rules) => for at, rule in rules {
      invariant @keeps_the_past(old self)
      invariant @only_unsettles_under(rules[..at], old self)

      @define(rule)
    }
    :settle(settlement) => @advance(settlement)
  }
}

// Returns a copy with the command applied, since a proof can't call a method that edits.
pub fn Calendar.after(self, command: Command) -> Calendar {
  var next = copy self
  next.apply(command)
  next
}
