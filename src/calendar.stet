// The state that the nodes replicate: each job's rules, and how far due times have been settled.
import ./job { Record, Rule }
import ./minutes { Minute }

// The fates of all jobs' due times that are later than `after`, up to and including `through`. It's
// one entry of the log, so a catch-up is committed as a whole or not at all.
pub type Settlement {
  pub readonly after: Minute,
  pub readonly through: Minute,
  pub readonly records: List<Record>,
}
  claim @after < @through
  claim every record in @records { @after < record.due <= @through }
  claim has_no_repeats(@records)

// What an entry of the log tells every node to do.
pub type Command = define(List<Rule>) | settle(Settlement)

pub type Calendar {
  pub readonly jobs: Map<Text, List<Rule>> = Map(),
  // Every due time up to here is settled. This comes from the log, and not from a node's clock.
  pub readonly passed: Minute,
  // How many of the operator's rules have been defined, so that none is defined twice.
  pub readonly rule_count: Size = 0,
}

pub spec fn has_no_repeats(records: [Record]) -> Bool {
  every j in 0..records.size {
    every i in 0..j {
      records[i].job != records[j].job or records[i].due != records[j].due
    }
  }
}

// Makes a calendar with no jobs, in which nothing is due until after `passed`.
pub fn Calendar.new(passed: Minute) -> Calendar { Calendar { passed } }

// The policy in force for the named job at `minute`, or none if the job isn't due then.
pub spec fn Calendar.policy_if_due(self, name: Str, minute: Minute) -> job.Policy? {
  job.policy_if_due(try @jobs.get(name), minute)
}

// Says that `records` has each due time after `after` and up to `through`.
pub spec fn Calendar.is_covered_by(self, records: [Record], after: Int, through: Int) -> Bool {
  every name: Text, minute: Minute {
    if after < minute <= through and @policy_if_due(name, minute) is not none {
      any record in records { record.job == name and record.due == minute }
    }
  }
}

// Says that each record is for a real due time, and has the policy that was in force at it.
pub spec fn Calendar.accounts_for(self, records: [Record]) -> Bool {
  every record in records { @policy_if_due(record.job, record.due) == record.policy }
}

// Returns true if some job is due later than `after`, and no later than `through`.
pub fn Calendar.has_due_time(self, after: Minute, through: Minute) -> Bool {
  any minute in after + 1..through + 1 {
    any _, rules in @jobs { job.policy_if_due(rules, minute) is not none }
  }
}

// Works out what a leader should log when its clock shows `now`. Returns none if the calendar has
// already passed that minute, as it has when this leader's clock is behind an earlier leader's.
pub fn Calendar.plan(self, now: Minute) -> Settlement? {
  claim (result is none) == (now <= @passed)
  claim if result is some(plan) { plan.after == @passed and plan.through == now }
  claim if result is some(plan) { @is_covered_by(plan.records, @passed, now) }
  claim if result is some(plan) { @accounts_for(plan.records) }
  claim if result is some(plan) {
    every record in plan.records {
      @jobs.get(record.job) is some(rules) and job.follows_policy(record, rules, now)
    }
  }

  if now <= @passed { return none }
  var records = List<Record>()
  for name, rules in @jobs {
    invariant has_no_repeats(records)
    invariant every record in records { @passed < record.due <= now and not _rest.has(record.job) }
    invariant every record in records {
      @jobs.get(record.job) is some(own) and job.follows_policy(record, own, now)
    }

    invariant @accounts_for(records)
    invariant every done: Text, minute: Minute {
      if not _rest.has(done)
          and @passed < minute <= now
          and @policy_if_due(done, minute) is not none {
        any record in records { record.job == done and record.due == minute }
      }
    }

    records.append(job.settle(name, rules, @passed, now))
  }

  Settlement { after: @passed, through: now, records }
}

// Adds a job, or changes one. A rule that's dated in the settled past starts just after it.
pub fn Calendar.define(edit self, rule: Rule) {
  claim @passed == old @passed

  // A rule changes nothing that's settled, nothing before its own date, and no other job.
  claim every name: Text, minute: Minute {
    @policy_if_due(name, minute)
      == if name != rule.job or minute <= @passed or minute < rule.from {
        (old self).policy_if_due(name, minute)
      } else if rule.schedule.is_due(minute) {
        rule.policy
      } else {
        none
      }
  }

  @jobs.get_or_insert(rule.job, []).push(Rule { ..rule, from: max(rule.from, @passed + 1) })
  @rule_count += 1
}

pub fn Calendar.advance(edit self, settlement: Settlement) {
  // Raft keeps each entry right after the ones that its leader planned it from.
  require settlement.after == @passed
  claim @passed == settlement.through and identical(@jobs, old @jobs)

  @passed = settlement.through
}

pub fn Calendar.apply(edit self, command: Command) {
  match command {
    :define(rules) => for rule in rules { @define(rule) }
    :settle(settlement) => @advance(settlement)
  }
}
