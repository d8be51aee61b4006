// The record of every due time's fate, as a committed log gives it.
import ./calendar { Calendar, Command, Settlement, has_no_repeats }
import ./job { Record, Rule }
import ./minutes { Minute }

pub type History { pub readonly calendar: Calendar, pub readonly records: List<Record> = [] }
  // No job has two records for one due time, so none fires twice.
  claim has_no_repeats(@records)
  claim every record in @records { record.due <= @calendar.passed }

// Says that every due time that the calendar has passed has a record, with the policy that was in
// force at it, and that there are no other records.
pub spec fn History.is_exact(self) -> Bool {
  @calendar.accounts_for(@records) and every name: Text, minute: Minute {
    if minute <= @calendar.passed and @calendar.policy_if_due(name, minute) is not none {
      any record in @records { record.job == name and record.due == minute }
    }
  }
}

pub fn History.new(passed: Minute) -> History {
  claim result.is_exact()

  History { calendar: Calendar(passed) }
}

fn History.define(edit self, rule: Rule) {
  claim if (old self).is_exact() { @is_exact() }
  claim @records == old @records

  @calendar.define(rule)
}

fn History.settle(edit self, settlement: Settlement) {
  claim @records == old @records + settlement.records
  claim if (old self).is_exact() and is_planned_from(old @calendar, settlement) { @is_exact() }

  @calendar.advance(settlement)
  @records.extend(settlement.records)
}

// Says that a leader with this calendar would have logged this settlement.
pub spec fn is_planned_from(state: Calendar, settlement: Settlement) -> Bool {
  state.plan(settlement.through) == settlement
}

pub fn History.apply(edit self, command: Command) {
  // No record is ever changed or removed.
  claim (old @records).is_prefix_of(@records)

  // The history stays exact, given that Raft commits a settlement only after the same entries that
  // its leader planned it from.
  claim if (old self).is_exact() {
    match command {
      :define(_) => @is_exact()
      :settle(settlement) => if is_planned_from(old @calendar, settlement) { @is_exact() }
    }
  }

  match command {
    :define(rules) => for rule in rules { @define(rule) }
    :settle(settlement) => @settle(settlement)
  }
}
