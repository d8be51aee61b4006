// The record of every due time's fate, as a committed log gives it.
import ./calendar { Calendar, Command, Settlement, has_no_repeats }
import ./job { Record, Rule }
import ./minutes { Minute }

pub type History { pub readonly calendar: Calendar, pub readonly records: List<Record> = [] }
  // No job has two records for one due time, so none fires twice.
  claim has_no_repeats(@records)
  claim every record in @records { @calendar.has_recorded_through(record.job, record.due) }

  // Each record is for a real due time, and has the policy that was in force at it.
  claim @calendar.accounts_for(@records)

  // Every due time that the calendar has passed has a record.
  claim every name: Text, minute: Minute {
    if @calendar.has_passed(name, minute) and @calendar.policy_if_due(name, minute) is not none {
      any record in @records { record.job == name and record.due == minute }
    }
  }

  // No record is ever changed or removed.
  claim every method { (old @records).is_prefix_of(@records) }

pub fn History.new() -> History { History { calendar: Calendar() } }

pub fn History.apply(edit self, command: Command) {
  match command {
    :define(rules) => for rule in rules { @define(rule) }
    // allow(slow-guard): planning again costs only as much as it cost the leader.
    :settle(settlement) => @settle(settlement)
  }
}

fn History.define(edit self, rule: Rule) { @calendar.define(rule) }

fn History.settle(edit self, settlement: Settlement) {
  // Raft commits a settlement only after the same entries that its leader planned it from.
  require @calendar.plan(settlement.through) == settlement

  @calendar.advance(settlement)
  @records.extend(settlement.records)
}
