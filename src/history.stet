// The record of every due time's fate, as a committed log gives it.
import ./calendar { Calendar, Command, has_no_repeats, reaches }
import ./job { JobId, Record }
import ./minutes { Minute }

pub type History { pub readonly calendar: Calendar, pub readonly records: List<Record> = [] }
  // No job has two records for one due time, so none fires twice.
  claim has_no_repeats(@records)
  claim every record in @records { @calendar.has_recorded_through(record.job, record.due) }

  // The calendar makes up no record, which would put off the start of a job's next rule.
  claim every id: JobId, minute: Minute {
    if minute > minutes.earliest and @calendar.has_recorded_through(id, minute) {
      reaches(@records, id, minute)
    }
  }

  // Each record is for a real due time, and has the policy that was in force at it.
  claim @calendar.accounts_for(@records)

  // Every due time that the calendar has passed has a record.
  claim every id: JobId, minute: Minute {
    if @calendar.has_passed(id, minute) and @calendar.policy_if_due(id, minute) is not none {
      any record in @records { record.job == id and record.due == minute }
    }
  }

  // `all` never skips a run, and `skip` never runs one late.
  claim every record in @records {
    (record.policy != :all or record.fate != :skipped)
      and (record.policy != :skip or record.fate != :caught_up)
  }

  // `latest` only skips a run in favor of a later one.
  claim every record in @records {
    if record.policy == :latest and record.fate == :skipped {
      any later in @records { later.makes_up_for(record) }
    }
  }

  // No record is ever changed or removed.
  claim every method { (old @records).is_prefix_of(@records) }

pub fn History.new() -> History { History { calendar: Calendar() } }

pub fn History.apply(edit self, command: Command) {
  // Raft commits a settlement only after the same entries that its leader planned it from.
  proved require if command is :settle(settlement) { @calendar.is_plan(settlement) }
  claim identical(@calendar, (old @calendar).after(command))

  // Only a settlement adds records. Each has the fate that its policy gives it, at the
  // schedulers' time.
  claim match command {
    :define(_) => @records == old @records
    :settle(settlement) =>
      @records == old @records + settlement.records and (old @calendar).follows_policies(settlement)
  }

  if command is :settle(settlement) {
    // Planning again costs only as much as it cost the leader.
    if @calendar.plan(settlement.through) != settlement {
      prove false  // No caller gets here.
      panic("a settlement isn't the plan")
    }

    @records.extend(settlement.records)
  }

  @calendar.apply(command)
}
