// A node's copy of the calendar, with a memory of the quiet minutes, which need no settlement.
// Without that, each heartbeat would search every minute since the last run.
import ./calendar { Calendar, Command }
import ./job { JobId }
import ./minutes { Minute }

// How many minutes the log may fall behind the schedulers' time while nothing is due.
pub const longest_lag = 24 * 60

pub type Agenda {
  pub readonly calendar: Calendar = Calendar(),
  // The calendar needs no settlement up to here, so that needn't be searched again.
  pub readonly quiet_through: Minute = minutes.earliest,
}
  claim every id: JobId, minute: Minute {
    if @calendar.is_unsettled(id, minute) { minute > @quiet_through }
  }

  claim every _, job in @calendar.jobs { @quiet_through <= job.passed + longest_lag }

pub fn Agenda.new() -> Agenda { Agenda {} }

// Returns true if a run that's due at `minute` or earlier is still to be settled.
pub fn Agenda.has_run_by(self, minute: Minute) -> Bool {
  @calendar.has_due_time(@quiet_through, minute)
}

// A long quiet spell needs a settlement too, with no records, so that nobody searches it again.
pub fn Agenda.needs_settlement(self, minute: Minute) -> Bool {
  minute > @quiet_through and (@calendar.is_behind(minute - longest_lag) or @has_run_by(minute))
}

pub fn Agenda.mark_quiet(edit self, through: Minute) {
  proved require not @needs_settlement(through)

  @quiet_through = max(@quiet_through, through)
}

pub fn Agenda.apply(edit self, command: Command) {
  @calendar.apply(command)
  @quiet_through = quiet_after(command, @calendar, @quiet_through)
}

// How far a calendar needs no settlement, now that it has applied `command`. A rule seldom changes
// that, unless it has waited through an outage or the clocks are ahead.
fn quiet_after(command: Command, calendar: Calendar, quiet_through: Minute) -> Minute {
  claim match command {
    :settle(settlement) => result == max(quiet_through, settlement.through)
    :define(rules) => result == minutes.earliest
      or result == quiet_through
        and (every _, job in calendar.jobs { result <= job.passed + longest_lag })
        and every rule in rules {
          every minute: Minute {
            if rule.from <= minute <= result { not calendar.is_unsettled(rule.job, minute) }
          }
        }
  }

  match command {
    :settle(settlement) => max(quiet_through, settlement.through)
    :define(rules) => {
      is_disturbed = calendar.is_behind(quiet_through - longest_lag)
        or rules.any(rule => calendar.has_due_time_under(rule, quiet_through))
      if is_disturbed { minutes.earliest } else { quiet_through }
    }
  }
}
