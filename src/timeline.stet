// One job's rules over time, and the due times that they give it as its clock changes.
part timeline_proofs

import ./job { Policy, Rule }
import ./minutes { LocalMinute, Minute }

// The time in which one rule is in force.
pub data Period {
  rule: Rule,
  // How far the job's clock had been before this. It's none if the job starts afresh here.
  carried: LocalMinute?,
}

// A leader tries the rules in flight on a copy of its calendar, which mustn't cost more for each
// rule that a job has ever had. So copies share the `older` periods, and `add` only changes the
// `recent` ones. From its first minute on, a recent period overrides any older one.
pub type Timeline { older: Frozen<List<Period>> = Frozen.of([]), recent: List<Period> = [] }
  claim is_in_order(@older) and is_in_order(@recent)
  claim is_linked(@older, @recent)

spec fn is_in_order(periods: [Period]) -> Bool {
  every j in 0..periods.size {
    periods[j].rule.from > minutes.earliest
      and every i in 0..j { periods[i].rule.from < periods[j].rule.from }
  }
}

pub fn Timeline.new() -> Timeline { Timeline {} }

pub inline fn Timeline.period_at(self, minute: Minute) -> read Period? {
  in_force(@recent, minute) else in_force(@older, minute)
}

// Most questions are about the present, so this tries the last period before it searches.
fn in_force(periods: [Period], minute: Minute) -> read Period? {
  last = try periods.last()
  if last.rule.from <= minute { return last }
  periods.get(periods.partition_point(period => period.rule.from <= minute) - 1)
}

// Returns the policy in force at `minute` if the job is due then, or else none.
pub fn Timeline.policy_if_due(self, minute: Minute) -> Policy? {
  claim never panics

  period = try @period_at(minute)
  if period.is_due(minute) { period.rule.policy } else { none }
}

pub fn Timeline.add(edit self, rule: Rule) {
  require rule.from > minutes.earliest
  claim every minute: Minute {
    if minute < rule.from {
      identical(@period_at(minute), (old self).period_at(minute))
    } else {
      @period_at(minute) is some(period) and identical(period.rule, rule)
    }
  }

  // A `job` line starts afresh, whatever follows it in that minute. No other change does.
  claim @starts_afresh(rule.from)
    == (rule.starts_afresh
      or (old self).starts_afresh(rule.from)
      or (old self).period_at(rule.from) is none)

  carried = if rule.starts_afresh { none } else { @carried_into(rule.from) }
  replace_tail(edit @recent, [Period { rule, carried }])
}

// Moves the recent periods to those that copies share, which changes no answer. Don't call this on
// a copy, which would then have to copy all of the older periods after all.
pub fn Timeline.make_cheap_to_copy(edit self) {
  claim every minute: Minute { identical(@period_at(minute), (old self).period_at(minute)) }

  if @recent.is_empty() { return }
  recent = @recent.take()
  @older.edit_value(older => replace_tail(edit older, recent))
}

// Adds periods, in place of any that start in the first one's minute or later.
fn replace_tail(edit periods: List<Period>, later: [Period]) {
  proved require is_in_order(periods), is_in_order(later)
  claim is_in_order(periods)
  claim every minute: Minute {
    identical(in_force(periods, minute), in_force(later, minute) else in_force(old periods, minute))
  }

  first = later.first() else return
  periods.truncate(periods.partition_point(period => period.rule.from < first.rule.from))
  periods.extend(later)
}

// A rule that already starts in this minute passes on just what it was given, so its zone never
// counts.
fn Timeline.carried_into(self, minute: Minute) -> LocalMinute? {
  period = try @period_at(minute)
  if period.rule.from == minute { period.carried } else { period.reached_before(minute) }
}

pub fn Period.is_due(self, minute: Minute) -> Bool {
  require minute > minutes.earliest
  claim never panics
  claim if @rule.schedule.is_fixed_time {
    result == any local: LocalMinute {
      @reached_before(minute) < local <= @rule.zone.local(minute) and @rule.schedule.is_due(local)
    }
  } else {
    result == @rule.schedule.is_due(@rule.zone.local(minute))
  }

  schedule = @rule.schedule
  shown = @rule.zone.local(minute)
  if not schedule.is_fixed_time { return schedule.is_due(shown) }
  any local in @reached_before(minute) + 1..shown + 1 { schedule.is_due(local) }
}

// The latest time that the job's clock has shown before `minute`.
fn Period.reached_before(self, minute: Minute) -> LocalMinute {
  require minute > minutes.earliest
  claim never panics

  carried = @carried else return @rule.zone.furthest(minutes.earliest, minute - 1)
  if minute <= @rule.from { return carried }
  max(carried, @rule.zone.furthest(@rule.from, minute - 1))
}
