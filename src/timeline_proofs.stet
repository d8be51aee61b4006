// The proof that a job's due times follow its clock, however that changes or the job moves. Here
// `start` is always the first minute of a `job` line.
part of timeline

pub spec fn Timeline.starts_afresh(self, minute: Minute) -> Bool {
  @period_at(minute) is some(period) and period.rule.from == minute and period.carried is none
}

// Says that the job starts afresh at `start`, and not again up to and including `minute`.
pub spec fn Timeline.carries_on(self, start: Minute, minute: Minute) -> Bool {
  minutes.earliest < start <= minute and @starts_afresh(start) and every later: Minute {
    if start < later <= minute { not @starts_afresh(later) }
  }
}

// Says that the job's clock shows `local` or later. Before `start`, it's that of the job's first
// zone.
spec fn Timeline.shows_at_least(self, start: Minute, minute: Minute, local: Int) -> Bool {
  @period_at(max(start, minute)) is some(period) and period.rule.zone.local(minute) >= local
}

pub spec fn Timeline.had_reached(self, start: Minute, minute: Minute, local: Int) -> Bool {
  any earlier: Minute { earlier < minute and @shows_at_least(start, earlier, local) }
}

// Says that this is the first minute in which the job's clock reaches or passes `local`.
pub spec fn Timeline.first_reaches(self, start: Minute, minute: Minute, local: Int) -> Bool {
  @shows_at_least(start, minute, local) and not @had_reached(start, minute, local)
}

// Says that each period carries on from the one that was in force just before it.
spec fn is_linked(older: [Period], recent: [Period]) -> Bool {
  opaque
  every minute: Minute {
    if (in_force(recent, minute) else in_force(older, minute)) is some(period)
        and period.rule.from == minute
        and period.carried is some(carried) {
      minute > minutes.earliest
        and (in_force(recent, minute - 1) else in_force(older, minute - 1)) is some(before)
        and before.reached_before(minute) == carried
    }
  }
}

// A fixed-time job is due just when its clock first reaches or passes a time that its schedule
// names.
pub proof fn fixed_time_is_due_when_first_reached(
  timeline: Timeline,
  start: Minute,
  minute: Minute,
) {
  require timeline.carries_on(start, minute)
  claim if timeline.period_at(minute) is some(period) and period.rule.schedule.is_fixed_time {
    (timeline.policy_if_due(minute) is not none) == any local: LocalMinute {
      timeline.first_reaches(start, minute, local) and period.rule.schedule.is_due(local)
    }
  }

  reached_is_the_furthest_shown(timeline, start, minute)
}

// No night is billed twice, or not at all: a time that's newly reached belongs to exactly one
// minute.
pub proof fn time_is_first_reached_once(
  timeline: Timeline,
  start: Minute,
  end: Minute,
  local: LocalMinute,
) {
  require not timeline.had_reached(start, start, local), timeline.had_reached(start, end, local)
  claim any minute: Minute {
    start <= minute < end and timeline.first_reaches(start, minute, local)
  }

  claim every a: Minute, b: Minute {
    if timeline.first_reaches(start, a, local) and timeline.first_reaches(start, b, local) {
      a == b
    }
  }

  decreases end - start

  if timeline.had_reached(start, end - 1, local) {
    time_is_first_reached_once(timeline, start, end - 1, local)
  }
}

// A job that has only been in UTC is due in just the minutes that its schedule names.
pub proof fn utc_is_due_when_named(timeline: Timeline, start: Minute, minute: Minute) {
  require timeline.carries_on(start, minute)
  require every first: Minute, at: Minute {
    if timeline.period_at(first) is some(period) { period.rule.zone.local(at) == at }
  }

  claim timeline.period_at(minute) is some(period)
    and (timeline.policy_if_due(minute) is not none) == period.rule.schedule.is_due(minute)

  reached_is_the_furthest_shown(timeline, start, minute)
  prove timeline.shows_at_least(start, minute - 1, minute - 1)
  prove timeline.had_reached(start, minute, minute - 1)
    and not timeline.had_reached(start, minute, minute)
}

proof fn reached_is_the_furthest_shown(timeline: Timeline, start: Minute, minute: Minute) {
  require timeline.carries_on(start, minute)
  claim timeline.period_at(minute) is some(period) and every local: LocalMinute {
    timeline.had_reached(start, minute, local) == (local <= period.reached_before(minute))
  }

  decreases minute - start

  if minute > start {
    reached_is_the_furthest_shown(timeline, start, minute - 1)
    reached_takes_in_each_minute(timeline, minute)
  }
}

proof fn reached_takes_in_each_minute(timeline: Timeline, minute: Minute) {
  require minute - 1 > minutes.earliest, not timeline.starts_afresh(minute)
  claim if timeline.period_at(minute - 1) is some(before) {
    timeline.period_at(minute) is some(period)
      and period.reached_before(minute)
        == max(before.reached_before(minute - 1), before.rule.zone.local(minute - 1))
  }
}
