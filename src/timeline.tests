// Drawn changes are compared with a model that follows the job's clock a minute at a time, and asks
// the libraries directly what it shows and what a schedule names.
import random
import tzdata
import zone
import ./samples { backup, minute_at, zone_named }
import ./schedule { Schedule }

const day = 24 * 60

// Times at which a zone's clock changes: by an hour, across midnight, by half an hour, by several
// hours and by a whole day. The last is when zones begin.
const changes: List<(Text, Text)> = [
  ("America/New_York", "2027-03-14 07:00"),
  ("Europe/Berlin", "2027-10-31 01:00"),
  ("America/Nuuk", "2027-03-28 01:00"),
  ("America/St_Johns", "2006-10-29 02:31"),
  ("Australia/Lord_Howe", "2027-04-03 15:00"),
  ("Antarctica/Vostok", "1994-01-31 17:00"),
  ("Pacific/Apia", "2011-12-30 10:00"),
  ("Africa/Monrovia", "1973-01-01 00:00"),
]

const other_zones: List<Text> = ["UTC", "Europe/London", "Etc/GMT+12", "Pacific/Kiritimati"]

const fixed_times: List<Text> = [
  "30 2 * * *", "0,45 0-3 * * *", "30 23 * * 6", "0 12 30,31 * *", "0-59 0-23 * * *", "@daily",
]

const other_times: List<Text> = ["*/30 1,2 * * *", "15 * * * 0", "@hourly"]

data Change { from: Minute, zone: Text, schedule: Text, policy: Policy, is_job_line: Bool }

// Many of these start in the same minute as another, or at the clock's own change.
fn draw_changes(edit rng: random.Rng, home: Str, clock_change: Minute) -> List<Change> {
  schedules = fixed_times + other_times
  starts = List.filled_by(rng.between(1, 10), _ => {
    spread = [0, 2, 90, day][rng.below(4)]
    clock_change + rng.between(-spread, spread)
  })

  var drawn = List<Change>()
  for from in starts.sorted() {
    is_job_line = drawn.is_empty() or rng.below(5) == 0
    change = Change {
      from,
      zone: if rng.below(3) > 0 { home } else { other_zones[rng.below(other_zones.size)] },
      schedule: if is_job_line {
        schedules[rng.below(schedules.size)]
      } else {
        drawn[drawn.size - 1].schedule
      },
      policy: [Policy.all, :latest, :skip][rng.below(3)],
      is_job_line,
    }

    drawn.push(change)
  }

  drawn
}

fn shown(rules: zone.Zone, minute: Minute) -> Int {
  minute + rules.offset_at(minutes.start(minute)).seconds / 60
}

fn model(drawn: [Change], end: Minute) -> List<(Minute, Policy)> {
  utc = zone.Zone.new_utc()
  zones = drawn.map(change => tzdata.load(change.zone) else panic("a bad sample"))
  crons = drawn.map(change => zone.parse_cron(change.schedule))
  var due = List<(Minute, Policy)>(), reached = Int.min_value()
  for minute in drawn[0].from..end {
    at = drawn.find_last_where(change => change.from <= minute) else panic("the job has started")
    if drawn.any(change => change.from == minute and change.is_job_line) {
      reached = Int.min_value()
      for earlier in minute - 2 * day..minute { reached = max(reached, shown(zones[at], earlier)) }
    }

    now = shown(zones[at], minute)
    after = if fixed_times.has(drawn[at].schedule) { reached } else { now - 1 }
    next = crons[at].next(utc, minutes.start(after)) else panic("it's due some time")
    if next <= minutes.start(now) { due.push((minute, drawn[at].policy)) }
    reached = max(reached, now)
  }

  due
}

test "a job is due when the model says, however its clock changes or it moves" (seed: Int) {
  var rng = random.new(seed)
  (home, at) = changes[rng.below(changes.size)]
  clock_change = minute_at(at)
  drawn = draw_changes(edit rng, home, clock_change)

  var timeline = Timeline()
  for change in drawn {
    timeline.add(Rule {
      job: backup,
      from: change.from,
      schedule: Schedule.parse(change.schedule),
      policy: change.policy,
      zone: zone_named(change.zone),
      starts_afresh: change.is_job_line,
    })

    if rng.below(2) == 0 { timeline.make_cheap_to_copy() }
  }

  end = clock_change + 3 * day
  var due = List<(Minute, Policy)>()
  for minute in clock_change - 2 * day..end {
    if timeline.policy_if_due(minute) is some(policy) { due.push((minute, policy)) }
  }

  expect due == model(drawn, end)
}
