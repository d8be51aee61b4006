import ./samples { backup, digest, rule }

const audit: JobId = 2
const job_names = ["backup", "digest", "audit"]

fn with_jobs() -> Calendar {
  var calendar = Calendar()
  calendar.apply(:define([rule(backup, 1, :all), rule(digest, 1, :skip, "*/15 * * * *")]))
  calendar
}

// Plans and applies a settlement, as a leader would, and describes its records.
fn Calendar.catch_up(edit self, now: Minute) -> Text {
  settlement = @plan(now)
  @apply(:settle(settlement))
  settlement.records
    .map(record => "{job_names[record.job]} {record.due} {record.fate.name}")
    .join(", ")
}

test "a settlement covers every job, each by its own policy" {
  var calendar = with_jobs()
  expect calendar.catch_up(20) == "backup 10 caught_up, backup 20 on_time, digest 15 skipped"
  expect calendar.catch_up(30) == "backup 30 on_time, digest 30 on_time"
}

test "a leader whose clock is behind waits until it reaches new ground" {
  var calendar = with_jobs()
  _ = calendar.catch_up(30)
  expect calendar.catch_up(each(10, 30)) == ""
  expect calendar.catch_up(40) == "backup 40 on_time"
}

test "a job that's added after a fast clock has run ahead loses no due times" {
  var calendar = with_jobs()
  _ = calendar.catch_up(30)
  calendar.apply(:define([rule(audit, 5, :all)]))
  expect calendar.rule_count == 3
  expect calendar.catch_up(10) == "audit 10 on_time"
}

test "a change that's dated before a job's last record starts just after that record" {
  var calendar = with_jobs()
  _ = calendar.catch_up(38)
  calendar.apply(:define([rule(backup, 5, :skip, "*/5 * * * *")]))
  expect calendar.catch_up(41) == "backup 35 skipped, backup 40 skipped"
}

test "a rule that's dated ahead of the leader's clock waits for its date" {
  var calendar = with_jobs()
  calendar.apply(:define([rule(backup, 15, :skip)]))
  expect calendar.catch_up(21) == "backup 10 caught_up, backup 20 skipped, digest 15 skipped"
}
