import ./samples { backup, rule }

fn fates(rules: [Rule], after: Minute, now: Minute) -> Text {
  var timeline = Timeline()
  for added in rules { timeline.add(added) }
  settle(backup, timeline, after, now).map(record => "{record.due} {record.fate.name}").join(", ")
}

test "a due time that's reached in its own minute fires under every policy" {
  expect fates([rule(backup, 0, each(Policy.skip, :latest, :all))], 0, 10) == "10 on_time"
}

test "each policy treats missed due times in its own way" {
  expect fates([rule(backup, 0, :all)], 0, 31) == "10 caught_up, 20 caught_up, 30 caught_up"
  expect fates([rule(backup, 0, :latest)], 0, 31) == "10 skipped, 20 skipped, 30 caught_up"
  expect fates([rule(backup, 0, :skip)], 0, 31) == "10 skipped, 20 skipped, 30 skipped"
}

test "the latest missed run is made up even if another is due now" {
  expect fates([rule(backup, 0, :latest)], 0, 30) == "10 skipped, 20 caught_up, 30 on_time"
}

test "a policy that changes in an outage covers only the later due times" {
  rules = [rule(backup, 0, :latest), rule(backup, 30, :skip), rule(backup, 31, :all)]
  expect fates(rules, 0, 45) == "10 skipped, 20 caught_up, 30 skipped, 40 caught_up"
}

test "of two rules from the same minute, the second counts" {
  expect fates([rule(backup, 10, :all), rule(backup, 10, :skip)], 0, 11) == "10 skipped"
}

test "a schedule that changes in an outage covers only the later due times" {
  rules = [rule(backup, 0, :all), rule(backup, 15, :all, "25 * * * *")]
  expect fates(rules, 0, 40) == "10 caught_up, 25 caught_up"
}

test "nothing is due before a job starts, or by a clock that's behind" {
  expect fates([rule(backup, 25, :all)], 0, 29) == ""
  expect fates([rule(backup, 0, :all)], 30, each(10, 30)) == ""
  expect fates([], 0, 30) == ""
}
