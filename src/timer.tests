fn after_heartbeat_at(now: Duration) -> Timer {
  var timer = Timer(random.new(1))
  timer.set_heartbeat(now)
  timer
}

test "a reminder comes halfway to the next heartbeat, and doesn't move it" {
  var timer = after_heartbeat_at(10s)
  for _ in 0..each(1, 2) { timer.set_reminder(each(10s, 12.499s)) }
  expect timer.has_reminder() and timer.wake_at == 12.5s
  timer.clear_reminder()
  expect not timer.has_reminder() and timer.wake_at == 15s
}

test "there's no reminder once the halfway point has come" {
  var timer = after_heartbeat_at(10s)
  timer.set_reminder(each(12.5s, 14s))
  expect not timer.has_reminder() and timer.wake_at == 15s
}

test "a leader that's deposed loses its reminder" {
  var timer = after_heartbeat_at(10s)
  timer.set_reminder(10s)
  timer.set_election(11s)
  expect not timer.has_reminder() and 11s + 15s <= timer.wake_at < 11s + 30s
}
