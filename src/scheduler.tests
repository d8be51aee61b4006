import ./samples { rule }

// Three schedulers and one job, which is due every ten minutes.
type Trio { schedulers: List<Scheduler>, requested: List<Rule> }

fn Trio.new(policy: job.Policy) -> Trio {
  Trio {
    schedulers: List.filled_by(3, id => Scheduler(id, 3, random.new(id))),
    requested: [rule("backup", 1, policy)],
  }
}

// Wakes a scheduler when the clocks show `minute`. Only the nodes in `group` get any messages.
fn Trio.wake(edit self, id: Int, minute: Minute, group: [Int]) {
  now = Surroundings { elapsed: 0s, wall_clock: minutes.start(minute), requested: @requested }
  var in_flight = List<Message>()
  @schedulers[id].wake(now, edit in_flight)
  while not in_flight.is_empty() {
    message = in_flight.remove(0)
    if group.has(message.to) {
      @schedulers[message.to].receive(message, now, edit in_flight)
    }
  }
}

// Describes the records in a scheduler's whole log, committed or not.
fn Trio.logged(self, id: Int) -> Text {
  var lines = List<Text>()
  for entry in @schedulers[id].node.log {
    :settle(settlement) = (entry.command else continue) else continue
    for record in settlement.records { lines.push("{record.due} {record.fate.name}") }
  }

  lines.join(", ")
}

test "a leader logs each due time once, and nothing in between" {
  var trio = Trio(:all)
  for minute in [1, 9, 10, 10, 11, 19, 20] { trio.wake(0, minute, [0, 1, 2]) }
  expect trio.logged(each(0..3)) == "10 on_time, 20 on_time"
  expect trio.schedulers[0].node.log.size == 4
}

test "a new leader catches up from where the log ends" {
  var trio = Trio(:latest)
  trio.wake(0, 10, [0, 1])
  trio.schedulers[1].restart(0s)
  trio.wake(1, 45, [1, 2])
  expect trio.logged(2) == "10 on_time, 20 skipped, 30 skipped, 40 caught_up"
}

test "a new leader whose clock is behind repeats nothing" {
  var trio = Trio(:all)
  trio.wake(0, 20, [0, 1])
  for minute in [5, 10, 20, 30] { trio.wake(1, minute, [1, 2]) }
  expect trio.logged(1) == "10 caught_up, 20 on_time, 30 on_time"
}

test "a leader that's cut off logs nothing, so the policy still applies afterward" {
  var trio = Trio(:skip)
  trio.wake(0, 9, [0, 1, 2])
  trio.wake(0, 10, [0])
  expect trio.logged(0) == ""
  trio.wake(0, 15, [0, 1, 2])
  expect trio.logged(0) == "10 skipped"
}

test "a clock that was ahead while nothing was due doesn't hide a new job's due times" {
  var trio = Trio(:skip)
  trio.wake(0, 9, [0, 1, 2])
  trio.requested.push(rule("digest", 2, :skip, "3 * * * *"))
  trio.wake(0, 3, [0, 1, 2])
  expect trio.logged(0) == "3 on_time"
}

test "a run that was logged but not committed before a crash is committed once, as it was logged" {
  var trio = Trio(:skip)
  trio.wake(0, 9, [0, 1, 2])

  // The follower answers a heartbeat, but the entry that comes next never reaches it.
  now = Surroundings { elapsed: 0s, wall_clock: minutes.start(10), requested: trio.requested }
  var in_flight = List<Message>()
  trio.schedulers[0].wake(now, edit in_flight)
  trio.schedulers[1].receive(in_flight.remove(0), now, edit in_flight)
  trio.schedulers[0].receive(in_flight.remove(1), now, edit in_flight)
  expect trio.logged(0) == "10 on_time" and trio.logged(1) == ""

  trio.schedulers[0].restart(0s)
  trio.wake(0, 25, [0, 1])
  expect trio.logged(1) == "10 on_time, 20 skipped"
}
