import ./samples { backup, digest, rule }

// Some schedulers and one job, which is due every ten minutes.
type Cluster { schedulers: List<Scheduler>, requested: List<Rule> }

fn Cluster.new(policy: job.Policy, size: Size = 3) -> Cluster {
  Cluster {
    schedulers: List.filled_by(size, id => Scheduler(id, size, random.new(id))),
    requested: [rule(backup, 1, policy)],
  }
}

fn at_minute(minute: Minute, requested: [Rule]) -> Surroundings {
  Surroundings { elapsed: 0s, wall_clock: minutes.start(minute), requested }
}

// Gives a scheduler a message, or with none, wakes it. Returns what it sends.
fn Cluster.step(edit self, id: Int, heard: Envelope?, now: Surroundings) -> List<Envelope> {
  var outbox = List<Message>()
  if heard is some(envelope) {
    @schedulers[id].receive(envelope, now, edit outbox)
  } else {
    @schedulers[id].wake(now, edit outbox)
  }

  outbox.map(message => now.stamp(message, heard))
}

// Wakes a scheduler when the clocks show `minute`. Only the nodes in `group` get any messages.
fn Cluster.wake(edit self, id: Int, minute: Minute, group: [Int]) {
  requested = copy @requested
  now = at_minute(minute, requested)
  var in_flight = @step(id, none, now)
  while not in_flight.is_empty() {
    envelope = in_flight.remove(0)
    to = envelope.message.to
    if group.has(to) { in_flight.append(@step(to, envelope, now)) }
  }
}

type Body = raft.Body<Frozen<Command>>

// Gives node 0 a message when its steady clock shows an hour, and its wall clock `minute`. The
// sender's shows the same, unless that's given. The message is a reply to one of this `age`.
fn Cluster.tell(
  edit self,
  from: NodeId,
  body: Body,
  term: raft.Term = 1,
  minute: Minute = 10,
  sender_minute: Minute? = none,
  age: Duration = 0s,
) {
  requested = copy @requested
  envelope = Envelope {
    message: Message { from, to: 0, term, body },
    wall_clock: minutes.start(sender_minute else minute),
    sent_at: 1h,
    asked_at: 1h - age,
  }

  _ = @step(0, envelope, Surroundings { ..at_minute(minute, requested), elapsed: 1h })
}

// The answer of a follower that has node 0's whole log.
fn Cluster.full_answer(self) -> Body { :accepted(@schedulers[0].node.log.size) }

// Describes the records in a scheduler's whole log, committed or not.
fn Cluster.logged(self, id: Int) -> Text {
  var lines = List<Text>()
  for entry in @schedulers[id].node.log {
    :settle(settlement) = (entry.command else continue) else continue
    for record in settlement.records { lines.push("{record.due} {record.fate.name}") }
  }

  lines.join(", ")
}

test "a leader logs each due time once, and nothing in between" {
  var cluster = Cluster(:all)
  for minute in [1, 9, 10, 10, 11, 19, 20] { cluster.wake(0, minute, [0, 1, 2]) }
  expect cluster.logged(each(0..3)) == "10 on_time, 20 on_time"
  expect cluster.schedulers[0].node.log.size == 4
}

test "a new leader catches up from where the log ends" {
  var cluster = Cluster(:latest)
  cluster.wake(0, 10, [0, 1])
  cluster.schedulers[1].restart(0s)
  cluster.wake(1, 45, [1, 2])
  expect cluster.logged(2) == "10 on_time, 20 skipped, 30 skipped, 40 caught_up"
}

test "a new leader whose clock is behind repeats nothing" {
  var cluster = Cluster(:all)
  cluster.wake(0, 20, [0, 1])
  for minute in [5, 10, 20, 30] { cluster.wake(1, minute, [1, 2]) }
  expect cluster.logged(1) == "10 caught_up, 20 on_time, 30 on_time"
}

test "a leader that's cut off logs nothing, so the policy still applies afterward" {
  var cluster = Cluster(:skip)
  cluster.wake(0, 9, [0, 1, 2])
  cluster.wake(0, 10, [0])
  expect cluster.logged(0) == ""
  cluster.wake(0, 15, [0, 1, 2])
  expect cluster.logged(0) == "10 skipped"
}

test "a leader logs only once more than half of the nodes, itself included, have answered" {
  (size, needed) = each((2, 2), (3, 2), (4, 3), (5, 3))
  reached = each(1..=size)
  var cluster = Cluster(:skip, size)
  cluster.wake(0, 9, List.filled_by(size, id => id))
  cluster.wake(0, 10, List.filled_by(reached, id => id))
  expect cluster.logged(0) == if reached >= needed { "10 on_time" } else { "" }
}

test "an answer that's repeated, or from an earlier term, doesn't make up a majority" {
  var cluster = Cluster(:skip, 5)
  cluster.wake(0, 8, [0, 1, 2, 3, 4])
  cluster.schedulers[0].restart(0s)
  cluster.wake(0, 9, [0, 1, 2, 3, 4])
  cluster.wake(0, 10, [0, 1])

  (from, term) = each((1, 2), (2, 1))
  cluster.tell(from, cluster.full_answer(), term)
  expect cluster.logged(0) == ""
  cluster.tell(from: 2, cluster.full_answer(), term: 2)
  expect cluster.logged(0) == "10 on_time"
}

test "a refusal or a late vote doesn't make up a majority" {
  var cluster = Cluster(:skip)
  cluster.wake(0, 9, [0, 1, 2])
  cluster.wake(0, 10, [0])
  cluster.tell(from: 1, each(Body.vote, :refused(0)))
  expect cluster.logged(0) == ""
}

test "a node puts off standing when it gives its vote or is deposed, but not when it refuses a vote" {
  var cluster = Cluster(:skip)
  cluster.wake(0, 1, [0, 1, 2])
  expect cluster.schedulers[0].timer.wake_at == 5s

  // The first candidate's log is too short to get a vote, but its term deposes the leader.
  too_short = raft.LogEnd { term: 0, size: 0 }
  cluster.tell(from: 1, :ask_for_vote(too_short), term: 2)
  deposed = cluster.schedulers[0].timer.wake_at
  expect 1h + 15s <= deposed < 1h + 30s

  cluster.tell(from: 1, :ask_for_vote(too_short), term: 3)
  expect cluster.schedulers[0].timer.wake_at == deposed

  cluster.tell(from: 2, :ask_for_vote(raft.LogEnd { term: 1, size: 2 }), term: 3)
  voted = cluster.schedulers[0].timer.wake_at
  expect voted != deposed and 1h + 15s <= voted < 1h + 30s
}

test "a clock that was ahead while nothing was due doesn't hide a new job's due times" {
  var cluster = Cluster(:skip)
  cluster.wake(0, 9, [0, 1, 2])
  cluster.requested.push(rule(digest, 2, :skip, "3 * * * *"))
  cluster.wake(0, 3, [0, 1, 2])
  expect cluster.logged(0) == "3 on_time"
}

test "a leader logs that nothing was due, but only after more than a day of that" {
  var cluster = Cluster(:skip)
  cluster.requested = [rule(backup, 1, :skip, "@monthly")]
  for (minute, log_size) in [(1, 2), (1440, 2), (1441, 3), (2881, 3), (2882, 4)] {
    cluster.wake(0, minute, [0, 1, 2])
    expect cluster.schedulers[0].node.log.size == log_size and cluster.logged(0) == ""
  }
}

test "quiet days that a fast clock has logged don't hide a new schedule's due times" {
  var cluster = Cluster(:skip)
  cluster.requested = [rule(backup, 1, :skip, "@monthly")]
  cluster.wake(0, 5000, [0, 1, 2])
  cluster.requested.push(rule(backup, 2, :all))
  cluster.wake(1, 20, [1, 2])
  expect cluster.logged(1) == "10 caught_up, 20 on_time"
}

test "an election doesn't make a node search the same quiet minutes again" {
  var cluster = Cluster(:skip)
  cluster.wake(0, 9, [0, 1, 2])
  for _ in 0..2 { cluster.wake(1, 9, [0, 1, 2]) }
  expect cluster.schedulers[0].applied == 3 and cluster.schedulers[0].agenda.quiet_through == 9
}

test "a run that was logged but not committed before a crash is committed once, as it was logged" {
  var cluster = Cluster(:skip)
  cluster.wake(0, 9, [0, 1, 2])

  // The follower answers a heartbeat, but the entry that comes next never reaches it.
  requested = copy cluster.requested
  now = at_minute(10, requested)
  heartbeats = cluster.step(0, none, now)
  answers = cluster.step(1, heartbeats[0], now)
  _ = cluster.step(0, answers[0], now)
  expect cluster.logged(0) == "10 on_time" and cluster.logged(1) == ""

  cluster.schedulers[0].restart(0s)
  cluster.wake(0, 25, [0, 1])
  expect cluster.logged(1) == "10 on_time, 20 skipped"
}

test "a reading doesn't count if it took more than 30 s" {
  var cluster = Cluster(:skip)
  cluster.wake(0, 9, [0, 1, 2])
  cluster.wake(0, 10, [0])
  cluster.tell(from: 1, cluster.full_answer(), age: 30s + 1ms)
  expect cluster.logged(0) == ""
  cluster.tell(from: 1, cluster.full_answer(), age: 30s)
  expect cluster.logged(0) == "10 on_time"
}

test "a reading doesn't count once a newer one has come, even after another heartbeat" {
  var cluster = Cluster(:skip)
  cluster.wake(0, 9, [0, 1, 2])
  cluster.tell(from: 1, cluster.full_answer(), sender_minute: 9, age: 5s)
  cluster.wake(0, 10, [0])
  cluster.tell(from: 1, cluster.full_answer(), age: 10s)
  expect cluster.logged(0) == ""
}

test "a rule makes a node search the quiet minutes again only if it's due in one of them" {
  (from, schedule, quiet_through) =
    each((10, "* * * * *", 9), (2, "10 * * * *", 9), (2, "9 * * * *", minutes.earliest))
  var cluster = Cluster(:skip)
  cluster.wake(0, 9, [0, 1, 2])
  cluster.requested.push(rule(digest, from, :skip, schedule))
  cluster.wake(0, 1, [0, 1, 2])
  expect cluster.schedulers[0].applied == 3
  expect cluster.schedulers[0].agenda.quiet_through == max(quiet_through, 1)
}

test "a run is logged at the first answer in its minute, after all rules, committed or not" {
  var cluster = Cluster(:skip)
  cluster.wake(0, 9, [0, 1, 2])
  heartbeat = cluster.full_answer()

  // These rules are logged, but reach nobody.
  for _ in 0..each(0..3) {
    cluster.requested.push(rule(digest, each(5, 11), :skip, "@yearly"))
    cluster.tell(from: 1, heartbeat, minute: 9)
  }

  cluster.wake(0, 10, [0])
  cluster.requested.push(rule(backup, 10, :all))
  cluster.tell(from: 1, heartbeat)
  expect cluster.logged(0) == "10 on_time"

  cluster.wake(0, 10, [0, 1, 2])
  expect cluster.schedulers[0].agenda.calendar.rule_count == cluster.requested.size
  command = cluster.schedulers[0].node.log.last()?.command else panic("something was logged")
  expect command is :settle(settlement) and settlement.records[0].policy == :all
}

test "a catch-up waits for one batch of rules in flight, but not for rules that follow rules" {
  var cluster = Cluster(:all)
  cluster.wake(0, 1, [0, 1, 2])
  (minute, at_first) = each((9, "10 caught_up, 20 caught_up"), (10, "10 on_time"))
  cluster.wake(0, minute, [0, 1, 2])  // Only minute 10 puts a settlement after the first rule.
  heartbeat = cluster.full_answer()

  cluster.requested.push(rule(digest, 11, :skip, "@yearly"))
  cluster.tell(from: 1, heartbeat, minute: 25)
  expect cluster.logged(0) == at_first

  cluster.requested.push(rule(digest, 11, :all, "@yearly"))
  cluster.tell(from: 1, heartbeat, minute: 25)
  expect cluster.logged(0).ends_with("20 caught_up")
}
