// A leader, node 0, with what it knows of the clocks. Times are in seconds, so 600 starts
// minute 10.
type Leader { clocks: Clocks, waits: Waits = Waits(), elapsed: Duration = 0s }

// Node 1's clock is an hour ahead and node 2 is silent, so at 10:58 the leader puts minute 10 off.
fn putting_off() -> Leader {
  var leader = Leader { clocks: Clocks(3) }
  leader.hear(from: 1, theirs: 3600 + 658, own: 658)
  leader
}

fn Leader.hear(edit self, from: NodeId, theirs: Int, own: Int) {
  @waits.forget_outages(@elapsed)
  for (id, seconds) in [(from, theirs), (0, own)] {
    @clocks.note(id, Moment.epoch() + seconds * 1s)
    @waits.note(id, Moment.epoch() + seconds * 1s, @elapsed)
  }

  if @waits.time_to_put_off(@clocks) is some(time) { @waits.put_off(time, @clocks, @elapsed) }
  @waits.decide(@clocks)
}

fn Leader.send_heartbeats(edit self, count: Int) {
  for _ in 0..count {
    @elapsed += 5s
    @clocks.start_round()
    @waits.start_round()
  }
}

// The minutes up to which it would settle now, in order.
fn Leader.times(self) -> List<Minute> {
  var times = List<Minute>()
  while @waits.next_time(@clocks, after: times.last() else 0) is some(time) { times.push(time) }
  times
}

test "a time that's in doubt is put off for a heartbeat, and dropped if a clock is set back" {
  var leader = putting_off()
  expect leader.times().is_empty()
  leader.send_heartbeats(1)
  expect leader.times().is_empty()

  own = each(599, 600, 663, 7200)
  leader.hear(from: 1, theirs: 3600 + 663, own)
  expect leader.times() == if own >= 600 { [10] } else { [] }
}

test "a time that was put off outlasts rounds with no majority, for up to 60 s" {
  var leader = putting_off()
  leader.send_heartbeats(each(2..=12))
  leader.elapsed += each(0ms, 1ms)
  own = 658 + leader.elapsed.seconds()
  leader.hear(from: 1, theirs: 3600 + own, own)
  expect leader.times() == if leader.elapsed <= 60s { [10] } else { [] }
}

test "a silent node counts by what its clock showed when the wait began" {
  (theirs, times) = each((661, "[10, 11]"), (662, "[10, 11]"), (663, "[11]"), (7200, "[70]"))
  var leader = putting_off()
  leader.elapsed = 3s
  leader.hear(from: 2, theirs, own: 661)
  expect "{leader.times()}" == times
}

test "a silent node has no say at the heartbeat that ends the wait, but has if that one is lost" {
  (heartbeats, first) = each((1, 10), (2, 11))
  var leader = putting_off()
  leader.send_heartbeats(heartbeats)
  leader.hear(from: 2, theirs: 700, own: 700)
  expect leader.times()[0] == first
}

test "an old reading doesn't make a majority with a clock that has gone ahead since" {
  var leader = putting_off()
  leader.send_heartbeats(2)
  leader.hear(from: 2, theirs: 3600 + 668, own: 668)
  expect leader.times() == [10]
}

test "a wait outlasts a slower majority, and a later minute doesn't overtake it" {
  var leader = putting_off()
  leader.send_heartbeats(1)
  leader.hear(from: 2, theirs: 63, own: 663)
  expect leader.times().is_empty()
  leader.hear(from: 1, theirs: 3600 + 663, own: 663)
  expect leader.times() == [10, 11]
}

test "a minute that's sure keeps its fate while it waits behind one that was put off" {
  var leader = putting_off()
  leader.send_heartbeats(12)
  leader.hear(from: 2, theirs: 718, own: 718)
  leader.send_heartbeats(1)
  leader.hear(from: 2, theirs: 723, own: 723)
  expect leader.times() == [10, 11, 12]
}
