// After the helpers, these tests are in groups: failovers, events, the network, wrong clocks, waits
// and streams of lines.
import time
import zone
import ./minutes

const first_day = time.Date { year: 2027, month: 3, day: 1 }.start_of_day()

fn node_name(id: NodeId) -> Str { ["a", "b", "c", "d", "e", "f", "g"][id] }

// Writes an event for this long after the start of the first day.
fn timed(at: Duration, event: Str) -> Text { "{zone.format("%T.%3f", first_day + at)} {event}" }

// Makes a scenario from events, each of which starts with a time of day. They may be in any order,
// but those at the same time keep theirs.
fn scenario_of(events: [Text], node_count: Size = 3) -> Scenario {
  nodes = List.filled_by(node_count, id => node_name(id)).join(" ")
  in_order = events.sorted_by(event => first_day_at(event.cut(' ').0))
  scenario.parse("nodes {nodes}\n" + in_order.map(event => "2027-03-01 {event}\n").join(""))
}

fn first_day_at(time_of_day: Str) -> Moment {
  time.date(first_day).at(time.TimeOfDay.parse(time_of_day) else panic("a bad sample"))
}

fn run_events(events: [Text], seed: Int, node_count: Size = 3) -> Audit {
  run(scenario_of(events, node_count), seed).audit
}

fn run_with_each_seed(events: [Text]) -> Audit { run_events(events, seed: each(0..5)) }

// Runs an hourly job. Node b leads, and its heartbeats come just after the 4th second of each
// minute, the 9th and so on.
fn run_hourly_job(events: [Text]) -> Audit {
  opening: List<Text> = ["00:00 delay 0s", "00:01 job backup latest @hourly"]
  run_events(opening + events, seed: 1)
}

const to_the_minute = "%R"
const to_the_second = "%T"

// Describes each record, with the true time at which it was committed.
fn fates(audit: Audit, format: Str = to_the_minute) -> List<Text> {
  List.filled_by(audit.commits.size, at => {
    record = audit.history.records[at]
    due = zone.format("%R", minutes.start(record.due))
    "{due} {record.fate.name} at {zone.format(format, audit.commits[at].at)}"
  })
}

// ---- Failovers and outages ----

test "a failover just before a due time doesn't miss it" {
  events: List<Text> = ["00:30 job backup skip @hourly", "00:59:58 crash leader", "01:10 end"]
  expect fates(run_with_each_seed(events)) == ["01:00 on_time at 01:00"]
}

test "a leader that crashes at any point in a firing neither repeats it nor loses it" {
  // Messages are slow here, so that the crashes fall between all the steps of a commit.
  crash = "01:00:{each(0..10).zero_pad(2)}.{each(0, 250, 500, 750).zero_pad(3)} crash leader"
  audit = run_events(["00:55 job backup all @hourly", "00:55 delay 1s", crash, "01:05 end"], 1)
  expect audit.history.records.size == 1 and audit.history.records[0].fate != :skipped
}

test "nothing is committed without a majority, and the policy applies when one is back" {
  (fault, repair) = each(
    ("crash all", "recover all"),
    ("crash followers", "recover followers"),
    ("lose 100%", "lose 0%"),
  )
  events: List<Text> = [
    "00:30 job backup latest @hourly",
    "00:59:58 {fault}",
    "02:30 {repair}",
    "03:10 end",
  ]
  expect fates(run_with_each_seed(events))
    == ["01:00 skipped at 02:30", "02:00 caught_up at 02:30", "03:00 on_time at 03:00"]
}

test "the majority carries on without a leader that's cut off, and nothing repeats when it's back" {
  events: List<Text> = [
    "00:30 job backup all @hourly",
    "00:50 isolate leader",
    "01:30 heal",
    "02:10 end",
  ]
  expect fates(run_with_each_seed(events)) == ["01:00 on_time at 01:00", "02:00 on_time at 02:00"]
}

test "rules that are asked for in an outage count from when they were asked for" {
  events: List<Text> = [
    "00:30 crash all",
    "00:40 job backup all @hourly",
    "02:00 policy backup skip",
    "02:30 recover a b",
    "02:40 end",
  ]
  expect fates(run_with_each_seed(events)) == ["01:00 caught_up at 02:30", "02:00 skipped at 02:30"]
}

// ---- Events ----

test "recovering a node that's up doesn't disturb it" {
  expect run_events(["00:30 heal", "00:35 recover all", "00:40 end"], 1).elections.size == 1
}

test "a clock's offset outlives a crash" {
  events: List<Text> = [
    "00:30 job backup all @hourly",
    "00:35 clock all -20m",
    "00:40 crash all",
    "00:45 recover all",
    "01:30 end",
  ]
  expect fates(run_with_each_seed(events)) == ["01:00 on_time at 01:20"]
}

test "events at the same time happen in the file's order" {
  start = "00:30 job backup all @hourly"
  expect fates(run_with_each_seed([start, "00:40 recover all", "00:40 crash all", "01:10 end"]))
    .is_empty()
  expect fates(run_with_each_seed([
    start,
    "00:40 crash all",
    "00:40 recover all",
    "01:10 end",
  ])).size == 1
}

test "an event comes before a timer or a message at the same time" {
  // A node that's alone is elected by its timer, and one of three by a message.
  start = "nodes {each("a", "a b c")}\n2027-03-01 00:00 heal\n"
  end = "2027-03-01 00:01 end"
  elected = run(scenario.parse(start + end), 1).audit.elections.values()[0].at
  (later, elections) = each((0ms, 0), (1ms, 1))
  crash = "{zone.format("%F %T.%3f", elected + later)} crash all\n"
  expect run(scenario.parse(start + crash + end), 1).audit.elections.size == elections
}

test "`leader` is the latest term's winner, though one that's cut off still thinks it leads" {
  parsed = scenario_of(["00:00 heal", "00:05 isolate leader", "00:10 end"])
  isolate = parsed.events[1]
  var simulation = Simulation(3, parsed.start, seed: 1)
  simulation.run_until(isolate.at)
  simulation.apply(isolate)
  simulation.run_until(parsed.end)

  [first, second] = simulation.audit.elections.values() else panic("expected two elections")
  simulation.step(first.winner, none)
  expect simulation.machines[first.winner].scheduler.is_leader()
  expect simulation.nodes_for([:leader], isolate) == [second.winner]
  expect simulation.nodes_for([:followers], isolate) == [0, 1, 2].filter(id => id != second.winner)
}

expect run_events(["00:30 crash leader", "00:40 end"], 1) fails Invalid { line_number: 2, .. }
expect run_events(["00:30 crash followers", "00:40 end"], 1) fails Invalid { line_number: 2, .. }

// ---- The network ----

// Has each node send a message to each other one, 100 times over, after these events. Returns how
// long each copy that arrives took.
fn travel_times(events: [Str]) -> List<Duration> {
  parsed = scenario_of(events.map(event => "00:00 {event}") + ["00:01 end"])
  var simulation = Simulation(3, parsed.start, seed: 1)
  for event in parsed.events { simulation.apply(event) }
  for _ in 0..100 {
    for id in 0..3 { simulation.step(id, none) }
  }

  var times = List<Duration>()
  while simulation.network.next_arrival() is some(arrival) {
    if simulation.network.deliver() is not none { times.push(arrival) }
  }

  times
}

fn arrivals(events: [Str]) -> Int { travel_times(events).size }

test arrivals {
  []                           => 600
  ["repeat 100%"]              => 1200
  ["repeat 100%", "repeat 0%"] => 600
  ["lose 100%"]                => 0
  ["isolate a"]                => 200
  ["isolate a", "heal"]        => 600
  ["crash a b"]                => 200
}

test "a share of the messages is lost or repeated, as the scenario says" {
  expect 440 < arrivals(["lose 20%"]) < 520
  expect 680 < arrivals(["repeat 20%"]) < 760
}

test "messages take any time up to the scenario's delay, which starts at 50ms" {
  (event, longest) = each(("heal", 50ms), ("delay 0s", 0s), ("delay 2s", 2s), ("delay 3h", 3h))
  times = travel_times([event])
  expect times[0] <= longest / 20
  expect longest - longest / 20 <= times[times.size - 1] <= longest
}

// ---- Wrong clocks ----

test "a new leader whose clock is behind doesn't fire again" {
  events: List<Text> = [
    "00:30 job backup all @hourly",
    "01:05 clock followers -20m",
    "01:05 crash leader",
    "02:30 end",
  ]
  expect fates(run_with_each_seed(events)) == ["01:00 on_time at 01:00", "02:00 on_time at 02:20"]
}

test "what fast clocks fired early isn't fired again when its time comes" {
  events: List<Text> = [
    "00:30 job backup all @hourly",
    "00:40 clock all 30m",
    "00:45 clock all 0s",
    "00:45 crash leader",
    "02:10 end",
  ]
  expect fates(run_with_each_seed(events)) == ["01:00 caught_up at 00:40", "02:00 on_time at 02:00"]
}

test "clocks that are ahead one after the other don't make up a majority" {
  (first, second) = each(("a", "b"), ("b", "a"), ("a", "c"))
  events: List<Text> = [
    "00:20 {each("heal", "crash c")}",
    "00:30 clock {first} 3h",
    "00:40:06 clock {first} 0s",
    "00:40:06 clock {second} 3h",
    "00:50 end",
  ]
  expect fates(run_hourly_job(events), to_the_second).is_empty()
}

test "`latest` fires once even if an outage ends while a heartbeat is on its way" {
  // Such a heartbeat can reach the node with the slow clock, and have just missed the other.
  outage: List<Text> = [
    "00:01 job backup latest */10 * * * *",
    "00:02 clock {each("a", "b", "c")} -20m",
    "00:02 crash followers",
  ]
  seed = each(0..5)
  elected = run_events(outage + ["00:03 end"], seed).elections.values()[0].at
  recovery = "{zone.format("%T.%3f", elected + 34m + each(10ms, 25ms, 40ms))} recover all"
  audit = run_events(outage + [recovery, "00:39 end"], seed)
  expect audit.history.records.map(record => record.fate) == [:skipped, :skipped, :caught_up]
}

test "a slow network still tells the leader the time" {
  events: List<Text> = [
    "00:30 job backup skip @hourly",
    "00:35 delay 10s",
    "00:35 clock leader {each("0s", "-3h", "3h")}",
    "01:10 end",
  ]
  audit = run_with_each_seed(events)
  expect audit.history.records.map(record => record.fate) == [:on_time]
}

fn draw_offset(edit rng: random.Rng) -> Duration {
  rng.between(-90, 90) * [0s, 1s, 1m, 1h][rng.below(4)]
}

// The jobs are due at the start of every period of ten minutes. Outages start and end well clear of
// that, so the fates follow from the outages alone.
test "on a good network, a minority's clocks change no fate" (seed: Int) {
  var rng = random.new(seed)
  node_count = rng.between(3, 7)
  var events: List<Text> = [timed(0s, "repeat {rng.below(101)}%"), timed(85m, "end")]
  events.push(timed(0s, "delay {[0, 50][rng.below(2)]}ms"))
  for policy in ["all", "latest", "skip"] {
    events.push(timed(1m, "job {policy} {policy} */10 * * * *"))
  }

  is_missed = List.filled_by(9, period => 0 < period < 8 and rng.below(2) == 0)
  outages = [
    ("crash all", "recover all"),
    ("crash followers", "recover all"),
    ("lose 100%", "lose 0%"),
  ]
  (fault, repair) = outages[rng.below(outages.size)]
  for period in 1..is_missed.size {
    if is_missed[period] == is_missed[period - 1] { continue }
    at = period * 10m - 8m + rng.below(60_000) * 1ms
    events.push(timed(at, if is_missed[period] { fault } else { repair }))
  }

  minority = (node_count - 1) / 2
  for _ in 0..rng.below(20) {
    event = "clock {node_name(rng.below(minority))} {draw_offset(edit rng).seconds()}s"
    events.push(timed(rng.below((85m).ms()) * 1ms, event))
  }

  if rng.below(2) == 0 { events.push(timed(rng.below(8) * 10m + 2m, "isolate a")) }

  audit = run_events(events, seed, node_count)
  expect audit.history.records.size == 8 * 3
  for at, record in audit.history.records {
    due = minutes.start(record.due)
    period = (due - first_day) / 10m
    if is_missed[period] {
      runs = record.policy == :all or record.policy == :latest and not is_missed[period + 1]
      expect record.fate == if runs { :caught_up } else { :skipped }
    } else {
      expect record.fate == :on_time and due <= audit.commits[at].at
    }
  }
}

fn draw_trouble(edit rng: random.Rng, node_count: Size) -> Text {
  node = node_name(rng.below(node_count))
  match rng.below(12) {
    0 => "crash {node}"
    1 => "recover all"
    2 => "isolate {node}"
    3 => "heal"
    4 => "lose {rng.below(40)}%"
    5 => "repeat {rng.below(101)}%"
    6 | 7 => "delay {[0, 0, 1, 10, 300][rng.below(5)]}s"
    8 => "clock all 0s"
    else => "clock {node} {draw_offset(edit rng).seconds()}s"
  }
}

test "whatever goes wrong, a leader only logs a time that a majority's clocks showed lately" (
  seed: Int,
) {
  var rng = random.new(seed)
  node_count = rng.between(1, 5)
  var events: List<Text> = [timed(0s, "job tick skip * * * * *"), timed(15m, "end")]
  for _ in 0..rng.below(120) {
    events.push(timed(rng.below(900) * 1s, draw_trouble(edit rng, node_count)))
  }

  parsed = scenario_of(events, node_count)
  var simulation = Simulation(node_count, first_day, seed)
  var shown = List.filled(node_count, List<Moment>())  // by each clock, at the end of each second
  var seen = Set<(Term, Int)>()
  for second in 0..900 {
    now = first_day + second * 1s
    for event in parsed.events {
      if event.at == now { simulation.apply(event) }
    }

    simulation.run_until(now + 1s)
    for id, machine in simulation.machines { shown[id].push(now + 999ms + machine.clock_offset) }
    for machine in simulation.machines {
      for at, entry in machine.scheduler.node.log {
        :settle(settlement) = (entry.command else continue) else continue
        if seen.has((entry.term, at)) { continue }
        seen.add((entry.term, at))
        through = minutes.start(settlement.through)
        reached = shown.count(times => times.last_items(40).any(clock => clock >= through))
        expect 2 * reached > node_count
      }
    }
  }
}

// ---- Runs that wait for a silent node ----

test "one wrong clock doesn't put a run off when all nodes answer" {
  clock = "00:30 clock {each("a", "b", "c")} {each("-3h", "-1m", "1m", "3h")}"
  expect fates(run_hourly_job([clock, "01:10 end"]), to_the_second) == ["01:00 on_time at 01:00:04"]
}

test "a silent node puts a run off by one heartbeat, and only if its clock could matter" {
  (offset, second) = each(("0s", "04"), ("3h", "09"))
  events: List<Text> = [
    "00:30 {each("crash", "isolate")} c",
    "00:30 clock {each("a", "b")} {offset}",
    "01:10 end",
  ]
  expect fates(run_hourly_job(events), to_the_second) == ["01:00 on_time at 01:00:{second}"]
}

test "a new rule doesn't put a run off any further" {
  events: List<Text> = [
    "00:30 crash c",
    "00:30 clock a 3h",
    "01:00:06 policy backup skip",
    "01:10 end",
  ]
  expect fates(run_hourly_job(events), to_the_second) == ["01:00 on_time at 01:00:09"]
}

test "a run that's put off is missed if the leader changes, even to the same node" {
  events: List<Text> = [
    "01:00 delay 0s",
    "01:00 job digest skip 0 2 * * *",
    "01:00 clock b 1h",
    "01:30 crash all",
    "02:00:30 recover a b",
    "02:00:56 crash a",
    "02:00:56 crash b",
    "02:00:57 recover a",
    "02:01:10 recover b",
    "02:10 end",
  ]
  audit = run_events(events, seed: 1)
  [_, before, after] = audit.elections.values() else panic("expected three elections")
  expect before.winner == 0 and after.winner == 0
  expect audit.history.records.map(record => record.fate) == [:skipped]
}

// Followers come and go, while one node leads throughout. A minority's clocks are fast, so the
// schedulers' time is always the true time, but it's often in doubt.
test "a wait of up to 60 s under one leader never makes a run late" (seed: Int) {
  var rng = random.new(seed)
  node_count = rng.between(3, 7)
  var events: List<Text> = [timed(0s, "delay 0s"), timed(0s, "job tick skip * * * * *")]
  election = run_events(events + [timed(1m, "end")], seed, node_count).elections.values()[0]
  for _ in 0..(node_count - 1) / 2 {
    events.push(timed(1m, "clock {node_name(rng.below(node_count))} 1h"))
  }

  var is_up = List.filled(node_count, true), answered = List<Moment>()
  for beat in 15..400 {
    heartbeat = election.at + beat * 5s
    changes = if beat == 390 { node_count } else if beat < 390 { rng.below(4) / 2 } else { 0 }
    for change in 0..changes {
      id = if beat == 390 { change } else { rng.below(node_count) }
      if id == election.winner { continue }
      is_up[id] = beat == 390 or rng.below(5) < 2
      at = heartbeat - first_day - [1s, 4s][rng.below(2)]
      events.push(timed(at, "{if is_up[id] { "recover" } else { "crash" }} {node_name(id)}"))
    }

    if 2 * is_up.count(up => up) > node_count { answered.push(heartbeat) }
  }

  audit = run_events(events + [timed(35m, "end")], seed, node_count)
  expect audit.elections.size == 1 and audit.history.records.size == 35
  for at, record in audit.history.records {
    due = minutes.start(record.due)
    if answered.filter(heartbeat => heartbeat >= due) is [first, next, ..]
        and first < due + 1m
        and next - first <= 60s {
      expect record.fate == :on_time and audit.commits[at].at <= next
    }

    expect record.fate == :skipped or audit.commits[at].at < due + 2m
  }
}

// ---- Streams of lines ----

test "a stream of lines about other jobs doesn't make a healthy cluster skip a run" {
  (node_count, delay, seed) = each((3, "2s", 1), (5, "5s", each(1..=10)))
  var events: List<Text> = [
    timed(1h, "job digest skip 0 2 * * *"),
    timed(1h, "delay {delay}"),
    timed(125m, "end"),
  ]
  for second in 0..180 {
    events.push(timed(119m + second * 1s, "job j{second} all @yearly"))
  }

  audit = run_events(events, seed, node_count)
  expect audit.history.records.map(record => record.fate) == [:on_time]
}

test "a stream of lines doesn't hold up a catch-up either" {
  var events: List<Text> = [
    timed(0s, "job backup all 5 0 * * *"),
    timed(0s, "delay 2s"),
    timed(1m, "crash all"),
    timed(10m, "recover all"),
    timed(20m, "end"),
  ]
  for step in 0..3000 { events.push(timed(9m + step * 200ms, "policy backup skip")) }
  audit = run_events(events, seed: each(0..5), node_count: 5)
  expect audit.history.records.map(record => record.fate) == [:caught_up]
  elected = audit.elections.values().last()?.at else panic("expected an election")
  expect audit.commits[0].at - elected < 20s
}

// The clocks are all wrong by the same amount, which may put every line's date in their past.
test "however many lines keep coming, each run is committed within its minute" (seed: Int) {
  var rng = random.new(seed)
  offset = [0s, 0s, 3m, -3m][rng.below(4)]
  var events: List<Text> = [
    timed(0s, "clock all {offset.seconds()}s"),
    timed(0s, "job j0 all @yearly"),
    timed(0s, "job tick skip 10-14 * * * *"),
    timed(2m, "delay {[50, 2000, 5000][rng.below(3)]}ms"),
    timed(2m, "repeat {rng.below(20)}%"),
    timed(20m, "end"),
  ]
  longest_gap = [600, 2000, 20_000][rng.below(3)]
  var at = 9m - offset
  while at < 15m - offset {
    lines = ["job j{rng.below(9)} all @yearly", "policy j0 skip", "zone j0 UTC", "policy tick skip"]
    events.push(timed(at, lines[rng.below(lines.size)]))
    at += rng.below(longest_gap) * 1ms
  }

  audit = run_events(events, seed, node_count: rng.between(1, 7))
  expect audit.history.records.size == 5
  for index, record in audit.history.records {
    expect record.fate == :on_time
    expect minutes.containing(audit.commits[index].at + offset) == record.due
  }
}
