// Random scenarios go through the whole program, and the printed table is compared with a model
// that works out each due time by itself.
import random
import time
import zone
import ./job { JobId }
import ./minutes
import ./report { due_times }
import ./scenario
import ./simulation { Outcome }

// Stories start on a Sunday, ten minutes before a new hour, day, week and month.
const midnight = time.Date { year: 2027, month: 3, day: 1 }.start_of_day()
const start = midnight - 10m

const policies = ["all", "latest", "skip"]

// The model knows jobs by these, whatever they're renamed to. `tick` is always due every minute.
const job_keys = ["backup", "digest", "tick"]

// There's just one to spare, so jobs often take each other's old names.
const job_names = ["backup", "digest", "spare", "tick"]

// None of these zones' clocks changes during a story.
table Place | zone: Str          | offset: Duration | shown: Str {
  utc       | "UTC"              | 0m               | "+00:00"
  berlin    | "Europe/Berlin"    | 1h               | "+01:00"
  kathmandu | "Asia/Kathmandu"   | 345m             | "+05:45"
  new_york  | "America/New_York" | -5h              | "-05:00"
}

table Pattern  | cron: Str {
  every_minute | "* * * * *"
  every_other  | "*/2 * * * *"
  every_fifth  | "*/5 * * * *"
  listed       | "3,4,11,53,59 * * * *"
  ranged       | "5-20/3 0 * * *"
  daily        | "@daily"
  mondays      | "* * * * mon"
  month_end    | "* * L * *"
}

// This holds for the two days that a story can reach.
fn Pattern.is_due(self, at: Moment) -> Bool {
  since_midnight = (at - midnight) / 1m
  minute = since_midnight.floor_mod(60)
  match self {
    :every_minute => true
    :every_other => minute % 2 == 0
    :every_fifth => minute % 5 == 0
    :listed => [3, 4, 11, 53, 59].has(minute)
    :ranged => [5, 8, 11, 14, 17, 20].has(since_midnight)
    :daily => at == midnight
    :mondays => at >= midnight
    :month_end => at < midnight
  }
}

// Returns true if it's due on a clock that shows `local`, and had been as far as `reached`.
fn Pattern.is_due_after(self, reached: Moment, local: Moment) -> Bool {
  if self is not :ranged | :daily { return @is_due(local) }
  any step in 1..(local - reached) / 1m + 1 { @is_due(reached + step * 1m) }
}

data Request {
  job: Text,
  at: Moment,
  pattern: Pattern,
  policy: Text,
  place: Place?,  // none for a job that hasn't been given a zone
  is_job_line: Bool,
  latest_clock: Moment,  // No clock had shown a later time than this by then.
}

data Naming { job: Text, at: Moment, name: Text }

// A scenario as it's being made up, and what the model needs to know about it.
type Story {
  text: Text,
  has_zones: Bool,
  has_renames: Bool,
  now: Moment = start,
  requests: List<Request> = [],
  namings: List<Naming> = [],
  most_ahead: Duration = 0s,  // the furthest that any clock has been ahead
}

fn Story.add(edit self, event: Str) { @text.add("{zone.format("%F %T.%3f", @now)} {event}\n") }

// Jobs are numbered in the order of their first requests.
fn Story.id_of(self, job: Str) -> JobId? {
  Set.of(@requests.map(request => request.job)).keys().find(job)
}

fn Story.name_at(self, job: Str, at: Moment) -> Text? {
  @namings.last_where(naming => naming.job == job and naming.at <= at)?.name
}

// Draws a name that no job has now.
fn Story.draw_name(self, edit rng: random.Rng) -> Text {
  free = job_names.filter(name => job_keys.all(job => @name_at(job, @now) != name))
  free[rng.below(free.size)]
}

// This draws the same numbers in a story without renames, so that the rest of it is the same.
fn Story.rename(edit self, edit rng: random.Rng) {
  job = job_keys[rng.below(job_keys.size)]
  name = @draw_name(edit rng)
  old_name = @name_at(job, @now) else return
  if not @has_renames { return }
  @add("rename {old_name} {name}")
  @namings.push(Naming { job, at: @now, name })
}

// Adds a job, moves it, changes its policy, or replaces it.
fn Story.request(edit self, edit rng: random.Rng, job: Str) {
  name = @name_at(job, @now) else @draw_name(edit rng)
  @namings.push(Naming { job, at: @now, name })

  var policy: Text = policies[rng.below(policies.size)], place: Place? = none, is_job_line = true
  if @has_zones and rng.below(3) > 0 { place = Place.all[rng.below(Place.all.size)] }
  var pattern = if job == "tick" { :every_minute } else { Pattern.all[rng.below(Pattern.all.size)] }
  if @requests.last_where(request => request.job == job) is some(last) and rng.below(2) == 0 {
    pattern = last.pattern
    is_job_line = false
    if place is some(moved) {
      policy = last.policy
      @add("zone {name} {moved.zone}")
    } else {
      place = last.place
      @add("policy {name} {policy}")
    }
  } else if place is some(named) {
    @add("job {name} {policy} {pattern.cron} in {named.zone}")
  } else {
    @add("job {name} {policy} {pattern.cron}")
  }

  @requests.push(Request {
    job,
    at: @now,
    pattern,
    policy,
    place,
    is_job_line,
    latest_clock: @now + @most_ahead,
  })
}

// Makes up a time of trouble, in which the operator also adds, changes and renames jobs.
fn make_trouble(
  edit rng: random.Rng,
  has_fast_clocks: Bool,
  has_zones: Bool,
  has_renames: Bool,
) -> Story {
  nodes = List.filled_by(rng.between(1, 5), id => "n{id}")
  var story = Story { text: "nodes {nodes.join(" ")}\n", has_zones, has_renames }
  for job in ["tick", "backup"] { story.request(edit rng, job) }
  story.now += 2m
  for _ in 0..rng.below(60) {
    story.now += rng.below([100, 5000, 150_000][rng.below(3)]) * 1ms
    targets = nodes + ["leader", "leader", "followers", "all"]
    who = targets[rng.below(targets.size)]
    match rng.below(14) {
      0 | 1 => story.add("crash {who}")
      2 | 3 => story.add("recover {["all", who][rng.below(2)]}")
      4 | 5 => {
        offset = rng.between(-600, if has_fast_clocks { 600 } else { 0 })
        story.add("clock {who} {offset}s")
        story.most_ahead = max(story.most_ahead, offset * 1s)
      }
      6 => story.add("isolate {who}")
      7 => story.add("heal")
      8 => story.add("lose {rng.below(60)}%")
      9 => story.add("repeat {rng.below(101)}%")
      10 => story.add("delay {[0, 1, 5, 40][rng.below(4)]}s")
      else => story.request(edit rng, job_keys[rng.below(job_keys.size)])
    }

    while rng.below(4) == 0 { story.rename(edit rng) }
  }

  story
}

// Ends the story `past` the start of a later minute.
fn Story.end(edit self, minutes_later: Int, past: Duration) {
  @now = start + ((@now - start) / 1m + minutes_later) * 1m + past
  @add("end")
}

// How many records come before each request in the committed log. All of them come before one that
// was never committed.
fn records_before_requests(outcome: Outcome) -> List<Int> {
  var counts = List<Int>(), count = 0
  for entry in outcome.audit.committed {
    match (entry.command else continue) {
      :define(rules) => counts.grow_by(rules.size, count)
      :settle(settlement) => count += settlement.records.size
    }
  }

  counts.grow_to(outcome.requested.size, count)
  counts
}

// When each request takes effect: at once, or else just after a record that a fast clock had
// already made. Only the log shows whether a record in flight came first, so that's all the model
// takes from it.
fn Story.starts(self, outcome: Outcome) -> List<Moment> {
  counts = records_before_requests(outcome)
  expect counts.size == @requests.size

  var starts = List<Moment>()
  for index, request in @requests {
    // Nothing may overtake a request, except the one settlement that was already in flight.
    overtaking = outcome.audit.commits[..counts[index]].filter(commit => commit.at >= request.at)
    expect overtaking.all(commit => commit == overtaking[0])

    var from = request.at
    for record in outcome.audit.history.records[..counts[index]] {
      due = minutes.start(record.due)
      expect due <= request.latest_clock
      if record.job == @id_of(request.job) { from = max(from, due + 1ms) }
    }

    starts.push(from)
  }

  starts
}

data Expected { job: Text, due: Text, local: Text, name: Text, policy: Text }

// Each line that the table should have. It goes up to the end, or as far as a fast clock has
// recorded the job.
fn Story.expected(self, outcome: Outcome) -> List<Expected> {
  starts = @starts(outcome)
  names_a_zone = @requests.any(request => request.place is not none)
  var lines = List<Expected>(), reached = Map<Text, Moment>()
  for minute in 0..=(@now + @most_ahead - start) / 1m {
    due = start + minute * 1m
    for job in job_keys {
      var in_force: Request? = none, is_fresh = false
      for index, request in @requests {
        if request.job != job or starts[index] > due { continue }
        in_force = request
        if request.is_job_line and starts[index] > due - 1m { is_fresh = true }
      }

      request = in_force else continue
      place = request.place else :utc
      local = due + place.offset
      if is_fresh { reached[job] = local - 1m }
      edit furthest = reached.get(job) else panic("a job starts with a `job` line")
      is_due = request.pattern.is_due_after(furthest, local)
      furthest = max(furthest, local)

      is_listed = due < @now or outcome.audit.history.records.any(record => {
        record.job == @id_of(job) and minutes.start(record.due) >= due
      })

      if is_listed and is_due {
        shown = if names_a_zone { "{zone.format("%F %R", local)} {place.shown}" } else { "" }
        name = @name_at(job, due) else panic("a job has a name once it has started")
        lines.push(Expected {
          job,
          due: zone.format("%F %R", due),
          local: shown,
          name,
          policy: request.policy,
        })
      }
    }
  }

  lines.sorted_by(line => (line.due[..], line.name[..]))
}

data Line { due: Text, local: Text, job: Text, policy: Text, fate: Text, committed: Text? }

fn read_line(line: Str, has_local: Bool) -> Line {
  var cells = line.split_text("  ").map(cell => cell.trim()).filter(cell => not cell.is_empty())
  local = if has_local { cells.remove(1) } else { "" }
  match cells {
    [due, job, policy, "pending"] => Line {
      due,
      local,
      job,
      policy,
      fate: "pending",
      committed: none,
    }
    [due, job, policy, fate, committed, _] => Line { due, local, job, policy, fate, committed }
    else => panic("this isn't a line of the table: {line}")
  }
}

fn expected_summary(lines: [Line]) -> Text {
  counts = ["fired", "fired late", "skipped", "pending"].map(fate => {
    "{lines.count(line => line.fate == fate)} {fate}"
  })

  "{lines.size} due times: {counts.join(", ")}"
}

// Runs the story, compares its table with the model, and returns the table's lines.
fn Story.check(self, seed: Int) -> List<Line> {
  parsed = scenario.parse(@text)
  outcome = simulation.run(parsed, seed)
  printed = due_times(parsed, outcome).lines()
  lines = printed[1..printed.size - 2].map(line => read_line(line, printed[0].contains("LOCAL")))
  expected = @expected(outcome)
  expect lines.map(line => (line.due, line.local, line.job, line.policy))
    == expected.map(line => (line.due, line.local, line.name, line.policy))
  expect Set.of(lines.map(line => (line.due, line.job))).size == lines.size
  expect printed[printed.size - 1] == expected_summary(lines)
  expect lines.count(line => line.committed is not none) == outcome.audit.history.records.size

  for at, line in lines {
    var later_runs = List<Line>()
    for later in at + 1..lines.size {
      if expected[later].job == expected[at].job { later_runs.push(lines[later]) }
    }

    expect (line.fate == "pending") == (line.committed is none)
    expect line.fate != "pending" or later_runs.all(later => later.fate == "pending")
    expect line.policy != "all" or line.fate != "skipped"
    expect line.policy != "skip" or line.fate != "fired late"
    if line.committed is some(committed) { expect @most_ahead > 0s or committed >= line.due }

    // A run under `latest` is only skipped in favor of a later one, which is committed with it.
    if line.policy == "latest" and line.fate == "skipped" {
      expect later_runs.any(later => {
        later.policy == "latest"
          and later.fate == "fired late"
          and later.committed == line.committed
      })
    }
  }

  lines
}

test "whatever goes wrong, each due time is printed once, under the policy of its time" (
  seed: Int,
  has_fast_clocks: Bool,
  has_zones: Bool,
  has_renames: Bool,
) {
  var rng = random.new(seed)
  var story = make_trouble(edit rng, has_fast_clocks, has_zones, has_renames)
  for repair in ["recover all", "heal", "lose 0%", "delay 50ms", "clock all 0s"] {
    story.add(repair)
  }

  // The calm is long enough for every due time to be settled, and for jobs to run on time again.
  story.end(minutes_later: 15, past: 30s)
  lines = story.check(seed)
  expect lines.all(line => line.fate != "pending")
  last = lines[lines.size - 1]
  expect last.fate == "fired" and (last.committed else "").starts_with(last.due)
}

test "if the trouble lasts to the end, each due time that wasn't settled is pending" (
  seed: Int,
  has_fast_clocks: Bool,
  has_zones: Bool,
  has_renames: Bool,
) {
  var rng = random.new(seed)
  var story = make_trouble(edit rng, has_fast_clocks, has_zones, has_renames)
  story.end(minutes_later: rng.between(1, 5), past: [0s, 1ms, 30s, 1m - 1ms][rng.below(4)])
  _ = story.check(seed)
}

test "whatever goes wrong, renames change no run, fate, commit or election" (seed: Int) {
  audits = [false, true].map(has_renames => {
    var rng = random.new(seed)
    var story = make_trouble(edit rng, has_fast_clocks: true, has_zones: true, has_renames)
    story.end(minutes_later: 2, past: 0s)
    simulation.run(scenario.parse(story.text), seed).audit
  })

  expect audits[0].history.records == audits[1].history.records
  expect audits[0].commits == audits[1].commits and audits[0].elections == audits[1].elections
}
