// Random scenarios go through the whole program, and the printed table is compared with a model
// that knows nothing of logs or leaders.
import random
import time

const start = time.Date { year: 2027, month: 3, day: 1 }.start_of_day()
const policies = ["all", "latest", "skip"]

// Each job is due every so many minutes, and is named after that number.
const periods = [1, 2, 5]

data PolicyChange { period: Int, at: Moment, policy: Text }

// A scenario as it's being made up, and what the model needs to know about it.
type Story { text: Text, now: Moment = start, changes: List<PolicyChange> = [] }

fn Story.add(edit self, event: Str) { @text.add("{zone.format("%F %T.%3f", @now)} {event}\n") }

fn Story.set_policy(edit self, edit rng: random.Rng, period: Int) {
  policy = policies[rng.below(3)]
  @add("job {period} {policy} */{period} * * * *")
  @changes.push(PolicyChange { period, at: @now, policy })
}

// Makes up a time of trouble, and then a calm that's long enough for every due time to be settled.
// Policies only change if no clock is fast, since a fast one may get to a due time before a change.
fn make_story(edit rng: random.Rng, has_fast_clocks: Bool) -> Story {
  nodes = List.filled_by(rng.between(1, 5), id => "n{id}")
  var story = Story { text: "nodes {nodes.join(" ")}\n" }
  for period in periods { story.set_policy(edit rng, period) }
  story.now += 2m
  for _ in 0..rng.below(60) {
    story.now += rng.below([100, 5000, 150_000][rng.below(3)]) * 1ms
    targets = nodes + ["leader", "leader", "followers", "all"]
    who = targets[rng.below(targets.size)]
    match rng.below(12) {
      0 | 1 => story.add("crash {who}")
      2 | 3 => story.add("recover {["all", who][rng.below(2)]}")
      4 | 5 => story.add("clock {who} {rng.between(-600, if has_fast_clocks { 600 } else { 0 })}s")
      6 => story.add("isolate {who}")
      7 => story.add("heal")
      8 => story.add("lose {rng.below(60)}%")
      9 => story.add("repeat {rng.below(101)}%")
      10 => story.add("delay {[0, 1, 5, 40][rng.below(4)]}s")
      else => if not has_fast_clocks { story.set_policy(edit rng, periods[rng.below(3)]) }
    }
  }

  for repair in ["recover all", "heal", "lose 0%", "delay 50ms", "clock all 0s"] {
    story.add(repair)
  }

  story.now = start + ((story.now - start) / 1m + 15) * 1m + 30s
  story.add("end")
  story
}

// The due time, job and policy of each line that the table should have.
fn Story.expected(self) -> List<List<Text>> {
  var lines = List<List<Text>>()
  for minute in 0..=(@now - start) / 1m {
    due = start + minute * 1m
    for period in periods {
      if minute % period != 0 { continue }
      in_force = @changes.last_where(change => change.period == period and change.at <= due)
        else panic("every job is there from the start")
      lines.push([zone.format("%F %R", due), "{period}", in_force.policy])
    }
  }

  lines
}

data Line { due: Text, job: Text, policy: Text, fate: Text, committed: Text }

fn printed_lines(story: Story, seed: Int) -> List<Line> {
  parsed = scenario.parse(story.text)
  lines = due_times(parsed, simulation.run(parsed, seed)).lines()
  lines[1..lines.size - 2].map(line => {
    cells = line.split_text("  ").map(cell => cell.trim()).filter(cell => not cell.is_empty())
    [due, job, policy, fate, committed, _] = cells else panic("this wasn't committed: {line}")
    Line { due, job, policy, fate, committed }
  })
}

test "whatever goes wrong, each due time is printed once, under the policy of its time" (
  seed: Int,
  has_fast_clocks: Bool,
) {
  var rng = random.new(seed)
  story = make_story(edit rng, has_fast_clocks)
  lines = printed_lines(story, seed)
  expected = story.expected()
  expect lines.size == expected.size
  for at, line in lines {
    expect expected[at] == [line.due, line.job, line.policy]
    expect line.policy != "all" or line.fate != "skipped"
    expect line.policy != "skip" or line.fate != "fired late"
    expect has_fast_clocks or line.committed >= line.due

    // A run under `latest` is only skipped in favor of a later one, which is committed with it.
    if line.policy == "latest" and line.fate == "skipped" {
      expect lines[at + 1..].any(later => {
        later.job == line.job
          and later.policy == "latest"
          and later.fate == "fired late"
          and later.committed == line.committed
      })
    }
  }

  // After the repairs, jobs run on time again.
  last = lines[lines.size - 1]
  expect last.fate == "fired" and last.committed.starts_with(last.due)
}
