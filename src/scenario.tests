import ./samples { backup, minute_at, rule, zone_named }

const sample = """
  # A comment
  nodes a b c

  1970-01-01 00:00 job backup all 0 2 * * 5#3  # the third Friday
  1970-01-01 00:01:30 policy backup skip
  1970-01-01 00:02 crash b leader
  1970-01-01 00:02 recover all
  1970-01-01 00:03 clock followers -3h
  1970-01-01 00:03 clock a c +1d
  1970-01-01 00:04 isolate a
  1970-01-01 00:04:00.250 heal
  1970-01-01 00:05 lose 20%
  1970-01-01 00:05 repeat 100%
  1970-01-01 00:05 delay 2s
  1973-01-01 00:00 zone backup Asia/Tokyo
  1973-01-01 00:00 end
  """

test "every kind of event is read" {
  scenario = parse(sample)
  moved = minute_at("1973-01-01 00:00")
  skipping = Rule { ..rule(backup, 2, :skip, "0 2 * * 5#3"), starts_afresh: false }
  expect scenario.nodes == ["a", "b", "c"]
  expect scenario.start == Moment.epoch() and scenario.end == minutes.start(moved)
  expect scenario.events[7].at == Moment.epoch() + 4m + 250ms
  expected: List<Action> = [
    :request(rule(backup, 0, :all, "0 2 * * 5#3")),
    :request(skipping),
    :crash([:node(1), :leader]),
    :recover([:all]),
    :set_clock([:followers], -3h),
    :set_clock([:node(0), :node(2)], 24h),
    :isolate([:node(0)]),
    :heal,
    :lose(20),
    :repeat(100),
    :delay(2s),
    :request(Rule { ..skipping, from: moved, zone: zone_named("Asia/Tokyo") }),
  ]
  expect scenario.events.map(event => event.action) == expected
}

fn mistake(text: Str) -> Text {
  _ = parse(text) catch e { return "{e.line_number else 0}: {e.reason}" }
  "none"
}

test mistake {
  ""                                 => "0: the scenario has no `end` line"
  "nodes"                            => "1: expected the nodes' names first, as in `nodes a b c`"
  "nodes a a"                        => "1: the name `a` is taken"
  "nodes leader"                     => "1: the name `leader` is taken"
  "nodes a\n2027-03-01 00:00"        => "2: expected a date, a time and an event"
  "nodes a\n0000-01-01 00:00 end"    => "2: expected a year from 1 to 9999"
  "nodes a\n2027-02-30 00:00 end"    => "2: expected a time such as 2027-03-01 02:00"
  "nodes a\n2027-03-01 00:00 end"    => "none"
  "nodes a\n2027-03-01 00:00 end\nx" => "3: nothing may follow the `end` line"
  "nodes a\n2027-03-02 00:00 heal\n2027-03-01 00:00 end" => "3: this is earlier than the event before it"
}

fn mistake_in_event(event: Str) -> Text {
  mistake("nodes a\n2027-03-01 00:00 {event}\n2027-03-02 00:00 end").trim_prefix("2: ")
}

test mistake_in_event {
  "job backup all"            => "expected `job NAME POLICY SCHEDULE`"
  "job backup some @daily"    => "expected the policy all, latest or skip"
  "job backup all 0 0 30 2 *" => "this schedule is never due"
  "job backup all 0 0 29 2 *" => "none"
  "policy backup all"         => "there's no job named `backup`"
  "crash"                     => "expected one or more nodes after the event"
  "policy backup"             => "expected `policy NAME POLICY`"
  "zone backup UTC"           => "there's no job named `backup`"
  "zone backup"               => "expected `zone NAME ZONE`"
  "zone backup in UTC"        => "expected `zone NAME ZONE`"
  "lose"                      => "expected one amount after the event"
  "crash b"                   => "there's no node named `b`"
  "clock a"                   => "expected `clock NODES OFFSET`"
  "clock a soon"              => "expected a duration such as 500ms or -3h"
  "clock a -3000y"            => "the clock would leave the years 0 to 9999"
  "clock a 8000y"             => "the clock would leave the years 0 to 9999"
  "lose 101%"                 => "expected a whole percentage from 0% to 100%"
  "delay -1s"                 => "a delay can't be negative"
  "end now"                   => "expected nothing after the event"
}

expect mistake_in_event("job backup all 0 24 * * *").starts_with("bad schedule: field 2 has to be")
expect mistake_in_event("explode a").starts_with("expected job, policy, crash,")

test "a `job` line has a schedule before `in`, and one zone after it" {
  rest = each("@daily in", "in UTC", "in", "@daily in UTC UTC", "@daily in UTC in UTC")
  expect mistake_in_event("job backup all {rest}") == "expected `job NAME POLICY SCHEDULE in ZONE`"
}

expect mistake_in_event("job backup all 0 2 * * * UTC").starts_with("bad schedule: ")

test "naming UTC counts as naming a zone, and calling a job `in` doesn't" {
  suffix = each("", " in UTC")
  scenario = parse("nodes a\n1973-01-01 00:00 job in all @daily{suffix}\n1973-01-02 00:00 end")
  expect scenario.names_a_zone == (suffix != "")
}

test "a zone is refused on a line dated before 1973, even if it would start in that year" {
  event = each("job b all @daily in UTC", "job b all @daily in Asia/Tokyo", "zone b Asia/Tokyo")
  expect mistake("nodes a\n1972-01-01 00:00 job b all @daily\n1972-12-31 23:59:30 {event}")
    == "3: a zone can't be named on a line dated before 1973"
}

test "a job can't move to an unknown zone" {
  expect mistake("nodes a\n2027-03-01 00:00 job b all @daily\n2027-03-01 00:00 zone b asia/tokyo")
    == "3: there's no zone named `asia/tokyo`"
}

// Finds the mistake in a line that follows the rename of the job `a` to `b`, beside a job `c`.
fn mistake_after_rename(rest: Str) -> Text {
  mistake("""
    nodes n
    2027-03-01 00:00 job a all @daily
    2027-03-01 00:00 job c all @daily
    2027-03-01 12:00 rename a b
    2027-03-01 {rest}
    2027-03-02 00:00 end
    """)
}

test mistake_after_rename {
  "12:00 rename b a"    => "none"
  "12:00 rename c a"    => "none"
  "12:00 rename b all"  => "none"
  "12:00 rename a d"    => "5: there's no job named `a`"
  "12:00 rename a c"    => "5: there's no job named `a`"
  "12:00 policy a skip" => "5: there's no job named `a`"
  "12:00 zone a UTC"    => "5: there's no job named `a`"
  "12:00 rename c b"    => "5: there's already a job named `b`"
  "12:00 rename b b"    => "5: there's already a job named `b`"
  "12:00 rename"        => "5: expected `rename OLD NEW`"
  "12:00 rename b"      => "5: expected `rename OLD NEW`"
  "12:00 rename b #d"   => "5: expected `rename OLD NEW`"
  "12:00 rename b to d" => "5: expected `rename OLD NEW`"
  "11:59 rename b d"    => "5: this is earlier than the event before it"
  "11:59 heal"          => "5: this is earlier than the event before it"
}

test "a name is refused by its first control or default-ignorable character, wherever it stands" {
  (char, code) = each(
    ("\u{0}", "U+0000"),
    ("\u{b}", "U+000B"),
    ("\u{7f}", "U+007F"),
    ("\u{85}", "U+0085"),
    ("\u{ad}", "U+00AD"),
    ("\u{200d}", "U+200D"),
    ("\u{3164}", "U+3164"),
    ("\u{fe0f}", "U+FE0F"),
    ("\u{feff}", "U+FEFF"),
    ("\u{e0fff}", "U+E0FFF"),
  )
  name = "b{char}\u{200e}"
  reason = "a name can't have the invisible character {code}"
  expect mistake("nodes a {name}") == "1: {reason}"
  for event in [
    "job NAME all @daily",
    "rename b NAME",
    "rename NAME d",
    "policy NAME all",
    "zone NAME UTC",
    "crash n NAME",
    "recover NAME",
    "isolate NAME",
    "clock NAME 1h",
  ] {
    expect mistake_after_rename("12:00 {event.replace("NAME", name)}") == "5: {reason}"
  }
}

expect mistake_after_rename("12:00 rename a d\u{200e}") == "5: there's no job named `a`"

test "any other name is accepted, unless an earlier one prints the same" {
  name = "b{each("\u{a0}", "\u{301}", "\u{600}", "\u{2028}", "\u{fffd}", "\u{10fe80}")}"
  expect mistake_after_rename("12:00 rename b {name}") == "none"
  expect mistake("nodes b\u{2028} b\u{2029}")
    == "1: the name `b<U+2029>` would print the same as `b<U+2028>`"
}
