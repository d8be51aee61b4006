// Reads a scenario: the nodes, and a timeline of what the operator asks for and what goes wrong.
import time
import ./job { JobId, Policy, Rule }
import ./minutes
import ./names { Names }
import ./raft { NodeId }
import ./schedule { Schedule }
import ./spelling { BadName, Spellings }
import ./time_zone { TimeZone }

pub type Percent = Int where 0 <= it <= 100

// Which nodes an event is about. The leader is the winner of the latest term that has had one.
pub type Target = node(NodeId) | leader | followers | all

pub type Action =
  | request(Rule)
  | crash(List<Target>)
  | recover(List<Target>)
  | set_clock(List<Target>, Duration)  // how far ahead of the true time
  | isolate(List<Target>)
  | heal
  | lose(Percent)
  | repeat(Percent)
  | delay(Duration)

pub data Event { at: Moment, action: Action, line_number: Int }

pub data Scenario {
  nodes: List<Text>,
  start: Moment,
  end: Moment,
  events: List<Event>,
  names: Names,
  names_a_zone: Bool,
}

// A mistake in a scenario. One that's about the whole file has no line number.
pub data Invalid { line_number: Int?, reason: Text }

type Parser {
  line_number: Int = 0,
  nodes: List<Text> = [],
  last_time: Moment? = none,  // that of the line before, since a rename adds no event
  events: List<Event> = [],
  names: Names = Names(),
  spellings: Spellings = Spellings(),
  last_rules: Map<JobId, Rule> = Map(),
  zones: Map<Text, TimeZone> = Map(),  // a cache, so that each is loaded once
  names_a_zone: Bool = false,
  end: Moment? = none,
}

pub fn parse(text: Str) -> Scenario {
  var parser = Parser {}
  for index, line in text.lines() {
    parser.line_number = index + 1
    words = line.words().list()

    // A # only starts a comment at the start of a word, since a schedule can have one, as in 5#3.
    comment = words.find_where(word => word.starts_with("#")) else words.size
    if comment == 0 { continue }
    parser.read_line(words[..comment]) catch BadName(e) { fail parser.invalid(e.reason) }
  }

  end = parser.end else fail Invalid { line_number: none, reason: "the scenario has no `end` line" }
  for event in parser.events { check_clock(event, end) }
  Scenario {
    nodes: parser.nodes,
    start: parser.events.first()?.at else end,
    end,
    events: parser.events,
    names: parser.names,
    names_a_zone: parser.names_a_zone,
  }
}

fn check_clock(event: Event, end: Moment) {
  :set_clock(_, offset) = event.action else return
  if (event.at + offset).ms() < time.min_millis or (end + offset).ms() > time.max_millis {
    fail Invalid {
      line_number: event.line_number,
      reason: "the clock would leave the years 0 to 9999",
    }
  }
}

fn Parser.invalid(self, reason: Str) -> Invalid { Invalid { line_number: @line_number, reason } }

fn Parser.read_line(edit self, words: [Str]) {
  if @end is not none { fail @invalid("nothing may follow the `end` line") }
  if @nodes.is_empty() { return @read_nodes(words) }

  [date, time_of_day, _, ..] = words else fail @invalid("expected a date, a time and an event")
  at = parse_time(date, time_of_day) else fail @invalid("expected a time such as 2027-03-01 02:00")

  // The cron library takes the first minute of the year 0 as never due, which would lose a run.
  if time.date(at).year == 0 { fail @invalid("expected a year from 1 to 9999") }
  if @last_time is some(last) and at < last {
    fail @invalid("this is earlier than the event before it")
  }

  @last_time = at
  match words[2..] {
    ["end"] => @end = at
    ["rename", old_name, new_name] => @rename(at, old_name, new_name)
    else => {
      action = @read_action(at, words[2..])
      @events.push(Event { at, action, line_number: @line_number })
    }
  }
}

fn parse_time(date: Str, time_of_day: Str) -> Moment? {
  (try time.Date.parse(date)).at(try time.TimeOfDay.parse(time_of_day))
}

fn Parser.read_nodes(edit self, words: [Str]) {
  ["nodes", _, ..] =
    words else fail @invalid("expected the nodes' names first, as in `nodes a b c`")
  for name in words[1..] {
    @spellings.admit(name)
    if @find_target(name) is not none { fail @invalid("the name `{name}` is taken") }
    @nodes.push(name)
  }
}

fn Parser.read_action(edit self, at: Moment, words: [Str]) -> Action {
  from = minutes.first_from(at)
  match words {
    ["job", name, policy, _, ..] => {
      @spellings.admit(name)
      (schedule, zone) = @read_schedule_and_zone(at, words[3..])
      job = @names.find(name) else @names.add(name, from)
      @request(Rule {
        job,
        from,
        schedule,
        policy: @read_policy(policy),
        zone,
        starts_afresh: true,
      })
    }
    ["policy", name, policy] => {
      last = @last_rule(name)
      @request(Rule { ..last, from, policy: @read_policy(policy), starts_afresh: false })
    }
    ["zone", name, zone] => {
      last = @last_rule(name)
      @request(Rule { ..last, from, zone: @read_zone(at, zone), starts_afresh: false })
    }
    ["crash", _, ..] => :crash(@read_targets(words[1..]))
    ["recover", _, ..] => :recover(@read_targets(words[1..]))
    ["clock", _, .., offset] => {
      :set_clock(@read_targets(words[1..words.size - 1]), @read_duration(offset))
    }
    ["isolate", _, ..] => :isolate(@read_targets(words[1..]))
    ["heal"] => :heal
    ["lose", share] => :lose(@read_percent(share))
    ["repeat", share] => :repeat(@read_percent(share))
    ["delay", longest] => {
      delay = @read_duration(longest)
      if delay < 0s { fail @invalid("a delay can't be negative") }
      :delay(delay)
    }
    else => fail @invalid(usage(words[0]))
  }
}

table usage(event: Str) -> Str {
  "job"                             => "expected `job NAME POLICY SCHEDULE`"
  "policy"                          => "expected `policy NAME POLICY`"
  "zone"                            => "expected `zone NAME ZONE`"
  "rename"                          => "expected `rename OLD NEW`"
  "crash" or "recover" or "isolate" => "expected one or more nodes after the event"
  "clock"                           => "expected `clock NODES OFFSET`"
  "lose" or "repeat" or "delay"     => "expected one amount after the event"
  "heal" or "end"                   => "expected nothing after the event"
  else                              => "expected job, policy, crash, recover, clock, isolate, heal, lose, repeat, delay, zone, rename or end"
}

fn Parser.request(edit self, take rule: Rule) -> Action {
  @last_rules[rule.job] = rule
  :request(rule)
}

fn Parser.rename(edit self, at: Moment, old_name: Str, new_name: Str) {
  _ = @read_job(old_name)
  @spellings.admit(new_name)
  if @names.find(new_name) is not none { fail @invalid("there's already a job named `{new_name}`") }
  @names.rename(old_name, new_name, minutes.first_from(at))
}

fn Parser.read_job(self, name: Str) -> JobId {
  spelling.check_visible(name)
  @names.find(name) else fail @invalid("there's no job named `{name}`")
}

fn Parser.last_rule(self, name: Str) -> Rule {
  @last_rules.get(@read_job(name)) else panic("a job starts with a rule")
}

fn Parser.read_schedule_and_zone(edit self, at: Moment, words: [Str]) -> (Schedule, TimeZone) {
  size = words.find("in") else return (@read_schedule(words), TimeZone.utc())
  if size == 0 or words.size != size + 2 {
    fail @invalid("expected `job NAME POLICY SCHEDULE in ZONE`")
  }

  (@read_schedule(words[..size]), @read_zone(at, words[size + 1]))
}

fn Parser.read_schedule(self, words: [Str]) -> Schedule {
  schedule = Schedule.parse(words.join(" ")) catch e { fail @invalid("bad schedule: {e}") }
  if schedule.is_never_due() { fail @invalid("this schedule is never due") }
  schedule
}

fn Parser.read_zone(edit self, at: Moment, name: Str) -> TimeZone {
  zone = @zones.get_or_insert_by(name, () => {
    TimeZone.find(name)
      else fail Invalid { line_number: @line_number, reason: "there's no zone named `{name}`" }
  })

  if time.date(at).year < time_zone.first_year {
    fail @invalid("a zone can't be named on a line dated before {time_zone.first_year}")
  }

  @names_a_zone = true
  zone
}

fn Parser.read_policy(self, word: Str) -> Policy {
  Policy.from_name(word) else fail @invalid("expected the policy all, latest or skip")
}

fn Parser.find_target(self, word: Str) -> Target? {
  match word {
    "leader" => :leader
    "followers" => :followers
    "all" => :all
    else => :node(try @nodes.find_where(name => name == word))
  }
}

fn Parser.read_targets(self, words: [Str]) -> List<Target> {
  words.map(word => {
    spelling.check_visible(word)
    @find_target(word) else fail @invalid("there's no node named `{word}`")
  })
}

fn Parser.read_duration(self, word: Str) -> Duration {
  time.parse_duration(word) else fail @invalid("expected a duration such as 500ms or -3h")
}

fn Parser.read_percent(self, word: Str) -> Percent {
  parse_percent(word) else fail @invalid("expected a whole percentage from 0% to 100%")
}

fn parse_percent(word: Str) -> Percent? {
  Percent.of(try (try word.strip_suffix("%")).parse_digits(10))
}
