// Turns the outcome of a simulation into the tables that the command prints.
import zone
import ./audit { Commit }
import ./calendar { Calendar, has_no_repeats }
import ./job { Fate, JobId, Record }
import ./layout
import ./minutes { Minute }
import ./names { Names }
import ./scenario { Scenario }
import ./simulation { Outcome }

// A due time. One with no commit is pending, and its record is only a forecast.
data Row { record: Record, name: Str, commit: Commit? }

fn Row.new(record: Record, names: Names, commit: Commit?) -> Row {
  name = names.at(record.job, record.due) else panic("a job is named by its first `job` line")
  Row { record, name, commit }
}

table describe(fate: Fate?) -> Str {
  some(:on_time)   => "fired"
  some(:caught_up) => "fired late"
  some(:skipped)   => "skipped"
  none             => "pending"
}

fn Row.fate(self) -> Fate? {
  if @commit is none { none } else { @record.fate }
}

// Lists every due time and its fate, in order of time and then of the name that it shows.
pub fn due_times(scenario: Scenario, outcome: Outcome) -> Text {
  var rows = List<Row>()
  for at, record in outcome.audit.history.records {
    rows.push(Row(record, scenario.names, outcome.audit.commits[at]))
  }

  calendar = final_calendar(outcome)
  for record in unsettled_before(calendar, scenario.end) {
    rows.push(Row(record, scenario.names, commit: none))
  }

  rows.sort_by(row => (row.record.due, row.name))

  var cells: List<List<Text>> = [headings(scenario)]
  for row in rows { cells.push(cells_of(row, scenario, calendar)) }
  "{layout.format(cells)}\n{summary(rows)}\n"
}

// The committed calendar, with the requests that were still waiting for a leader at the end.
fn final_calendar(outcome: Outcome) -> Calendar {
  var calendar = copy outcome.audit.history.calendar
  for rule in outcome.requested[calendar.rule_count..] { calendar.define(rule) }
  calendar
}

// The due times before `end` that the schedulers haven't passed, since they're down or behind.
fn unsettled_before(calendar: Calendar, end: Moment) -> List<Record> {
  claim has_no_repeats(result)
  claim every id: JobId, minute: Minute {
    result.any(record => record.job == id and record.due == minute)
      == (calendar.is_unsettled(id, minute) and minutes.in_micros(minute) < end.micros())
  }

  calendar.plan(minutes.first_from(end) - 1).records
}

fn headings(scenario: Scenario) -> List<Text> {
  if scenario.names_a_zone {
    ["DUE", "LOCAL", "JOB", "POLICY", "FATE", "COMMITTED", "BY"]
  } else {
    ["DUE", "JOB", "POLICY", "FATE", "COMMITTED", "BY"]
  }
}

fn cells_of(row: Row, scenario: Scenario, calendar: Calendar) -> List<Text> {
  var cells = List<Text>()
  cells.reserve(4)  // Every row has that many, and there can be millions of rows.
  cells.push(zone.format("%F %R", minutes.start(row.record.due)))
  if scenario.names_a_zone { cells.push(local_time(row.record, calendar)) }
  cells.push(row.name)
  cells.push(row.record.policy.name)
  cells.push(describe(row.fate()))
  if row.commit is some(commit) {
    cells.push(zone.format("%F %T", commit.at))
    cells.push(scenario.nodes[commit.leader])
  }

  cells
}

fn local_time(record: Record, calendar: Calendar) -> Text {
  period = calendar.period_at(record.job, record.due) else panic("a due time comes from a rule")
  period.rule.zone.format(record.due)
}

fn summary(rows: [Row]) -> Text {
  fates: List<Fate?> = [:on_time, :caught_up, :skipped, none]
  counts =
    fates.map(fate => "{rows.count(row => row.fate() == fate).with_commas()} {describe(fate)}")
  "{rows.size.with_noun("due time", "due times")}: {counts.join(", ")}"
}

pub fn elections(scenario: Scenario, outcome: Outcome) -> Text {
  var cells: List<List<Text>> = [["ELECTED", "TERM", "LEADER"]]
  for term, election in outcome.audit.elections {
    cells.push([zone.format("%F %T", election.at), "{term}", scenario.nodes[election.winner]])
  }

  layout.format(cells)
}
