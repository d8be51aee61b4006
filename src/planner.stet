// Chooses what a leader logs next: the operator's new rules, or a settlement. An entry is *in
// flight* from when it's logged until it's committed, and the agenda has applied all the others.
import ./agenda { Agenda }
import ./calendar { Calendar, Command, Settlement }
import ./job { JobId, Rule }
import ./minutes { Minute }
import ./replay { replay }
import ./scheduler { Entry, Node }
import ./timekeeper { Timekeeper }

// What a leader has in flight, which decides what has to wait for it.
type InFlight =
  | nothing
  // One batch of rules, after an entry of another kind. A settlement that isn't urgent waits.
  | first_batch
  // Rules that follow rules. No settlement waits, since more could keep coming.
  | stream
  // A settlement, or what the leader inherited. Everything waits, so that no run is decided again.
  | barrier

pub spec fn has_only_rules_in_flight(node: Node) -> Bool {
  every at in node.committed..node.log.size { node.log[at].command is some(:define(_)) }
}

// Says that a leader has overlooked no due time up to a time that's called for, and no rule that
// the operator has asked for. While rules are in flight, that still goes for each run that's on
// time.
pub spec fn overlooks_nothing(
  node: Node,
  requested: [Rule],
  timekeeper: Timekeeper,
  calendar: Calendar,
) -> Bool {
  is_busy = node.committed < node.log.size
  (calendar.rule_count == requested.size or is_busy)
    and every id: JobId, due: Minute, time: Minute {
      if calendar.is_unsettled(id, due) and timekeeper.calls_for(time) {
        time < due or is_busy and time > due
      }
    }
}

// New rules go first, so that those which were asked for in an outage apply to its catch-up.
pub fn next_command(
  node: Node,
  requested: [Rule],
  timekeeper: Timekeeper,
  edit agenda: Agenda,
) -> Command? {
  proved require identical(replay(node.log, node.committed), agenda.calendar)
  claim if result is some(:define(rules)) and replay(node.log, node.log.size) is some(logged) {
    rules.size > 0 and identical(rules[..], requested[logged.rule_count..])
  }

  // A settlement comes after every rule, and goes up to the schedulers' time or a wait's.
  claim if result is some(:settle(settlement)) {
    replay(node.log, node.log.size) is some(logged)
      and logged.rule_count == requested.size
      and logged.is_plan(settlement)
      and timekeeper.calls_for(settlement.through)
  }

  // It never goes past a run that was put off, which would make that run late.
  claim if result is some(:settle(settlement)) {
    every wait in timekeeper.waits.all {
      every id: JobId, due: Minute {
        if due <= wait.minute and agenda.calendar.is_unsettled(id, due) {
          settlement.through <= wait.minute
        }
      }
    }
  }

  claim if result is not none { has_only_rules_in_flight(node) }
  claim if result is none and has_only_rules_in_flight(node) {
    overlooks_nothing(node, requested, timekeeper, agenda.calendar)
  }

  in_flight = in_flight_at(node)
  if in_flight == :barrier { return none }

  // With no new minute there's no run for rules to hold up, so they go one batch at a time.
  if not timekeeper.has_new_minute(agenda) {
    return if in_flight == :nothing { new_rules(node, agenda.calendar, requested) } else { none }
  }

  if new_rules(node, agenda.calendar, requested) is some(command) { return command }
  minute = try skip_to_next_settlement(timekeeper, edit agenda)
  if in_flight == :first_batch and not is_urgent(minute, timekeeper, agenda.calendar) {
    return none
  }

  :settle(plan(node, agenda.calendar, minute))
}

fn in_flight_at(node: Node) -> InFlight {
  claim (result == :nothing) == (node.committed == node.log.size)
  claim (result != :barrier) == has_only_rules_in_flight(node)

  entries = node.log[node.committed..]
  if entries.is_empty() { return :nothing }
  if not entries.all(is_rules) { return :barrier }

  // A leader's first entry has no command, so something was committed before these.
  if entries.size > 1 or is_rules(node.log[node.committed - 1]) { :stream } else { :first_batch }
}

fn is_rules(entry: Entry) -> Bool { entry.command is some(:define(_)) }

// A settlement is urgent if a delay could change a fate: a run is on time, or has been put off.
fn is_urgent(minute: Minute, timekeeper: Timekeeper, calendar: Calendar) -> Bool {
  claim if not result {
    every id: JobId { not calendar.is_unsettled(id, minute) }
  }

  not timekeeper.waits.is_empty() or calendar.has_due_time(minute - 1, minute)
}

// The rules that have been asked for and aren't in the log yet, if there are any.
fn new_rules(node: Node, calendar: Calendar, requested: [Rule]) -> Command? {
  proved require identical(replay(node.log, node.committed), calendar)

  rules = requested[logged_rule_count(node, calendar)..]
  if rules.is_empty() { none } else { :define(rules) }
}

// How many of the operator's rules are in the log, committed or not.
fn logged_rule_count(node: Node, calendar: Calendar) -> Int {
  proved require identical(replay(node.log, node.committed), calendar)
  claim if replay(node.log, node.log.size) is some(whole) { result == whole.rule_count }

  var count: Int = calendar.rule_count
  for at in node.committed..node.log.size {
    invariant if replay(node.log, at) is some(so_far) { count == so_far.rule_count }

    if node.log[at].command is some(:define(rules)) { count += rules.size }
  }

  count
}

// Goes through the times that are called for, in order, and marks each as quiet until one isn't.
fn skip_to_next_settlement(timekeeper: Timekeeper, edit agenda: Agenda) -> Minute? {
  while timekeeper.waits.next_time(timekeeper.clocks, after: agenda.quiet_through) is some(minute) {
    if agenda.needs_settlement(minute) { return minute }
    agenda.mark_quiet(minute)
  }

  none
}

// Plans from the whole log, since a settlement is only ever committed after the rules in flight.
fn plan(node: Node, calendar: Calendar, minute: Minute) -> Settlement {
  proved require identical(replay(node.log, node.committed), calendar)
  claim result.through == minute
  claim replay(node.log, node.log.size) is some(whole) and whole.is_plan(result)

  if node.committed == node.log.size { return calendar.plan(minute) }

  var logged = copy calendar
  for at in node.committed..node.log.size {
    invariant identical(replay(node.log, at), logged)

    if node.log[at].command is some(command) { logged.apply(command) }
  }

  logged.plan(minute)
}
