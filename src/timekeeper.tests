import ./samples { backup, rule }

fn reading(node: NodeId, minute: Minute) -> Reading {
  Reading { node, clock: minutes.start(minute) }
}

// Node 0 leads, node 1's clock is an hour ahead, and node 2 is silent.
test "a wait outlasts the doubt that began it, and a doubt can outlast the wait" {
  var agenda = Agenda(), timekeeper = Timekeeper(3)
  agenda.apply(:define([rule(backup, 1, :skip)]))
  own = reading(0, 10)

  timekeeper.start_round(own)
  timekeeper.hear(reading(1, 70), own, asked_at: 0s, now: 0s, edit agenda)
  expect timekeeper.has_run_in_doubt(agenda)
  expect timekeeper.waits.all.map(wait => wait.stage) == [:first_round]

  timekeeper.start_round(own)
  expect not timekeeper.has_run_in_doubt(agenda)
  expect timekeeper.waits.all.map(wait => wait.stage) == [:second_round]

  timekeeper.hear(reading(1, 70), own, asked_at: 5s, now: 5s, edit agenda)
  expect timekeeper.has_run_in_doubt(agenda)
  expect timekeeper.waits.all.map(wait => wait.stage) == [:decided]

  agenda.apply(:settle(agenda.calendar.plan(10)))
  expect not timekeeper.has_run_in_doubt(agenda)
}
