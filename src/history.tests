import ./job { Policy }
import ./samples { rule }

type Name = backup | digest
type Time = Int where 0 <= it <= 120

// The times come in any order, as they do from leaders whose clocks disagree.
type Step = define(Name, Time, Policy) | lead(Time)

test "each due time gets one record, however the leaders' clocks jump" (steps: List<Step>) {
  var history = History(0), passed = 0

  // The policy of each due time. The model writes a rule into all of the future at once.
  var model = Map<(Text, Int), Policy>()
  for step in steps {
    match step {
      :define(name, from, policy) => {
        history.apply(:define([rule(name.name, from, policy)]))
        for due in 10..=120 by 10 {
          if due >= from and due > passed { model[(name.name, due)] = policy }
        }
      }
      :lead(now) => {
        if history.calendar.plan(now) is some(plan) { history.apply(:settle(plan)) }
        passed = max(passed, now)
      }
    }
  }

  model.retain((key, _) => key.1 <= passed)
  expect history.records.size == model.size
  expect Map.of(history.records, record => ((record.job, Int(record.due)), record.policy)) == model
}
