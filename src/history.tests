import ./job { Policy }
import ./samples { rule }

type Name = backup | digest
type Time = Int where 1 <= it <= 120

// The times come in any order, as they do from leaders whose clocks disagree.
type Step = define(Name, Time, Policy) | lead(Time)

test "each due time gets one record, however the leaders' clocks jump" (steps: List<Step>) {
  var history = History()

  // The policy of each due time. The model writes a rule into all of the future at once.
  var unsettled = Map<(Int, Int), Policy>(), model = Map<(Int, Int), Policy>()
  for step in steps {
    match step {
      :define(name, from, policy) => {
        history.apply(:define([rule(Int(name), from, policy)]))
        for due in 10..=120 by 10 {
          is_recorded = model.any((key, _) => key.0 == Int(name) and key.1 >= due)
          if due >= from and not is_recorded { unsettled[(Int(name), due)] = policy }
        }
      }
      :lead(now) => {
        history.apply(:settle(history.calendar.plan(now)))
        for key, policy in unsettled {
          if key.1 <= now { model[key] = policy }
        }

        unsettled.retain((key, _) => key.1 > now)
      }
    }
  }

  expect history.records.size == model.size
  expect Map.of(history.records, record => ((Int(record.job), Int(record.due)), record.policy))
    == model
}
