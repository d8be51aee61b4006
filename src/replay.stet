// What a log means, for proofs: the calendar that it gives, and whether its settlements are right.
import ./calendar { Calendar }
import ./raft_rules
import ./scheduler { Entry }

// The calendar after the log's first `size` entries.
pub spec fn replay(log: [Entry], size: Int) -> Calendar? {
  if size <= 0 { return Calendar() }
  before = try replay(log, size - 1)
  command = log.get(size - 1)?.command else return before
  if before.after(command) returns after { return after }
  none
}

// Says that if the entry at `at` is a settlement, it's the plan for the entries before it.
pub spec fn is_planned(log: [Entry], at: Int) -> Bool {
  command = log.get(at)?.command else return true
  :settle(settlement) = command else return true
  replay(log, at) is some(calendar) and calendar.is_plan(settlement)
}

pub spec fn is_all_planned(log: [Entry]) -> Bool {
  every at in 0..log.size { is_planned(log, at) }
}

pub proof fn same_entries_replay_alike(a: [Entry], b: [Entry], size: Int) {
  require raft_rules.agree(a, b, size)
  claim identical(replay(a, size), replay(b, size))
  claim every at in 0..size { is_planned(a, at) == is_planned(b, at) }

  if size > 0 { same_entries_replay_alike(a, b, size - 1) }
}
