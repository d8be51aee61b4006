// Watches the nodes from outside, and collects what they commit. If they ever break one of Raft's
// promises, that's a bug in this program, so the audit panics. The simulation is proved never to
// give it cause, so the checks are for a change that's built before it's proved.
import ./history { History }
import ./raft { NodeId, Term }
import ./raft_rules { agree }
import ./replay { is_all_planned, is_planned, replay, same_entries_replay_alike }
import ./scheduler { Entry, Node }

// When a record was committed, by the true time, and by which leader.
pub data Commit { at: Moment, leader: NodeId }

pub data Election { at: Moment, winner: NodeId }

pub type Audit {
  pub readonly committed: List<Entry> = [],  // the log, as far as any node has committed it
  pub readonly history: History,
  pub readonly commits: List<Commit> = [],  // one for each of the history's records
  pub readonly elections: Map<Term, Election> = Map(),
  latest_term: Term = 0,  // of those that have had a leader
}
  claim identical(replay(@committed, @committed.size), @history.calendar)
  claim @commits.size == @history.records.size
  claim every record in @history.records { is_settled_through(@committed, record.due) }

spec fn is_settled_through(log: [Entry], minute: Int) -> Bool {
  any entry in log {
    entry.command is some(command)
      and command is :settle(settlement)
      and minute <= settlement.through
  }
}

pub fn Audit.new() -> Audit { Audit { history: History() } }

pub fn Audit.latest_leader(self) -> NodeId? { @elections.get(@latest_term)?.winner }

// Says that all that the node has committed is in the audit's log, and that if the node leads, it's
// the one winner of its term.
pub spec fn Audit.vouches_for(self, node: Node) -> Bool {
  agree(node.log, @committed, node.committed)
    and (node.role != :leader or @elections.get(node.term)?.winner == node.id)
}

// Says that the node breaks no promise: its term has had no other leader, it has committed nothing
// that differs from the audit's log, and its settlements were planned from the entries before them.
pub spec fn Audit.can_observe(self, node: Node, had_committed: Size) -> Bool {
  (node.role != :leader or (@elections.get(node.term)?.winner else node.id) == node.id)
    and had_committed <= @committed.size
    and agree(node.log, @committed, min(node.committed, @committed.size))
    and is_all_planned(node.log)
}

// Says that this is the earlier audit, with only what's new in the node added to it.
pub spec fn Audit.has_observed(self, earlier: Audit, node: Node) -> Bool {
  @vouches_for(node)
    and @committed.size == max(earlier.committed.size, node.committed)
    and agree(@committed, earlier.committed, earlier.committed.size)
    and every term: Term {
      node.role == :leader and term == node.term
        or @elections.get(term) == earlier.elections.get(term)
    }
}

// Call this after each of a node's steps, with how many entries it had committed before the step.
pub fn Audit.observe(edit self, node: Node, had_committed: Size, at: Moment) {
  proved require @can_observe(node, had_committed)
  claim @has_observed(old self, node)

  if node.role == :leader {
    election = @elections.get_or_insert(node.term, Election { at, winner: node.id })
    if election.winner != node.id {
      prove false  // No caller gets here.
      panic("two nodes led in one term")
    }

    @latest_term = max(@latest_term, node.term)
  }

  for position in had_committed..node.committed {
    invariant @committed.size == max(old @committed.size, position)
    invariant agree(@committed, old @committed, old @committed.size)
    invariant agree(@committed, node.log, min(node.committed, @committed.size))

    entry = node.log[position]
    if position == @committed.size {
      proof same_entries_replay_alike(@committed, node.log, position)
      prove is_planned(node.log, position)
      @commit(entry, Commit { at, leader: node.id })
    } else if differ(entry, @committed[position]) {
      prove false  // No caller gets here.
      panic("two nodes committed different entries at one position")
    }
  }
}

fn Audit.commit(edit self, entry: Entry, commit: Commit) {
  proved require if entry.command is some(command) and command is :settle(settlement) {
    @history.calendar.is_plan(settlement)
  }

  @committed.push(entry)
  proof same_entries_replay_alike(old @committed, @committed, old @committed.size)
  if entry.command is some(command) { @history.apply(command) }
  @commits.grow_to(@history.records.size, commit)
}

// A Schedule has its own `==`, which is quicker to reason about apart from the loop that uses it.
fn differ(a: Entry, b: Entry) -> Bool {
  claim if identical(a, b) { not result }

  a != b
}
