// Watches the nodes from outside, and collects what they commit. If they ever break one of Raft's
// promises, that's a bug in this program, so the audit panics.
import ./calendar { Command }
import ./history { History }
import ./raft { NodeId, Term }
import ./scheduler { Entry }

// When a record was committed, by the true time, and by which leader.
pub data Commit { at: Moment, leader: NodeId }

pub data Election { at: Moment, winner: NodeId }

pub type Audit {
  pub readonly committed: List<Entry> = [],  // the log, as far as any node has committed it
  pub readonly history: History,
  pub readonly commits: List<Commit> = [],  // one for each of the history's records
  pub readonly elections: Map<Term, Election> = Map(),
  latest_term: Term = 0,  // of those that have had a leader
}

pub fn Audit.new() -> Audit { Audit { history: History() } }

pub fn Audit.latest_leader(self) -> NodeId? { @elections.get(@latest_term)?.winner }

// Call this after each of a node's steps, with how many entries it had committed before the step.
pub fn Audit.observe(edit self, node: raft.Node<Frozen<Command>>, had_committed: Size, at: Moment) {
  if node.role == :leader {
    election = @elections.get_or_insert(node.term, Election { at, winner: node.id })
    if election.winner != node.id { panic("two nodes led in one term") }
    @latest_term = max(@latest_term, node.term)
  }

  for position in had_committed..node.committed {
    entry = node.log[position]
    if position == @committed.size {
      @commit(entry, Commit { at, leader: node.id })
    } else if entry != @committed[position] {
      panic("two nodes committed different entries at one position")
    }
  }
}

fn Audit.commit(edit self, entry: Entry, commit: Commit) {
  @committed.push(entry)
  if entry.command is some(command) { @history.apply(command) }
  @commits.grow_to(@history.records.size, commit)
}
