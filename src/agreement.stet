// The proof that nodes which keep the rules in raft_rules agree on what's committed. It's all proof
// code, so none of it runs.
//
// A Cluster holds the nodes, and remembers each vote, each leader's log and how much of that log
// each node copied. An entry is named by its term and the size of the log that ends with it.
part agreement_steps

import ./raft { Append, Entry, LogEnd, Message, Node, NodeId, Peer, Term }
import ./raft_rules as rules { agree, holds, is_as_recent, is_end_of, is_part_of, last_term }

// A vote, and where the candidate's log ended when it stood.
pub spec data Ballot { candidate: NodeId, end: LogEnd }

// A term's leader, and the longest log that it had while it led.
pub spec data Reign<T> { leader: NodeId, log: List<Entry<T>> }

pub spec data Cluster<T: Copy + Owned> {
  nodes: List<Node<T>>,
  ballots: SpecMap<(NodeId, Term), Ballot>,
  reigns: SpecMap<Term, Reign<T>>,
  copies: SpecMap<(NodeId, Term), Size>,
}

// The log of the term's leader, which is empty if there's been none.
pub spec fn Cluster.log_of(self, term: Term) -> [Entry<T>] {
  if @reigns.get(term) is some(reign) { reign.log } else { [] }
}

// How many entries of the leader's log the node came to have during that term.
spec fn Cluster.copied(self, id: NodeId, term: Term) -> Int { @copies.get((id, term)) else 0 }

spec fn Cluster.has_voted(self, id: NodeId, term: Term, candidate: NodeId) -> Bool {
  @ballots.get((id, term)) is some(ballot) and ballot.candidate == candidate
}

// Says that the node copied this entry during the entry's own term.
spec fn Cluster.has_copied(self, id: NodeId, term: Term, size: Size) -> Bool {
  size <= @copied(id, term) and holds(@log_of(term), term, size)
}

// Says that a majority copied this entry during its own term.
spec fn Cluster.is_chosen(self, term: Term, size: Size) -> Bool {
  2 * @nodes.count(node => @has_copied(node.id, term, size)) > @nodes.size
}

// Says that some later leader, in a term up to `through`, didn't have this entry.
spec fn Cluster.is_lost(self, term: Term, size: Size, through: Int) -> Bool {
  any later: Term {
    term < later <= through and @reigns.has(later) and not holds(@log_of(later), term, size)
  }
}

// Says that the log's first `size` entries lead up to one that was chosen by the term `through`.
pub spec fn Cluster.is_committed(self, log: [Entry<T>], size: Int, through: Int) -> Bool {
  size == 0 or any term: Term, chosen: Size {
    term <= through
      and size <= chosen
      and @is_chosen(term, chosen)
      and agree(log, @log_of(term), size)
  }
}

// The same, in any term.
pub spec fn Cluster.is_agreed(self, log: [Entry<T>], size: Int) -> Bool {
  @is_committed(log, size, through: Size.largest())
}

// Says that the terms never fall, and that up to each entry, the log is that of the entry's leader.
pub spec fn Cluster.is_genuine(self, log: [Entry<T>]) -> Bool {
  every at in 0..log.size {
    agree(log, @log_of(log[at].term), at + 1)
      and every earlier in 0..at { log[earlier].term <= log[at].term }
  }
}

// What's true of a cluster at the start, and after every lawful step.
pub spec fn Cluster.is_sound(self) -> Bool {
  (every id, node in @nodes {
    node.id == id and node.peers.size == @nodes.size and @is_sound_node(node)
  })
    and (every id: NodeId, term: Term { id >= @nodes.size or @is_sound_ballot(id, term) })
    and every term: Term { @is_sound_reign(term) }
}

spec fn Cluster.is_sound_node(self, node: Node<T>) -> Bool {
  opaque
  @is_genuine(node.log)
    and last_term(node.log) <= node.term
    and @remembers(node)
    and @has_kept_copies(node)
    and @has_earned_role(node)
    and @is_committed(node.log, node.committed, node.term)
}

// What the cluster remembers of a node matches the node, and is from no later term.
spec fn Cluster.remembers(self, node: Node<T>) -> Bool {
  @ballots.get((node.id, node.term))?.candidate == node.voted_for
    and agree(node.log, @log_of(node.term), @copied(node.id, node.term))
    and every term: Term {
      @copied(node.id, term) <= @log_of(term).size
        and (term <= node.term or not @ballots.has((node.id, term)) and @copied(node.id, term) == 0)
        and if @reigns.get(term)?.leader == node.id {
          term < node.term or term == node.term and node.role != :candidate
        }
    }
}

// A node only gives up an entry for a leader that didn't have it.
spec fn Cluster.has_kept_copies(self, node: Node<T>) -> Bool {
  every term: Term, size: Size {
    if @has_copied(node.id, term, size) {
      holds(node.log, term, size) or @is_lost(term, size, node.term)
    }
  }
}

// What a candidate or a leader believes is true.
spec fn Cluster.has_earned_role(self, node: Node<T>) -> Bool {
  if node.role == :follower { return true }
  ballot = @ballots.get((node.id, node.term)) else return false
  ballot.candidate == node.id
    and (every id, peer in node.peers {
      peer.matched <= @copied(id, node.term)
        and (not peer.has_voted or @has_voted(id, node.term, node.id))
    })
    and if node.role == :candidate {
      is_end_of(ballot.end, node.log)
    } else {
      @reigns.get(node.term) is some(reign)
        and reign.leader == node.id
        and identical(reign.log, node.log)
    }
}

// A candidate's log is as recent as each entry that its voter had copied, unless that was lost.
spec fn Cluster.is_sound_ballot(self, id: NodeId, term: Term) -> Bool {
  opaque
  ballot = @ballots.get((id, term)) else return true
  @ballots.get((ballot.candidate, term)) == ballot and every earlier: Term, size: Size {
    if earlier < term and @has_copied(id, earlier, size) {
      is_as_recent(ballot.end, earlier, size) or @is_lost(earlier, size, term)
    }
  }
}

spec fn Cluster.is_sound_reign(self, term: Term) -> Bool {
  opaque
  reign = @reigns.get(term) else return true
  reign.leader < @nodes.size
    and @is_genuine(reign.log)
    and holds(reign.log, term, reign.log.size)
    and 2 * @nodes.count(node => @backs(node.id, term)) > @nodes.size
}

// Says that the node voted for the term's leader, and that this leader has each entry that the node
// had copied, unless an earlier leader had lost it.
spec fn Cluster.backs(self, id: NodeId, term: Term) -> Bool {
  reign = @reigns.get(term) else return false
  @has_voted(id, term, reign.leader) and every earlier: Term, size: Size {
    if earlier < term and @has_copied(id, earlier, size) {
      holds(reign.log, earlier, size) or @is_lost(earlier, size, term - 1)
    }
  }
}

// What's true of a message from the time that it's sent, so it may arrive late, often or never.
pub spec fn Cluster.is_truthful(self, message: Message<T>) -> Bool {
  opaque
  (from, term) = (message.from, message.term)
  match message.body {
    :ask_for_vote(end) => @ballots.get((from, term)) == Ballot { candidate: from, end }
    :vote => @has_voted(from, term, message.to)
    :append(append) => @reigns.has(term)
      and is_part_of(append, @log_of(term))
      and @is_committed(@log_of(term), append.committed, term)
    :accepted(size) => size <= @copied(from, term)
    :refused(_) => true
  }
}

// Each leader was elected by a majority, and one of those had copied the chosen entry.
proof fn chosen_is_never_lost<T: Copy + Owned>(
  cluster: Cluster<T>,
  term: Term,
  size: Size,
  through: Int,
) {
  require cluster.is_sound(), cluster.is_chosen(term, size)
  decreases through
  claim not cluster.is_lost(term, size, through)

  if through <= term { return }
  chosen_is_never_lost(cluster, term, size, through - 1)

  // This is the heart of Raft: two majorities share a node.
  if cluster.reigns.has(through) {
    later = Term(through)
    prove cluster.is_sound_reign(later)
    counts_overlap(
      cluster.nodes,
      node => cluster.has_copied(node.id, term, size),
      node => cluster.backs(node.id, later),
    )
  }
}

// A leader has all that was committed in its term or before.
proof fn leader_has_committed<T: Copy + Owned>(
  cluster: Cluster<T>,
  log: [Entry<T>],
  size: Int,
  term: Term,
) {
  require cluster.is_sound(), cluster.is_committed(log, size, term), cluster.reigns.has(term)
  claim agree(log, cluster.log_of(term), size)

  prove cluster.is_sound_reign(term)
  prove every earlier: Term, chosen: Size {
    if earlier <= term and cluster.is_chosen(earlier, chosen) {
      agree(cluster.log_of(term), cluster.log_of(earlier), chosen)
    }
  } by {
    chosen_is_never_lost(cluster, earlier, chosen, term)
  }
}

// Any two committed logs are the same, as far as the shorter one goes.
pub proof fn committed_logs_agree<T: Copy + Owned>(
  cluster: Cluster<T>,
  a: [Entry<T>],
  a_size: Int,
  b: [Entry<T>],
  b_size: Int,
  through: Int,
) {
  require cluster.is_sound()
  require cluster.is_committed(a, a_size, through), cluster.is_committed(b, b_size, through)
  claim agree(a, b, min(a_size, b_size))

  // Both are first parts of the log of the leader that chose the later one.
  prove every term: Term {
    if cluster.reigns.has(term) and cluster.is_committed(a, a_size, term) {
      agree(a, cluster.log_of(term), a_size)
    }
  } by {
    leader_has_committed(cluster, a, a_size, term)
  }

  prove every term: Term {
    if cluster.reigns.has(term) and cluster.is_committed(b, b_size, term) {
      agree(b, cluster.log_of(term), b_size)
    }
  } by {
    leader_has_committed(cluster, b, b_size, term)  // as for `a`
  }
}

// No term has two leaders, and no two nodes have committed different entries at one position.
pub proof fn nodes_agree<T: Copy + Owned>(cluster: Cluster<T>, first: NodeId, second: NodeId) {
  require cluster.is_sound(), first < cluster.nodes.size, second < cluster.nodes.size

  spec a = cluster.nodes[first]
  spec b = cluster.nodes[second]
  claim if a.role == :leader == b.role and a.term == b.term { first == second }
  claim agree(a.log, b.log, min(a.committed, b.committed))

  committed_logs_agree(cluster, a.log, a.committed, b.log, b.committed, max(a.term, b.term))
}

// What a sound cluster says of one node, for proofs in other modules.
pub proof fn node_is_on_record<T: Copy + Owned>(cluster: Cluster<T>, id: NodeId) {
  require cluster.is_sound(), id < cluster.nodes.size

  spec node = cluster.nodes[id]
  claim node.id == id
    and cluster.is_genuine(node.log)
    and cluster.is_agreed(node.log, node.committed)
  claim if node.role == :leader { cluster.reigns.get(node.term)?.leader == id }
}

// No leader ever asks a node to give up an entry that it has committed.
pub proof fn message_spares_committed<T: Copy + Owned>(
  cluster: Cluster<T>,
  id: NodeId,
  message: Message<T>,
) {
  require cluster.is_sound(), id < cluster.nodes.size, cluster.is_truthful(message)

  spec node = cluster.nodes[id]
  claim rules.spares_committed(node, message)

  if message.body is :append(_) and message.term >= node.term {
    leader_has_committed(cluster, node.log, node.committed, message.term)
  }
}
