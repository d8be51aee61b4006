// The proof that a cluster starts sound, and that every lawful step keeps it so.
part of agreement

pub spec fn Cluster.new<T: Copy + Owned>(nodes: [Node<T>]) -> Cluster<T> {
  Cluster { nodes, ballots: SpecMap(), reigns: SpecMap(), copies: SpecMap() }
}

// The cluster once one of its nodes has heard a message, or none, and has become `node`.
pub spec fn Cluster.after(self, heard: Message<T>?, node: Node<T>) -> Cluster<T> {
  opaque
  before = @nodes.get(node.id) else return self
  key = (node.id, node.term)
  var next = Cluster { ..self, nodes: @nodes.with_item_at(node.id, node) }
  if node.voted_for is some(candidate) and not @ballots.has(key) {
    end = LogEnd { term: last_term(before.log), size: before.log.size }
    ballot = @ballots.get((candidate, node.term)) else Ballot { candidate, end }
    next.ballots = @ballots.with_entry(key, ballot)
  }

  if node.role == :leader {
    next.reigns = @reigns.with_entry(node.term, Reign { leader: node.id, log: node.log })
    next.copies = @copies.with_entry(key, node.log.size)
  } else if rules.append_taken(before, heard, node) is some(append) {
    copied = max(@copied(node.id, node.term), min(rules.reach(append), node.log.size))
    next.copies = @copies.with_entry(key, copied)
  }

  next
}

// One node's step, with the clusters before and after it.
spec data Step<T: Copy + Owned> {
  was: Cluster<T>,
  now: Cluster<T>,
  before: Node<T>,
  heard: Message<T>?,
  node: Node<T>,
}

spec fn Step.is_lawful(self) -> Bool {
  @was.is_sound()
    and @node.id < @was.nodes.size
    and identical(@before, @was.nodes[@node.id])
    and @was.is_sound_node(@before)
    and (if @heard is some(message) {
      message.to == @node.id and @was.is_truthful(message)
    } else {
      true
    })
    and rules.is_lawful(@before, @heard, @node, [])
    and (@node.role != :leader or 2 * @node.peers.count(peer => peer.has_voted) > @node.peers.size)
    and identical(@now, @was.after(@heard, @node))
}

spec fn Step.is_win(self) -> Bool {
  @node.role == :leader and (@before.role != :leader or @before.term != @node.term)
}

// Says that the step only adds to what the cluster remembers, and only of this node and its term.
spec fn Step.only_adds(self) -> Bool {
  @now.nodes.size == @was.nodes.size
    and (every id, node in @now.nodes {
      identical(node, if id == @node.id { @node } else { @was.nodes[id] })
    })
    and (every id: NodeId, term: Term {
      is_own = id == @node.id and term == @node.term
      (@now.ballots.get((id, term)) == @was.ballots.get((id, term))
          or is_own and not @was.ballots.has((id, term)))
        and (@now.copied(id, term) == @was.copied(id, term)
          or is_own and @now.copied(id, term) > @was.copied(id, term))
    })
    and every term: Term {
      if term == @node.term and @node.role == :leader {
        @now.reigns.get(term)?.leader == @node.id
          and identical(@now.log_of(term), @node.log)
          and agree(@was.log_of(term), @node.log, @was.log_of(term).size)
          and if @is_win() {
            not @was.reigns.has(term)
          } else {
            @was.reigns.get(term)?.leader == @node.id
          }
      } else {
        identical(@now.reigns.get(term), @was.reigns.get(term))
      }
    }
}

pub proof fn count_grows<A: Exact, B: Exact>(xs: [A], f: fn(A) -> Bool, ys: [B], g: fn(B) -> Bool) {
  require xs.size == ys.size, every at, x in xs { not f(x) or g(ys[at]) }
  claim xs.count(f) <= ys.count(g)
}

// A winner's majority shares a voter with that of any leader that the term has already had.
proof fn winner_is_first<T: Copy + Owned>(step: Step<T>) {
  require step.is_lawful(), step.is_win()
  claim not step.was.reigns.has(step.node.term)

  Step { was, node, .. } = step
  if was.reigns.get(node.term) is some(reign) {
    // Nobody who voted for this node backed the earlier leader.
    prove every id, peer in node.peers {
      if peer.has_voted { not was.backs(was.nodes[id].id, node.term) }
    }

    count_grows(
      node.peers,
      peer => peer.has_voted,
      was.nodes,
      other => not was.backs(other.id, node.term),
    )

    // So there would be two majorities with no node in common.
    counts_overlap(
      was.nodes,
      other => not was.backs(other.id, node.term),
      other => was.backs(other.id, node.term),
    )
  }
}

proof fn step_only_adds<T: Copy + Owned>(step: Step<T>) {
  require step.is_lawful()
  claim step.only_adds()

  if step.is_win() { winner_is_first(step) }
}

// What was true of the leaders' logs, the copies and the votes is still true after a step.
proof fn past_is_kept<T: Copy + Owned>(step: Step<T>) {
  require step.is_lawful()

  spec was = step.was
  spec now = step.now
  claim step.only_adds()
  claim every term: Term {
    agree(was.log_of(term), now.log_of(term), was.log_of(term).size)
  }

  claim every id: NodeId, term: Term, size: Size {
    if was.has_copied(id, term, size) { now.has_copied(id, term, size) }
  }

  claim every id: NodeId, term: Term, size: Size {
    if id < was.nodes.size
        and (id != step.node.id or term != step.node.term)
        and now.has_copied(id, term, size) {
      was.has_copied(id, term, size)
    }
  }

  claim every term: Term, size: Size, through: Int {
    if was.is_lost(term, size, through) { now.is_lost(term, size, through) }
  }

  step_only_adds(step)
  prove every node in was.nodes { was.remembers(node) }
}

proof fn commits_are_kept<T: Copy + Owned>(
  step: Step<T>,
  log: [Entry<T>],
  size: Int,
  through: Int,
) {
  require step.is_lawful(), step.was.is_committed(log, size, through)
  claim step.now.is_committed(log, size, through)

  Step { was, now, .. } = step
  past_is_kept(step)
  prove every term: Term, chosen: Size {
    if was.is_chosen(term, chosen) { now.is_chosen(term, chosen) }
  } by {
    count_grows(
      was.nodes,
      node => was.has_copied(node.id, term, chosen),
      now.nodes,
      node => now.has_copied(node.id, term, chosen),
    )
  }
}

proof fn message_stays_truthful<T: Copy + Owned>(step: Step<T>, message: Message<T>) {
  require step.is_lawful(), step.was.is_truthful(message)
  claim step.now.is_truthful(message)

  past_is_kept(step)
  unfold step.was.is_truthful(message)
  unfold step.now.is_truthful(message)
  if message.body is :append(append) {
    commits_are_kept(step, step.was.log_of(message.term), append.committed, message.term)
  }
}

proof fn other_node_stays_sound<T: Copy + Owned>(step: Step<T>, other: Node<T>) {
  require step.is_lawful(), other.id != step.node.id, other.id < step.was.nodes.size
  require step.was.is_sound_node(other)
  claim step.now.is_sound_node(other)

  Step { was, now, .. } = step
  past_is_kept(step)
  commits_are_kept(step, other.log, other.committed, other.term)
  prove now.is_genuine(other.log)
  prove now.remembers(other)
}

// A follower that takes an append has its old log or a first part of the leader's, and keeps all
// that it shared with the leader.
proof fn follower_matches_leader<T: Copy + Owned>(step: Step<T>, append: Append<T>) {
  require step.is_lawful(),
    identical(rules.append_taken(step.before, step.heard, step.node), append)

  spec log = step.node.log
  spec leaders = step.was.log_of(step.node.term)
  claim step.was.reigns.has(step.node.term)
    and step.was.is_committed(leaders, append.committed, step.node.term)
  claim agree(log, leaders, rules.reach(append))
  claim identical(log, step.before.log) or log.size == rules.reach(append)
  claim every size: Size {
    if agree(step.before.log, leaders, size) { agree(log, leaders, size) }
  }

  Step { was, before, node, .. } = step
  prove was.reigns.has(node.term) and is_part_of(append, leaders)
  prove was.is_genuine(leaders) and was.is_genuine(before.log)

  // Two logs that have the same term at a position are the same up to there.
  prove every at in 0..min(before.log.size, leaders.size) {
    if before.log[at].term == leaders[at].term { agree(before.log, leaders, at + 1) }
  }

  prove agree(before.log, leaders, append.after.size)
  prove rules.is_merged(before.log, append, log)
}

proof fn own_log_stays_sound<T: Copy + Owned>(step: Step<T>) {
  require step.is_lawful()

  spec node = step.node
  claim step.now.is_genuine(node.log) and last_term(node.log) <= node.term
  claim step.now.remembers(node)
  claim step.now.has_kept_copies(node)

  Step { was, now, before, heard, .. } = step
  past_is_kept(step)
  unfold was.is_sound_node(before)
  unfold was.after(heard, node)
  prove now.is_genuine(before.log)
  if rules.append_taken(before, heard, node) is some(append) {
    follower_matches_leader(step, append)
    prove was.is_sound_reign(node.term)
    prove was.is_genuine(was.log_of(node.term))
    prove every term: Term, size: Size {
      if holds(before.log, term, size) and holds(was.log_of(node.term), term, size) {
        holds(node.log, term, size)
      }
    } by {
      prove agree(before.log, was.log_of(node.term), size)
    }
  }
}

proof fn own_role_is_earned<T: Copy + Owned>(step: Step<T>) {
  require step.is_lawful()
  claim step.now.has_earned_role(step.node)

  Step { was, now, before, heard, node } = step
  past_is_kept(step)
  prove was.remembers(before) and was.has_earned_role(before)
  unfold was.after(heard, node)
  if heard is some(message) { unfold was.is_truthful(message) }
}

proof fn own_commits_are_sound<T: Copy + Owned>(step: Step<T>) {
  require step.is_lawful()
  claim step.now.is_committed(step.node.log, step.node.committed, step.node.term)

  Step { was, now, before, heard, node } = step
  if rules.append_taken(before, heard, node) is some(append) {
    follower_matches_leader(step, append)
    leader_has_committed(was, before.log, before.committed, node.term)
    prove was.is_committed(node.log, node.committed, node.term)
    commits_are_kept(step, node.log, node.committed, node.term)
  } else if node.committed <= before.committed {
    prove was.is_committed(node.log, node.committed, node.term)
  } else {
    own_role_is_earned(step)
    count_grows(
      node.peers,
      peer => peer.matched >= node.committed,
      now.nodes,
      other => now.has_copied(other.id, node.term, node.committed),
    )

    // The copies that the leader counted are real, so a majority has the entry.
    prove now.is_chosen(node.term, node.committed)
  }
}

proof fn ballot_is_sound<T: Copy + Owned>(step: Step<T>, id: NodeId, term: Term) {
  require step.is_lawful(), id < step.was.nodes.size
  claim step.now.is_sound_ballot(id, term)

  Step { was, now, before, .. } = step
  past_is_kept(step)
  if was.ballots.has((id, term)) {
    prove was.is_sound_ballot(id, term) and was.remembers(was.nodes[id])
  } else if now.ballots.has((id, term)) {
    unfold was.is_sound_node(before)
  }
}

// A log that's as recent as an entry has it, unless the leader that last wrote to it didn't.
proof fn recent_log_has_entry<T: Copy + Owned>(
  cluster: Cluster<T>,
  log: [Entry<T>],
  end: LogEnd,
  term: Term,
  size: Size,
) {
  require cluster.is_sound(), cluster.is_genuine(log), holds(cluster.log_of(term), term, size)
  require is_end_of(end, log), is_as_recent(end, term, size)
  claim holds(log, term, size) or cluster.is_lost(term, size, end.term)
}

proof fn voter_backs_winner<T: Copy + Owned>(step: Step<T>, id: NodeId) {
  require step.is_lawful(), step.is_win(), id < step.node.peers.size, step.node.peers[id].has_voted
  claim step.now.backs(id, step.node.term)

  Step { was, now, before, node, .. } = step
  past_is_kept(step)
  own_role_is_earned(step)
  unfold was.is_sound_node(before)
  prove now.has_voted(id, node.term, node.id)
  prove every term: Term, size: Size {
    if term < node.term and was.has_copied(id, term, size) {
      holds(before.log, term, size) or was.is_lost(term, size, node.term - 1)
    }
  } by {
    if id != node.id and was.ballots.get((id, node.term)) is some(ballot) {
      prove was.is_sound_ballot(id, node.term)
      unfold was.is_sound_ballot(id, node.term)
      prove is_end_of(ballot.end, before.log)
      if is_as_recent(ballot.end, term, size) {
        recent_log_has_entry(was, before.log, ballot.end, term, size)
      }
    }
  }
}

proof fn reign_is_sound<T: Copy + Owned>(step: Step<T>, term: Term) {
  require step.is_lawful()
  claim step.now.is_sound_reign(term)

  Step { was, now, node, .. } = step
  past_is_kept(step)
  prove was.is_sound_reign(term)
  unfold was.is_sound_reign(term)
  unfold now.is_sound_reign(term)
  if term == node.term and node.role == :leader { own_log_stays_sound(step) }
  if term == node.term and step.is_win() {
    prove every id, peer in node.peers {
      if peer.has_voted { now.backs(now.nodes[id].id, term) }
    } by {
      voter_backs_winner(step, id)
    }

    count_grows(node.peers, peer => peer.has_voted, now.nodes, other => now.backs(other.id, term))
  } else if was.reigns.has(term) {
    prove every other in was.nodes {
      if was.backs(other.id, term) { now.backs(other.id, term) }
    } by {
      prove was.remembers(other)
    }

    count_grows(
      was.nodes,
      other => was.backs(other.id, term),
      now.nodes,
      other => now.backs(other.id, term),
    )
    prove now.is_genuine(now.log_of(term))
  }
}

proof fn sent_is_truthful<T: Copy + Owned>(step: Step<T>, message: Message<T>) {
  require step.is_lawful(), rules.may_send(step.before, step.heard, step.node, message)
  claim step.now.is_truthful(message)

  own_commits_are_sound(step)
}

pub proof fn starts_sound<T: Copy + Owned>(nodes: [Node<T>]) {
  require every id, node in nodes {
    node.id == id and node.peers.size == nodes.size and rules.is_new(node)
  }

  claim Cluster.new(nodes).is_sound()
}

// Whichever truthful message a node hears, its lawful step keeps the cluster sound, and every
// message that was truthful before, or that it sends, is truthful afterward.
pub proof fn step_is_safe<T: Copy + Owned>(
  cluster: Cluster<T>,
  heard: Message<T>?,
  node: Node<T>,
  sent: [Message<T>],
  agreed: [Entry<T>],
) {
  require cluster.is_sound(), node.id < cluster.nodes.size
  require rules.is_lawful(cluster.nodes[node.id], heard, node, sent)
  require if heard is some(message) { message.to == node.id and cluster.is_truthful(message) }

  spec next = cluster.after(heard, node)
  claim next.is_sound()
  claim identical(next.nodes, cluster.nodes.with_item_at(node.id, node))
  claim every message in sent { next.is_truthful(message) }
  claim every message: Message<T> {
    if cluster.is_truthful(message) { next.is_truthful(message) }
  }

  // No term's leader is replaced, and only a leader's step adds to a leader's log.
  claim every term: Term {
    if term == node.term and node.role == :leader {
      identical(next.reigns.get(term), Reign { leader: node.id, log: node.log })
        and (cluster.reigns.get(term)?.leader else node.id) == node.id
    } else {
      identical(next.reigns.get(term), cluster.reigns.get(term))
    }
  }

  // What's committed stays committed.
  claim if cluster.is_agreed(agreed, agreed.size) { next.is_agreed(agreed, agreed.size) }

  step = Step { was: cluster, now: next, before: cluster.nodes[node.id], heard, node }
  step_only_adds(step)
  if cluster.is_agreed(agreed, agreed.size) {
    commits_are_kept(step, agreed, agreed.size, Size.largest())
  }

  prove next.is_sound_node(node) by {
    own_log_stays_sound(step)
    own_role_is_earned(step)
    own_commits_are_sound(step)
  }

  prove every other in cluster.nodes {
    if other.id != node.id { next.is_sound_node(other) }
  } by {
    other_node_stays_sound(step, other)
  }

  prove every id: NodeId, term: Term {
    if id < next.nodes.size { next.is_sound_ballot(id, term) }
  } by {
    ballot_is_sound(step, id, term)
  }

  prove every term: Term { next.is_sound_reign(term) } by { reign_is_sound(step, term) }
  prove every message in sent { next.is_truthful(message) } by { sent_is_truthful(step, message) }
  prove every message: Message<T> {
    if cluster.is_truthful(message) { next.is_truthful(message) }
  } by {
    message_stays_truthful(step, message)
  }
}
