// The proof that each step of a simulation gives the audit nothing to object to.
part of simulation

// Says that the cluster is sound, that all of its leaders planned their settlements, and that the
// audit has seen each leader and each commit.
spec fn is_audited(cluster: Cluster, audit: Audit) -> Bool {
  opaque
  cluster.is_sound()
    and (every term: Term { is_all_planned(cluster.log_of(term)) })
    and cluster.is_agreed(audit.committed, audit.committed.size)
    and (every node in cluster.nodes { node.committed <= audit.committed.size })
    and every term: Term {
      audit.elections.get(term)?.winner == cluster.reigns.get(term)?.leader
    }
}

// Says that a scheduler's step has kept Raft's rules, and that whatever it logged was planned.
spec fn is_fair_step(cluster: Cluster, heard: Message?, node: Node, sent: [Message]) -> Bool {
  before = cluster.nodes.get(node.id) else return false
  is_lawful(before, heard, node, sent)
    and (if heard is some(message) {
      message.to == node.id and cluster.is_truthful(message)
    } else {
      true
    })
    and (node.role != :leader
      or every at in before.log.size..node.log.size { is_planned(node.log, at) })
}

// Up to any entry, a node's log is that of the leader who planned the entry.
proof fn genuine_log_is_planned(cluster: Cluster, log: [Entry]) {
  require every term: Term { is_all_planned(cluster.log_of(term)) }
  require cluster.is_genuine(log)
  claim is_all_planned(log)

  prove every at in 0..log.size { is_planned(log, at) } by {
    same_entries_replay_alike(log, cluster.log_of(log[at].term), at + 1)
    prove is_all_planned(cluster.log_of(log[at].term))
  }
}

proof fn step_is_planned(
  cluster: Cluster,
  audit: Audit,
  heard: Message?,
  node: Node,
  sent: [Message],
) {
  require is_audited(cluster, audit), is_fair_step(cluster, heard, node, sent)

  spec next = cluster.after(heard, node)
  claim every term: Term { is_all_planned(next.log_of(term)) }
  claim is_all_planned(node.log)

  before = cluster.nodes[node.id]
  step_is_safe(cluster, heard, node, sent, audit.committed)
  genuine_log_is_planned(cluster, before.log)
  if node.role == :leader {
    same_entries_replay_alike(before.log, node.log, before.log.size)
  }
}

proof fn step_passes_audit(
  cluster: Cluster,
  audit: Audit,
  heard: Message?,
  node: Node,
  sent: [Message],
) {
  require is_audited(cluster, audit), is_fair_step(cluster, heard, node, sent)

  spec next = cluster.after(heard, node)
  claim audit.can_observe(node, cluster.nodes[node.id].committed)
  claim identical(next.nodes, cluster.nodes.with_item_at(node.id, node))
  claim every message in sent { next.is_truthful(message) }
  claim every message: Message {
    if cluster.is_truthful(message) { next.is_truthful(message) }
  }

  step_is_safe(cluster, heard, node, sent, audit.committed)
  step_is_planned(cluster, audit, heard, node, sent)
  agreement.committed_logs_agree(
    next,
    node.log,
    node.committed,
    audit.committed,
    audit.committed.size,
    Size.largest(),
  )
}

proof fn step_stays_audited(
  cluster: Cluster,
  audit: Audit,
  heard: Message?,
  node: Node,
  sent: [Message],
  observed: Audit,
) {
  require is_audited(cluster, audit), is_fair_step(cluster, heard, node, sent)
  require observed.has_observed(audit, node)

  spec next = cluster.after(heard, node)
  claim is_audited(next, observed)

  unfold is_audited(cluster, audit)
  step_is_safe(cluster, heard, node, sent, audit.committed)
  step_is_planned(cluster, audit, heard, node, sent)
  agreement.node_is_on_record(next, node.id)
  prove next.is_agreed(observed.committed, observed.committed.size)
}

proof fn audit_matches_nodes(cluster: Cluster, audit: Audit) {
  require is_audited(cluster, audit)
  claim cluster.is_sound()
  claim every id, node in cluster.nodes { node.id == id and audit.vouches_for(node) }

  prove every id, node in cluster.nodes { audit.vouches_for(node) } by {
    agreement.node_is_on_record(cluster, id)
    agreement.committed_logs_agree(
      cluster,
      node.log,
      node.committed,
      audit.committed,
      audit.committed.size,
      Size.largest(),
    )
  }
}
