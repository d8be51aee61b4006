// The proof that no due time is decided before the clocks of a majority have reached it.
part of simulation

// The latest time that each node's clock has shown to its scheduler, in microseconds since 1970.
spec data Furthest { micros: List<Int> }

// Before a node has read its clock, it has reached no minute.
spec fn Furthest.new(machines: [Machine]) -> Furthest {
  Furthest { micros: machines.map(_ => in_micros(minutes.earliest) - 1) }
}

spec fn Furthest.after(self, id: NodeId, clock: Moment) -> Furthest {
  before = @micros.get(id) else return self
  Furthest { micros: @micros.with_item_at(id, max(before, clock.micros())) }
}

spec fn Furthest.has_shown(self, id: Int, micros: Int) -> Bool {
  @micros.get(id) is some(shown) and micros <= shown
}

spec fn Furthest.has_majority_at(self, minute: Minute) -> Bool {
  2 * @micros.count(shown => shown >= in_micros(minute)) > @micros.size
}

// Says that a scheduler takes no clock to be further on than it has really been.
spec fn Furthest.bears_out(self, clocks: Clocks) -> Bool {
  clocks.readings.size == @micros.size and every id, reading in clocks.readings {
    if reading is some(minute) { @has_shown(id, in_micros(minute)) }
  }
}

// Says that none of the log's settlements is early.
spec fn Furthest.allows(self, log: [Entry]) -> Bool {
  every entry in log {
    if entry.command is some(command) and command is :settle(settlement) {
      @has_majority_at(settlement.through)
    }
  }
}

spec fn Furthest.allows_every_leader(self, cluster: Cluster) -> Bool {
  opaque
  every term: Term { @allows(cluster.log_of(term)) }
}

// Earlier settlements stay allowed, and a new one rests on readings that are borne out.
proof fn step_is_not_early(
  cluster: Cluster,
  heard: Message?,
  node: Node,
  timekeeper: Timekeeper,
  was: Furthest,
  now: Furthest,
) {
  require now.micros.size == was.micros.size,
    every id, shown in was.micros { now.has_shown(id, shown) }
  require cluster.is_sound(), node.id < cluster.nodes.size, was.allows_every_leader(cluster)

  spec before = cluster.nodes[node.id].log

  require now.bears_out(timekeeper.clocks)
  require if node.role == :leader {
    agree(before, node.log, before.size) and settles_by_clocks(node.log, before.size, timekeeper)
  }

  claim now.allows_every_leader(cluster.after(heard, node))

  agreement.node_is_on_record(cluster, node.id)
  prove every minute: Minute {
    if was.has_majority_at(minute) { now.has_majority_at(minute) }
  } by {
    spec start = in_micros(minute)
    agreement.count_grows(was.micros, shown => shown >= start, now.micros, shown => shown >= start)
  }

  prove every minute: Minute {
    if timekeeper.clocks.have_reached(minute) { now.has_majority_at(minute) }
  } by {
    agreement.count_grows(
      timekeeper.clocks.readings,
      reading => reading is some(shown) and shown >= minute,
      now.micros,
      shown => shown >= in_micros(minute),
    )
  }
}

// Each record is from a committed settlement, and so from some leader's log.
proof fn no_record_is_early(cluster: Cluster, audit: Audit, furthest: Furthest) {
  require is_audited(cluster, audit), furthest.allows_every_leader(cluster)
  claim every record in audit.history.records { furthest.has_majority_at(record.due) }
}
