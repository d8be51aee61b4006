// Runs schedulers through a scenario, one step at a time in simulated time.
part clock_proofs, simulation_proofs

import random
import ./agreement { step_is_safe }
import ./audit { Audit }
import ./calendar { Command }
import ./clocks { Clocks }
import ./job { Rule }
import ./minutes { Minute, in_micros }
import ./network { Network }
import ./raft { NodeId, Term }
import ./raft_rules { agree, is_lawful }
import ./replay { is_all_planned, is_planned, same_entries_replay_alike }
import ./scenario { Event, Invalid, Scenario, Target }
import ./scheduler { Entry, Envelope, Message, Node, Scheduler, Surroundings, settles_by_clocks }
import ./timekeeper { Timekeeper }

pub data Outcome { audit: Audit, requested: List<Rule> }

type Cluster = agreement.Cluster<Frozen<Command>>

type Machine { scheduler: Scheduler, is_up: Bool = true, clock_offset: Duration = 0s }

type Simulation {
  start: Moment,
  elapsed: Duration = 0s,
  machines: List<Machine>,
  network: Network,
  requested: List<Rule> = [],
  audit: Audit = Audit(),
  cluster: ProofOnly<Cluster>,
  furthest: ProofOnly<Furthest>,
}
  // The nodes agree: whatever one has committed is a first part of the audit's log, and no term has
  // two leaders.
  claim every machine in @machines { @audit.vouches_for(machine.scheduler.node) }

  // What's committed stays committed.
  claim every method { (old @audit.committed).is_prefix_of(@audit.committed) }

  // No due time is fired or skipped before the clocks of a majority have reached it.
  claim every record in @audit.history.records { @furthest.has_majority_at(record.due) }

  // These say why. The cluster is these nodes with their past, and every message is true to it.
  claim @cluster.nodes.size == @machines.size and is_audited(@cluster, @audit)
  claim every id, machine in @machines { identical(@cluster.nodes[id], machine.scheduler.node) }
  claim every envelope: Envelope {
    if @network.is_carrying(envelope) { @cluster.is_truthful(envelope.message) }
  }

  // Every reading, on its way or with a scheduler, is one that its clock has really shown.
  claim @furthest.micros.size == @machines.size and @furthest.allows_every_leader(@cluster)
  claim every machine in @machines { @furthest.bears_out(machine.scheduler.timekeeper.clocks) }
  claim every envelope: Envelope {
    if @network.is_carrying(envelope) {
      @furthest.has_shown(envelope.message.from, envelope.wall_clock.micros())
    }
  }

// The same scenario and seed always give the same outcome.
pub fn run(scenario: Scenario, seed: Int) -> Outcome {
  var simulation = Simulation(scenario.nodes.size, scenario.start, seed)
  for event in scenario.events {
    simulation.run_until(event.at)
    simulation.apply(event)
  }

  simulation.run_until(scenario.end)
  Outcome { audit: take simulation.audit, requested: take simulation.requested }
}

fn Simulation.new(node_count: Size, start: Moment, seed: Int) -> Simulation {
  machines = List.filled_by(node_count, id => Machine {
    scheduler: Scheduler(id, node_count, random.stream(seed, id)),
  })

  spec nodes = machines.map(machine => machine.scheduler.node)
  proof agreement.starts_sound(nodes)
  Simulation {
    start,
    machines,
    network: Network(node_count, random.stream(seed, node_count)),
    cluster: proof_only(agreement.Cluster.new(nodes)),
    furthest: proof_only(Furthest.new(machines)),
  }
}

// Takes every step that comes before `moment`.
fn Simulation.run_until(edit self, moment: Moment) {
  limit = moment - @start
  loop {
    var wake_at = limit, sleeper: NodeId? = none
    for id, machine in @machines {
      if machine.is_up and machine.scheduler.timer.wake_at < wake_at {
        wake_at = machine.scheduler.timer.wake_at
        sleeper = id
      }
    }

    if @network.next_arrival() is some(arrival) and arrival < wake_at {
      @elapsed = arrival
      if @network.deliver() is some(envelope) { @step(envelope.message.to, envelope) }
    } else {
      @elapsed = wake_at
      @step(sleeper else return, none)
    }
  }
}

// Gives a machine a message, or with none, tells it that its timer has run out.
fn Simulation.step(edit self, id: NodeId, heard: Envelope?) {
  proved require if heard is some(envelope) {
    envelope.message.to == id
      and @cluster.is_truthful(envelope.message)
      and @furthest.has_shown(envelope.message.from, envelope.wall_clock.micros())
  }

  proof audit_matches_nodes(@cluster, @audit)
  edit machine = @machines[id]
  if not machine.is_up { return }

  true_time = @start + @elapsed
  now = Surroundings {
    elapsed: @elapsed,
    wall_clock: true_time + machine.clock_offset,
    requested: @requested,
  }

  had_committed = machine.scheduler.node.committed
  var outbox = List<Message>()
  if heard is some(envelope) {
    proof agreement.message_spares_committed(@cluster, id, envelope.message)
    machine.scheduler.receive(envelope, now, edit outbox)
  } else {
    machine.scheduler.wake(now, edit outbox)
  }

  spec node = machine.scheduler.node
  proof step_passes_audit(@cluster, @audit, heard?.message, node, outbox)
  @audit.observe(machine.scheduler.node, had_committed, true_time)
  proof step_stays_audited(@cluster, old @audit, heard?.message, node, outbox, @audit)
  proof step_is_not_early(
    @cluster,
    heard?.message,
    node,
    machine.scheduler.timekeeper,
    @furthest,
    @furthest.after(id, now.wall_clock),
  )
  @cluster = proof_only(@cluster.after(heard?.message, node))
  @furthest = proof_only(@furthest.after(id, now.wall_clock))
  proof no_record_is_early(@cluster, @audit, @furthest)
  for sent in take outbox { @network.send(now.stamp(sent, heard), @elapsed) }
}

fn Simulation.apply(edit self, event: Event) {
  match event.action {
    :request(rule) => @requested.push(rule)
    :crash(targets) => for id in @nodes_for(targets, event) { @machines[id].is_up = false }
    :recover(targets) => for id in @nodes_for(targets, event) { @recover(id) }
    :set_clock(targets, offset) => for id in @nodes_for(targets, event) {
      @machines[id].clock_offset = offset
    }
    :isolate(targets) => @network.isolate(@nodes_for(targets, event))
    :heal => @network.heal()
    :lose(share) => @network.loss = share
    :repeat(share) => @network.repeats = share
    :delay(longest) => @network.longest_delay = longest
  }
}

fn Simulation.recover(edit self, id: NodeId) {
  proof audit_matches_nodes(@cluster, @audit)  // The proof is slow without this.
  edit machine = @machines[id]
  if machine.is_up { return }
  machine.is_up = true
  machine.scheduler.restart(@elapsed)

  spec node = machine.scheduler.node
  proof step_passes_audit(@cluster, @audit, none, node, [])
  proof step_stays_audited(@cluster, @audit, none, node, [], @audit)
  proof step_is_not_early(@cluster, none, node, machine.scheduler.timekeeper, @furthest, @furthest)
  @cluster = proof_only(@cluster.after(none, node))
}

fn Simulation.nodes_for(self, targets: [Target], event: Event) -> List<NodeId> {
  leader = @audit.latest_leader()
  if leader is none and targets.any(target => target is :leader | :followers) {
    fail Invalid { line_number: event.line_number, reason: "no leader has been elected yet" }
  }

  var nodes = List<NodeId>()
  for id in 0..@machines.size {
    role: Target = if leader == id { :leader } else { :followers }
    if targets.has(:node(id)) or targets.has(role) or targets.has(:all) { nodes.push(id) }
  }

  nodes
}
