// Runs schedulers through a scenario, one step at a time in simulated time.
import random
import ./audit { Audit }
import ./job { Rule }
import ./network { Network }
import ./raft { NodeId }
import ./scenario { Event, Invalid, Scenario, Target }
import ./scheduler { Message, Scheduler, Surroundings }

pub data Outcome { audit: Audit, requested: List<Rule> }

type Machine { scheduler: Scheduler, is_up: Bool = true, clock_offset: Duration = 0s }

type Simulation {
  start: Moment,
  elapsed: Duration = 0s,
  machines: List<Machine>,
  network: Network,
  requested: List<Rule> = [],
  audit: Audit = Audit(),
}

// The same scenario and seed always give the same outcome.
pub fn run(scenario: Scenario, seed: Int) -> Outcome {
  var simulation = Simulation(scenario.nodes.size, scenario.start, seed)
  for event in scenario.events {
    simulation.run_until(event.at)
    simulation.apply(event)
  }

  simulation.run_until(scenario.end)
  Outcome { audit: take simulation.audit, requested: take simulation.requested }
}

fn Simulation.new(node_count: Size, start: Moment, seed: Int) -> Simulation {
  Simulation {
    start,
    machines: List.filled_by(node_count, id => Machine {
      scheduler: Scheduler(id, node_count, random.stream(seed, id)),
    }),
    network: Network(node_count, random.stream(seed, node_count)),
  }
}

// Takes every step that comes before `moment`.
fn Simulation.run_until(edit self, moment: Moment) {
  limit = moment - @start
  loop {
    var wake_at = limit, sleeper: NodeId? = none
    for id, machine in @machines {
      if machine.is_up and machine.scheduler.wake_at < wake_at {
        wake_at = machine.scheduler.wake_at
        sleeper = id
      }
    }

    if @network.next_arrival() is some(arrival) and arrival < wake_at {
      @elapsed = arrival
      if @network.deliver() is some(message) { @step(message.to, message) }
    } else {
      @elapsed = wake_at
      @step(sleeper else return, none)
    }
  }
}

// Gives a machine a message, or with none, tells it that its timer has run out.
fn Simulation.step(edit self, id: NodeId, message: Message?) {
  edit machine = @machines[id]
  if not machine.is_up { return }

  true_time = @start + @elapsed
  now = Surroundings {
    elapsed: @elapsed,
    wall_clock: true_time + machine.clock_offset,
    requested: @requested,
  }

  had_committed = machine.scheduler.node.committed
  var outbox = List<Message>()
  if message is some(received) {
    machine.scheduler.receive(received, now, edit outbox)
  } else {
    machine.scheduler.wake(now, edit outbox)
  }

  @audit.observe(machine.scheduler.node, had_committed, true_time)
  for sent in take outbox { @network.send(sent, @elapsed) }
}

fn Simulation.apply(edit self, event: Event) {
  match event.action {
    :request(rule) => @requested.push(rule)
    :crash(targets) => for id in @nodes_for(targets, event) { @machines[id].is_up = false }
    :recover(targets) => for id in @nodes_for(targets, event) { @machines[id].recover(@elapsed) }
    :set_clock(targets, offset) => for id in @nodes_for(targets, event) {
      @machines[id].clock_offset = offset
    }
    :isolate(targets) => @network.isolate(@nodes_for(targets, event))
    :heal => @network.heal()
    :lose(share) => @network.loss = share
    :repeat(share) => @network.repeats = share
    :delay(longest) => @network.longest_delay = longest
  }
}

fn Machine.recover(edit self, elapsed: Duration) {
  if @is_up { return }
  @is_up = true
  @scheduler.restart(elapsed)
}

fn Simulation.nodes_for(self, targets: [Target], event: Event) -> List<NodeId> {
  leader = @audit.latest_leader()
  if leader is none and targets.any(target => target is :leader | :followers) {
    fail Invalid { line_number: event.line_number, reason: "no leader has been elected yet" }
  }

  var nodes = List<NodeId>()
  for id in 0..@machines.size {
    role: Target = if leader == id { :leader } else { :followers }
    if targets.has(:node(id)) or targets.has(role) or targets.has(:all) { nodes.push(id) }
  }

  nodes
}
