import sim
import tasks
import ./calendar { Calendar, Command }
import ./samples { backup, rule }

// A node that's alone leads and commits at once. Two of them look like a cluster that has split.
fn lone_leader(command: Command) -> raft.Node<Frozen<Command>> {
  var node = raft.Node<Frozen<Command>>(0, 1), outbox = List<scheduler.Message>()
  node.start_election(edit outbox)
  node.propose(Frozen.of(command), edit outbox)
  node
}

// Returns true if the audit stops when it's shown these nodes.
fn objects_to(nodes: [raft.Node<Frozen<Command>>]) -> Bool {
  sim.allow_panics(1)
  tasks.isolated(() => {
    var audit = Audit()
    for node in nodes { audit.observe(node, 0, Moment.epoch()) }
    false
  }) catch _ {
    true
  }
}

test "the audit stops if two nodes commit different entries" {
  first = lone_leader(:define([rule(backup, 0, :all)]))
  expect not objects_to([first, first])
  expect objects_to([first, lone_leader(:define([rule(backup, 0, :all, "@daily")]))])
}

test "the audit stops if two nodes lead in one term" {
  var second = raft.Node<Frozen<Command>>(1, 2), outbox = List<scheduler.Message>()
  second.start_election(edit outbox)
  _ = second.receive(raft.Message { from: 0, to: 1, term: 1, body: :vote }, edit outbox)
  expect objects_to([lone_leader(:define([])), second])
}

test "the audit stops if a settlement was planned from other entries" {
  var other = Calendar()
  other.define(rule(backup, 0, :all))
  expect objects_to([lone_leader(:settle(other.plan(10)))])
}

// Makes one of three nodes stand until this term, and then gives it the third node's vote.
fn winner(id: NodeId, term: Term) -> raft.Node<Frozen<Command>> {
  var node = raft.Node<Frozen<Command>>(id, 3), outbox = List<scheduler.Message>()
  for _ in 0..term { node.start_election(edit outbox) }
  _ = node.receive(raft.Message { from: 2, to: id, term, body: :vote }, edit outbox)
  node
}

test "a node that wins an earlier term by a late vote isn't the latest leader" {
  var audit = Audit()
  audit.observe(winner(id: 0, term: 2), 0, Moment.epoch())
  audit.observe(winner(id: 1, term: 1), 0, Moment.epoch() + 1s)
  expect audit.elections.size == 2 and audit.latest_leader() == 0
}
