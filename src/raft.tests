import random

// Nodes whose timers and messages are wholly in the test's hands.
type Cluster { nodes: List<Node<Int>>, in_flight: List<Message<Int>> = [] }

fn Cluster.new(size: Size) -> Cluster {
  Cluster { nodes: List.filled_by(size, id => Node<Int>(id, size)) }
}

fn Cluster.deliver(edit self, message: Message<Int>) {
  _ = @nodes[message.to].receive(message, edit @in_flight)
}

// Delivers messages between these nodes until there are none left, and loses all others.
fn Cluster.talk(edit self, group: [Int]) {
  while not @in_flight.is_empty() {
    message = @in_flight.remove(0)
    if group.has(message.from) and group.has(message.to) { @deliver(message) }
  }
}

fn Cluster.elect(edit self, id: Int, group: [Int]) {
  @nodes[id].start_election(edit @in_flight)
  @talk(group)
}

fn Cluster.propose(edit self, id: Int, command: Int, group: [Int]) {
  @nodes[id].propose(command, edit @in_flight)
  @talk(group)
}

fn Cluster.heartbeat(edit self, id: Int, group: [Int]) {
  @nodes[id].send_heartbeat(edit @in_flight)
  @talk(group)
}

fn Cluster.committed(self, id: Int) -> List<Int> {
  @nodes[id].log[..@nodes[id].committed].filter_map(entry => entry.command)
}

fn Cluster.leaders(self) -> List<NodeId> {
  @nodes.filter(node => node.role == :leader).map(node => node.id)
}

test "a candidate needs more than half of the votes" {
  (size, needed) = each((1, 1), (2, 2), (3, 2), (4, 3), (5, 3))
  voters = each(1..=size)
  var cluster = Cluster(size)
  cluster.elect(0, List.filled_by(voters, id => id))
  expect cluster.leaders().has(0) == (voters >= needed)
}

test "a node votes once in a term, even if it restarts" {
  var cluster = Cluster(3)
  cluster.elect(0, [0, 1])
  cluster.nodes[1].restart()
  cluster.elect(2, [1, 2])
  expect cluster.leaders() == [0]
}

test "a repeated vote counts once" {
  var cluster = Cluster(5)
  cluster.elect(0, [0, 1])
  cluster.deliver(Message { from: 1, to: 0, term: 1, body: :vote })
  expect cluster.leaders().is_empty()
}

test "a vote from an earlier election doesn't count" {
  var cluster = Cluster(3)
  for _ in 0..2 { cluster.elect(0, [0]) }
  cluster.deliver(Message { from: 1, to: 0, term: 1, body: :vote })
  expect cluster.leaders().is_empty()
}

test "a leader steps down when it hears of a later term" {
  var cluster = Cluster(3)
  cluster.elect(0, [0, 1, 2])
  cluster.elect(1, [1, 2])
  expect cluster.leaders() == [0, 1]
  cluster.heartbeat(1, [0, 1, 2])
  expect cluster.leaders() == [1]
}

test "an entry is committed once a majority has it, and followers then hear of that" {
  var cluster = Cluster(5)
  cluster.elect(0, [0, 1, 2])
  cluster.propose(0, 7, [0, 1])
  expect cluster.committed(0).is_empty()
  cluster.heartbeat(0, [0, 4])
  expect cluster.committed(0) == [7] and cluster.committed(1).is_empty()
  cluster.heartbeat(0, [0, 1, 2, 3, 4])
  expect cluster.committed(each(0..5)) == [7]
}

test "a node that lacks a committed entry can't be elected" {
  var cluster = Cluster(3)
  cluster.elect(0, [0, 1, 2])
  cluster.propose(0, 7, [0, 1])
  cluster.elect(2, [0, 1, 2])
  expect cluster.leaders().is_empty()
}

test "what a deposed leader didn't commit is replaced" {
  var cluster = Cluster(3)
  cluster.elect(0, [0, 1, 2])
  for command in [7, 8] { cluster.propose(0, command, [0]) }
  cluster.elect(1, [1, 2])
  cluster.propose(1, 9, [1, 2])
  cluster.heartbeat(1, [0, 1, 2])
  expect cluster.committed(0) == [9] and cluster.nodes[0].log == cluster.nodes[1].log
}

test "committed entries outlive a crash of every node" {
  var cluster = Cluster(3)
  cluster.elect(0, [0, 1, 2])
  cluster.propose(0, 7, [0, 1])
  for edit node in cluster.nodes { node.restart() }
  cluster.elect(1, [1, 2])
  expect cluster.committed(1) == [7]
}

test "a late copy of a message doesn't shorten the log" {
  var cluster = Cluster(2)
  cluster.elect(0, [0, 1])
  cluster.nodes[0].propose(7, edit cluster.in_flight)
  late = copy cluster.in_flight[0]
  cluster.propose(0, 8, [0, 1])
  cluster.deliver(late)
  expect cluster.nodes[1].log == cluster.nodes[0].log
}

test "a majority's copies of an earlier term's entry don't commit it" {
  var cluster = Cluster(3)
  cluster.elect(0, [0, 1, 2])
  cluster.propose(0, 7, [0])
  cluster.nodes[0].restart()
  cluster.elect(0, [0])
  for body in [Body<Int>.vote, :accepted(2)] {
    cluster.deliver(Message { from: 1, to: 0, term: 2, body })
  }

  expect cluster.leaders() == [0] and cluster.committed(0).is_empty()
}

// Makes one move at random. A message may be lost, repeated or delivered in any order.
fn Cluster.make_trouble(edit self, edit rng: random.Rng, weights: [F64], command: Int) {
  edit node = @nodes[rng.below(@nodes.size)]
  move = rng.weighted(weights) else panic("no weights")
  match move {
    0 => node.restart()
    1 => node.start_election(edit @in_flight)
    2 => if node.role == :leader { node.send_heartbeat(edit @in_flight) }
    3 => if node.role == :leader { node.propose(command, edit @in_flight) }
    else => if not @in_flight.is_empty() {
      at = rng.below(@in_flight.size)
      message = if move == 4 { @in_flight[at] } else { @in_flight.swap_remove(at) }
      if move != 5 { @deliver(message) }
    }
  }
}

test "nodes agree on what's committed, whatever the network and the timers do" (seed: u64) {
  var rng = random.new(seed)
  var cluster = Cluster(rng.between(1, 5))

  // Each run has its own mix of moves, since different bugs need different mixes.
  weights = [1.0, 2.0, 4.0, 8.0, 3.0, 8.0].map(most => most * rng.float()) + [15.0]
  var leaders = Map<Term, NodeId>(), agreed = List<Entry<Int>>()
  for step in 0..1500 {
    cluster.make_trouble(edit rng, weights, command: step)
    for node in cluster.nodes {
      if node.role == :leader { expect leaders.get_or_insert(node.term, node.id) == node.id }
      if node.committed > agreed.size { agreed.extend(node.log[agreed.size..node.committed]) }
      expect node.log[..node.committed] == agreed[..node.committed]
    }
  }

  // When the trouble ends, some node can be elected, and it brings all the others up to date.
  everyone = List.filled_by(cluster.nodes.size, id => id)
  for id in everyone { cluster.elect(id, everyone) }
  for id in everyone {
    if cluster.leaders().is_empty() { cluster.elect(id, everyone) }
  }

  [leader] = cluster.leaders() else panic("there should be just one leader")
  cluster.heartbeat(leader, everyone)
  for node in cluster.nodes {
    expect node.committed >= agreed.size and node.log[..agreed.size] == agreed
  }
}
