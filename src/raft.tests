// Nodes whose timers and messages are wholly in the test's hands.
type Cluster { nodes: List<Node>, in_flight: List<Message> = [] }

fn Cluster.new(size: Size) -> Cluster {
  Cluster { nodes: List.filled_by(size, id => Node(id, size)) }
}

fn Cluster.deliver(edit self, message: Message) {
  _ = @nodes[message.to].receive(message, edit @in_flight)
}

// Delivers messages between these nodes until there are none left, and loses all others.
fn Cluster.talk(edit self, group: [Int]) {
  while not @in_flight.is_empty() {
    message = @in_flight.remove(0)
    if group.has(message.from) and group.has(message.to) { @deliver(message) }
  }
}

fn Cluster.elect(edit self, id: Int, group: [Int]) {
  @nodes[id].start_election(edit @in_flight)
  @talk(group)
}

fn Cluster.leaders(self) -> List<NodeId> {
  @nodes.filter(node => node.role == :leader).map(node => node.id)
}

test "a candidate needs more than half of the votes" {
  (size, needed) = each((1, 1), (2, 2), (3, 2), (4, 3), (5, 3))
  voters = each(1..=size)
  var cluster = Cluster(size)
  cluster.elect(0, List.filled_by(voters, id => id))
  expect cluster.leaders().has(0) == (voters >= needed)
}

test "a node votes once in a term, even if it restarts" {
  var cluster = Cluster(3)
  cluster.elect(0, [0, 1])
  cluster.nodes[1].restart()
  cluster.elect(2, [1, 2])
  expect cluster.leaders() == [0]
}

test "a repeated vote counts once" {
  var cluster = Cluster(5)
  cluster.elect(0, [0, 1])
  cluster.deliver(Message { from: 1, to: 0, term: 1, body: :vote })
  expect cluster.leaders().is_empty()
}

test "a vote from an earlier election doesn't count" {
  var cluster = Cluster(3)
  for _ in 0..2 { cluster.elect(0, [0]) }
  cluster.deliver(Message { from: 1, to: 0, term: 1, body: :vote })
  expect cluster.leaders().is_empty()
}

test "a leader steps down when it hears of a later term" {
  var cluster = Cluster(3)
  cluster.elect(0, [0, 1, 2])
  cluster.elect(1, [1, 2])
  expect cluster.leaders() == [0, 1]
  cluster.nodes[1].send_heartbeat(edit cluster.in_flight)
  cluster.talk([0, 1, 2])
  expect cluster.leaders() == [1]
}
