// Nodes whose timers and messages are wholly in the test's hands.
type Cluster { nodes: List<Node<Int>>, in_flight: List<Message<Int>> = [] }

fn Cluster.new(size: Size) -> Cluster {
  Cluster { nodes: List.filled_by(size, id => Node<Int>(id, size)) }
}

fn Cluster.deliver(edit self, message: Message<Int>) {
  _ = @nodes[message.to].receive(message, edit @in_flight)
}

// Delivers messages between these nodes until there are none left, and loses all others.
fn Cluster.talk(edit self, group: [Int]) {
  while not @in_flight.is_empty() {
    message = @in_flight.remove(0)
    if group.has(message.from) and group.has(message.to) { @deliver(message) }
  }
}

fn Cluster.elect(edit self, id: Int, group: [Int]) {
  @nodes[id].start_election(edit @in_flight)
  @talk(group)
}

fn Cluster.propose(edit self, id: Int, command: Int, group: [Int]) {
  @nodes[id].propose(command, edit @in_flight)
  @talk(group)
}

fn Cluster.heartbeat(edit self, id: Int, group: [Int]) {
  @nodes[id].send_heartbeat(edit @in_flight)
  @talk(group)
}

fn Cluster.committed(self, id: Int) -> List<Int> {
  @nodes[id].log[..@nodes[id].committed].filter_map(entry => entry.command)
}

fn Cluster.leaders(self) -> List<NodeId> {
  @nodes.filter(node => node.role == :leader).map(node => node.id)
}

test "a candidate needs more than half of the votes" {
  (size, needed) = each((1, 1), (2, 2), (3, 2), (4, 3), (5, 3))
  voters = each(1..=size)
  var cluster = Cluster(size)
  cluster.elect(0, List.filled_by(voters, id => id))
  expect cluster.leaders().has(0) == (voters >= needed)
}

test "a node votes once in a term, even if it restarts" {
  var cluster = Cluster(3)
  cluster.elect(0, [0, 1])
  cluster.nodes[1].restart()
  cluster.elect(2, [1, 2])
  expect cluster.leaders() == [0]
}

test "a repeated vote counts once" {
  var cluster = Cluster(5)
  cluster.elect(0, [0, 1])
  cluster.deliver(Message { from: 1, to: 0, term: 1, body: :vote })
  expect cluster.leaders().is_empty()
}

test "a vote from an earlier election doesn't count" {
  var cluster = Cluster(3)
  for _ in 0..2 { cluster.elect(0, [0]) }
  cluster.deliver(Message { from: 1, to: 0, term: 1, body: :vote })
  expect cluster.leaders().is_empty()
}

test "a leader steps down when it hears of a later term" {
  var cluster = Cluster(3)
  cluster.elect(0, [0, 1, 2])
  cluster.elect(1, [1, 2])
  expect cluster.leaders() == [0, 1]
  cluster.heartbeat(1, [0, 1, 2])
  expect cluster.leaders() == [1]
}

test "an entry is committed once a majority has it, and followers then hear of that" {
  var cluster = Cluster(5)
  cluster.elect(0, [0, 1, 2])
  cluster.propose(0, 7, [0, 1])
  expect cluster.committed(0).is_empty()
  cluster.heartbeat(0, [0, 4])
  expect cluster.committed(0) == [7] and cluster.committed(1).is_empty()
  cluster.heartbeat(0, [0, 1, 2, 3, 4])
  expect cluster.committed(each(0..5)) == [7]
}

test "a node that lacks a committed entry can't be elected" {
  var cluster = Cluster(3)
  cluster.elect(0, [0, 1, 2])
  cluster.propose(0, 7, [0, 1])
  cluster.elect(2, [0, 1, 2])
  expect cluster.leaders().is_empty()
}

test "what a deposed leader didn't commit is replaced" {
  var cluster = Cluster(3)
  cluster.elect(0, [0, 1, 2])
  for command in [7, 8] { cluster.propose(0, command, [0]) }
  cluster.elect(1, [1, 2])
  cluster.propose(1, 9, [1, 2])
  cluster.heartbeat(1, [0, 1, 2])
  expect cluster.committed(0) == [9] and cluster.nodes[0].log == cluster.nodes[1].log
}

test "committed entries outlive a crash of every node" {
  var cluster = Cluster(3)
  cluster.elect(0, [0, 1, 2])
  cluster.propose(0, 7, [0, 1])
  for edit node in cluster.nodes { node.restart() }
  cluster.elect(1, [1, 2])
  expect cluster.committed(1) == [7]
}

test "a late copy of a message doesn't shorten the log" {
  var cluster = Cluster(2)
  cluster.elect(0, [0, 1])
  cluster.nodes[0].propose(7, edit cluster.in_flight)
  late = copy cluster.in_flight[0]
  cluster.propose(0, 8, [0, 1])
  cluster.deliver(late)
  expect cluster.nodes[1].log == cluster.nodes[0].log
}

test "a majority's copies of an earlier term's entry don't commit it" {
  var cluster = Cluster(3)
  cluster.elect(0, [0, 1, 2])
  cluster.propose(0, 7, [0])
  cluster.nodes[0].restart()
  cluster.elect(0, [0])
  for body in [Body<Int>.vote, :accepted(2)] {
    cluster.deliver(Message { from: 1, to: 0, term: 2, body })
  }

  expect cluster.leaders() == [0] and cluster.committed(0).is_empty()
}
