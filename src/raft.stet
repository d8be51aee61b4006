// The rules of Raft for one node. It has no clock and no network: its caller says when a timer has
// run out, hands it messages, and sends those that it leaves in the outbox.

// Nodes are numbered from 0.
pub type NodeId = Size
pub type Term = Size

pub data Message { from: NodeId, to: NodeId, term: Term, body: Body }

pub type Body = ask_for_vote | vote | heartbeat

pub type Role = follower | candidate | leader

// What a candidate or a leader knows of a node, itself included, in the current term.
pub data Peer { has_voted: Bool = false }

pub type Node {
  pub readonly id: NodeId,

  // These are on disk before any message is sent, and so outlive a crash.
  pub readonly term: Term = 0,
  pub readonly voted_for: NodeId? = none,

  // These are only in memory.
  pub readonly role: Role = :follower,
  pub readonly peers: List<Peer>,
}
  claim @id < @peers.size
  claim if @role == :leader { 2 * @peers.count(peer => peer.has_voted) > @peers.size }

  // A node never goes back to an earlier term, and never changes its vote within one.
  claim every method { @term >= old @term }
  claim every method {
    if @term == old @term and old @voted_for is not none { @voted_for == old @voted_for }
  }

pub fn Node.new(id: NodeId, node_count: Size) -> Node {
  require id < node_count

  Node { id, peers: List.filled(node_count, Peer {}) }
}

// Forgets all that wasn't on disk.
pub fn Node.restart(edit self) {
  @role = :follower
  @peers = List.filled(@peers.size, Peer {})
}

// Call this when the node has gone too long without hearing from a leader.
pub fn Node.start_election(edit self, edit outbox: List<Message>) {
  @enter_term(@term + 1)
  @role = :candidate
  @voted_for = @id
  @broadcast(:ask_for_vote, edit outbox)
  @count_vote(@id, edit outbox)
}

pub fn Node.send_heartbeat(self, edit outbox: List<Message>) {
  require @role == :leader

  @broadcast(:heartbeat, edit outbox)
}

// Returns true if the message is a reason to put off an election: it's from the leader, or from a
// candidate that got this node's vote.
pub fn Node.receive(edit self, message: Message, edit outbox: List<Message>) -> Bool {
  // A sender that's out of date needs no answer, since a new leader or candidate will write to it.
  if message.term < @term { return false }
  if message.term > @term { @enter_term(message.term) }

  match message.body {
    :ask_for_vote => return @consider_vote(message.from, edit outbox)
    :vote => @count_vote(message.from, edit outbox)
    :heartbeat => {
      @role = :follower
      return true
    }
  }

  false
}

fn Node.enter_term(edit self, term: Term) {
  require term > @term

  @role = :follower
  @term = term
  @voted_for = none
  @peers = List.filled(@peers.size, Peer {})
}

fn Node.consider_vote(edit self, candidate: NodeId, edit outbox: List<Message>) -> Bool {
  if @voted_for is some(chosen) and chosen != candidate { return false }
  @voted_for = candidate
  outbox.push(@message_to(candidate, :vote))
  true
}

fn Node.count_vote(edit self, voter: NodeId, edit outbox: List<Message>) {
  if @role != :candidate { return }
  @peers[voter].has_voted = true
  if not @is_majority(@peers.count(peer => peer.has_voted)) { return }

  @role = :leader
  @send_heartbeat(edit outbox)
}

fn Node.is_majority(self, count: Int) -> Bool { count > @peers.size / 2 }

fn Node.message_to(self, to: NodeId, take body: Body) -> Message {
  Message { from: @id, to, term: @term, body }
}

fn Node.broadcast(self, body: Body, edit outbox: List<Message>) {
  for to in 0..@peers.size {
    if to != @id { outbox.push(@message_to(to, body)) }
  }
}
