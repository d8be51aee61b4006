// The rules of Raft for one node. It has no clock and no network: its caller says when a timer has
// run out, hands it messages, and sends those that it leaves in the outbox.
import ./raft_rules as rules { is_lawful }

// Nodes are numbered from 0.
pub type NodeId = Size
pub type Term = Size

// A new leader's first entry has no command. Committing it also commits all that it inherited.
pub data Entry<T> { term: Term, command: T? }

// Identifies a log, or a first part of one, by its last entry's term and its size. An empty log's
// term is 0.
pub data LogEnd { term: Term, size: Size }

// Asks a follower to put `entries` next, if its log matches the leader's up to `after`.
pub data Append<T> { after: LogEnd, entries: List<Entry<T>>, committed: Size }

pub type Body<T> =
  | ask_for_vote(LogEnd)
  | vote
  | append(Append<T>)
  | accepted(Size)  // This many of the follower's entries match the leader's.
  | refused(Size)   // The follower wants the log again from this position.

pub data Message<T> { from: NodeId, to: NodeId, term: Term, body: Body<T> }

pub type Role = follower | candidate | leader

// What a candidate or a leader knows of a node, itself included, in the current term.
pub data Peer {
  has_voted: Bool = false,
  matched: Size = 0,  // how many of the leader's entries it's known to have
}

pub type Node<T: Copy + Owned> {
  pub readonly id: NodeId,

  // These are on disk before any message is sent, and so outlive a crash.
  pub readonly term: Term = 0,
  pub readonly voted_for: NodeId? = none,
  pub readonly log: List<Entry<T>> = [],

  // How many entries are known to be committed. Raft would learn this again after a crash, but only
  // by going over the whole log, so it's saved with the log.
  pub readonly committed: Size = 0,

  // These are only in memory.
  pub readonly role: Role = :follower,
  pub readonly peers: List<Peer>,
}
  claim @id < @peers.size and @committed <= @log.size
  claim if @role == :leader { 2 * @peers.count(peer => peer.has_voted) > @peers.size }

  // A node never goes back to an earlier term, and never changes its vote within one.
  claim every method { @term >= old @term }
  claim every method {
    if @term == old @term and old @voted_for is not none { @voted_for == old @voted_for }
  }

  // A leader only adds to its log.
  claim every method {
    if old @role == :leader and @term == old @term and @role == :leader {
      (old @log).is_prefix_of(@log)
    }
  }

pub fn Node.new<T: Copy + Owned>(id: NodeId, node_count: Size) -> Node<T> {
  require id < node_count

  Node { id, peers: List.filled(node_count, Peer {}) }
}

// Forgets all that wasn't on disk.
pub fn Node.restart(edit self) {
  claim is_lawful(old self, none, self, [])

  @role = :follower
  @peers = List.filled(@peers.size, Peer {})
}

// Call this when the node has gone too long without hearing from a leader.
pub fn Node.start_election(edit self, edit outbox: List<Message<T>>) {
  claim (old outbox).is_prefix_of(outbox)
  claim is_lawful(old self, none, self, outbox[old outbox.size..])
  claim if @log.size > old @log.size { @peers.size == 1 }

  @enter_term(@term + 1)
  @role = :candidate
  @voted_for = @id
  @broadcast(:ask_for_vote(end_of(@log)), edit outbox)
  @count_vote(@id, edit outbox)
}

pub fn Node.send_heartbeat(self, edit outbox: List<Message<T>>) {
  require @role == :leader
  claim (old outbox).is_prefix_of(outbox)
  claim is_lawful(self, none, self, outbox[old outbox.size..])

  @broadcast(@append_from(@log.size), edit outbox)
}

pub fn Node.repeat_heartbeat(self, to: NodeId, edit outbox: List<Message<T>>) {
  require @role == :leader
  claim (old outbox).is_prefix_of(outbox)
  claim is_lawful(self, none, self, outbox[old outbox.size..])

  outbox.push(@message_to(to, @append_from(@log.size)))
}

// Adds an entry to a leader's log, and sends it to the followers. A command goes with any others
// that are in flight, so that it isn't refused if it overtakes them.
pub fn Node.propose(edit self, take command: T?, edit outbox: List<Message<T>>) {
  require @role == :leader
  claim (old outbox).is_prefix_of(outbox)
  claim rules.carries_on(old self, self, outbox[old outbox.size..])

  first = if command is none { @log.size } else { @committed }
  @log.push(Entry { term: @term, command })
  @broadcast(@append_from(first), edit outbox)
  @count_copy(@id, @log.size)
}

// Returns true if the message is a reason to put off an election: it's from the leader, or from a
// candidate that got this node's vote.
pub fn Node.receive(edit self, message: Message<T>, edit outbox: List<Message<T>>) -> Bool {
  proved require rules.spares_committed(self, message)
  claim (old outbox).is_prefix_of(outbox)
  claim is_lawful(old self, message, self, outbox[old outbox.size..])

  // A node only votes for a candidate whose log is at least as recent as its own.
  claim if @voted_for is some(chosen) and (@term != old @term or old @voted_for is none) {
    chosen == message.from
      and message.body is :ask_for_vote(theirs)
      and (theirs.term > end_of(@log).term
        or theirs.term == end_of(@log).term and theirs.size >= @log.size)
  }

  // A leader only commits up to an entry of its own term that a majority has confirmed.
  claim if @role == :leader and @committed > old @committed {
    @log[@committed - 1].term == @term
      and 2 * @peers.count(peer => peer.matched >= @committed) > @peers.size
  }

  // A sender that's out of date needs no answer, since a new leader or candidate will write to it.
  if message.term < @term { return false }
  if message.term > @term { @enter_term(message.term) }

  match message.body {
    :ask_for_vote(log_end) => return @consider_vote(message.from, log_end, edit outbox)
    :vote => @count_vote(message.from, edit outbox)
    :append(append) => {
      answer = @follow(append)
      outbox.push(@message_to(message.from, answer))
      return true
    }
    :accepted(size) => if @role == :leader { @count_copy(message.from, size) }
    :refused(from) => if @role == :leader {
      outbox.push(@message_to(message.from, @append_from(from)))
    }
  }

  false
}

fn Node.enter_term(edit self, term: Term) {
  require term > @term

  @role = :follower
  @term = term
  @voted_for = none
  @peers = List.filled(@peers.size, Peer {})
}

fn Node.consider_vote(
  edit self,
  candidate: NodeId,
  theirs: LogEnd,
  edit outbox: List<Message<T>>,
) -> Bool {
  if @voted_for is some(chosen) and chosen != candidate { return false }
  ours = end_of(@log)
  if (theirs.term, theirs.size) < (ours.term, ours.size) { return false }

  @voted_for = candidate
  outbox.push(@message_to(candidate, :vote))
  true
}

fn Node.count_vote(edit self, voter: NodeId, edit outbox: List<Message<T>>) {
  if @role != :candidate { return }
  @peers[voter].has_voted = true
  if not @is_majority(@peers.count(peer => peer.has_voted)) { return }

  @role = :leader
  @propose(none, edit outbox)
}

// Makes this log match the leader's as far as the message goes, and returns the answer to send.
fn Node.follow(edit self, append: Append<T>) -> Body<T> {
  proved require every offset, entry in append.entries {
    at = append.after.size + offset
    at >= @committed or @log[at].term == entry.term
  }

  claim if rules.fits(append, old @log) { rules.is_merged(old @log, append, @log) }

  @role = :follower
  start = append.after.size
  if start > @log.size { return :refused(@log.size) }
  if end_of(@log[..start]) != append.after { return :refused(@committed) }

  // Entries are only dropped for a conflict. A late message may have fewer than the log does.
  for offset, entry in append.entries {
    at = start + offset
    if at < @log.size and @log[at].term != entry.term {
      if at < @committed {
        prove false  // No caller gets here.
        panic("a leader's log lacks a committed entry")
      }

      @log.truncate(at)
    }

    if at == @log.size { @log.push(entry) }
  }

  matched = start + append.entries.size
  @committed = max(@committed, min(append.committed, matched))
  :accepted(matched)
}

// Notes that a node has the leader's first `size` entries, and commits them if a majority does.
fn Node.count_copy(edit self, holder: NodeId, size: Size) {
  if size <= @peers[holder].matched { return }
  @peers[holder].matched = size

  // An earlier term's entry can still be overwritten though a majority has it (figure 8 in the Raft
  // paper), so it's only committed along with one from this term.
  if @log[size - 1].term == @term and @is_majority(@peers.count(peer => peer.matched >= size)) {
    @committed = max(@committed, size)
  }
}

fn Node.append_from(self, start: Size) -> Body<T> {
  :append(Append { after: end_of(@log[..start]), entries: @log[start..], committed: @committed })
}

fn end_of<T>(log: [Entry<T>]) -> LogEnd { LogEnd { term: log.last()?.term else 0, size: log.size } }

pub fn Node.is_majority(self, count: Int) -> Bool { count > @peers.size / 2 }

fn Node.message_to(self, to: NodeId, take body: Body<T>) -> Message<T> {
  Message { from: @id, to, term: @term, body }
}

fn Node.broadcast(self, body: Body<T>, edit outbox: List<Message<T>>) {
  for to in 0..@peers.size {
    if to != @id { outbox.push(@message_to(to, body)) }
  }
}
