// Raft's rules, as what one step may do to a node and what it may send. They're only for proofs.
// In each, `heard` is the message that the node was given, if there was one.
import ./raft { Append, Body, Entry, LogEnd, Message, Node }

pub spec fn is_new<T: Copy + Owned>(node: Node<T>) -> Bool {
  node.role == :follower and node.voted_for is none and node.log.size == 0
}

pub spec fn is_lawful<T: Copy + Owned>(
  before: Node<T>,
  heard: Message<T>?,
  after: Node<T>,
  sent: [Message<T>],
) -> Bool {
  after.id == before.id
    and after.peers.size == before.peers.size
    and after.term >= before.term
    and votes_lawfully(before, heard, after)
    and takes_role_lawfully(before, after)
    and counts_lawfully(before, heard, after)
    and logs_lawfully(before, heard, after)
    and commits_lawfully(before, heard, after)
    and every message in sent { may_send(before, heard, after, message) }
}

// A node votes once in a term: for itself, or for a candidate whose log is as recent as its own.
pub spec fn votes_lawfully<T: Copy + Owned>(
  before: Node<T>,
  heard: Message<T>?,
  after: Node<T>,
) -> Bool {
  if after.term == before.term and before.voted_for is not none {
    return after.voted_for == before.voted_for
  }

  chosen = after.voted_for else return true
  if after.term > before.term and after.role != :follower { return chosen == after.id }
  said(heard, chosen, after.term) is some(:ask_for_vote(theirs))
    and is_as_recent(theirs, last_term(before.log), before.log.size)
}

// A follower only stands in a new term, and a leader never stands again in its own.
pub spec fn takes_role_lawfully<T: Copy + Owned>(before: Node<T>, after: Node<T>) -> Bool {
  if after.role == :follower { return true }
  if after.term > before.term { return after.voted_for == after.id }
  before.role == :candidate or before.role == :leader == after.role
}

// A candidate or a leader only counts the votes and copies that it was told of in this term.
pub spec fn counts_lawfully<T: Copy + Owned>(
  before: Node<T>,
  heard: Message<T>?,
  after: Node<T>,
) -> Bool {
  if after.role == :follower { return true }
  every id, peer in after.peers {
    had = if after.term == before.term { before.peers.get(id) } else { none }
    news = said(heard, id, after.term)
    (not peer.has_voted or (had?.has_voted else false) or id == after.id or news is some(:vote))
      and peer.matched >= (had?.matched else 0)
      and (peer.matched == (had?.matched else 0)
        or after.role == :leader and id == after.id and peer.matched <= after.log.size
        or news is some(:accepted(size)) and peer.matched == size)
  }
}

// A leader only adds entries of its own term, starting as soon as it's elected. Any other node's
// log changes only by an append that fits it.
pub spec fn logs_lawfully<T: Copy + Owned>(
  before: Node<T>,
  heard: Message<T>?,
  after: Node<T>,
) -> Bool {
  if after.role == :leader {
    return agree(before.log, after.log, before.log.size)
      and (after.log.size > before.log.size or before.role == :leader and before.term == after.term)
      and every at in before.log.size..after.log.size { after.log[at].term == after.term }
  }

  if append_taken(before, heard, after) is some(append) {
    is_merged(before.log, append, after.log)
  } else {
    identical(after.log, before.log)
  }
}

// A leader commits up to an entry of its own term that a majority has. A follower takes its word,
// as far as their logs are known to match.
pub spec fn commits_lawfully<T: Copy + Owned>(
  before: Node<T>,
  heard: Message<T>?,
  after: Node<T>,
) -> Bool {
  if after.committed <= before.committed { return true }
  if after.role == :leader {
    return holds(after.log, after.term, after.committed)
      and 2 * after.peers.count(peer => peer.matched >= after.committed) > after.peers.size
  }

  append_taken(before, heard, after) is some(append)
    and after.committed <= min(append.committed, reach(append))
}

// A message tells the truth about its sender.
pub spec fn may_send<T: Copy + Owned>(
  before: Node<T>,
  heard: Message<T>?,
  after: Node<T>,
  message: Message<T>,
) -> Bool {
  if message.from != after.id or message.term != after.term { return false }
  match message.body {
    :ask_for_vote(end) => after.role == :candidate and is_end_of(end, after.log)
    :vote => after.voted_for == message.to
    :append(append) => after.role == :leader
      and is_part_of(append, after.log)
      and append.committed <= after.committed
    :accepted(size) => append_taken(before, heard, after) is some(append) and size == reach(append)
    :refused(_) => true
  }
}

// Says that the message, unless it's out of date, doesn't contradict what the node has committed.
pub spec fn spares_committed<T: Copy + Owned>(node: Node<T>, message: Message<T>) -> Bool {
  :append(append) = message.body else return true
  message.term < node.term or every at in append.after.size..min(reach(append), node.committed) {
    holds(node.log, append.entries[at - append.after.size].term, at + 1)
  }
}

// What the message says, if it's from this node in this term.
pub spec fn said<T>(heard: Message<T>?, from: Int, term: Int) -> Body<T>? {
  message = try heard
  if message.from == from and message.term == term { message.body } else { none }
}

// The append that a follower heard, if it's from the current term and fits onto its log.
pub spec fn append_taken<T: Copy + Owned>(
  before: Node<T>,
  heard: Message<T>?,
  after: Node<T>,
) -> Append<T>? {
  message = try heard
  :append(append) = message.body else return none
  is_taken = after.role == :follower and message.term == after.term and fits(append, before.log)
  if is_taken { append } else { none }
}

// A log that has all of the append's entries stays as it is. Any other then ends with them.
pub spec fn is_merged<T>(before: [Entry<T>], append: Append<T>, after: [Entry<T>]) -> Bool {
  start = append.after.size
  if every at in start..reach(append) { holds(before, append.entries[at - start].term, at + 1) } {
    return identical(after, before)
  }

  after.size == reach(append) and agree(before, after, start) and every at in start..reach(append) {
    entry = append.entries[at - start]
    identical(after[at], entry)
      or holds(before, entry.term, at + 1) and identical(after[at], before[at])
  }
}

// The size of a log that ends with the append's entries.
pub spec fn reach<T>(append: Append<T>) -> Int { append.after.size + append.entries.size }

pub spec fn fits<T>(append: Append<T>, log: [Entry<T>]) -> Bool {
  if append.after.size == 0 { return append.after.term == 0 }
  holds(log, append.after.term, append.after.size)
}

pub spec fn is_part_of<T>(append: Append<T>, log: [Entry<T>]) -> Bool {
  fits(append, log) and reach(append) <= log.size and every at in append.after.size..reach(append) {
    identical(log[at], append.entries[at - append.after.size])
  }
}

// Says that the log's first `size` entries end with one from this term.
pub spec fn holds<T>(log: [Entry<T>], term: Int, size: Int) -> Bool {
  0 < size <= log.size and log[size - 1].term == term
}

// Says that both logs have at least `size` entries, and that those are the same.
pub spec fn agree<T>(a: [Entry<T>], b: [Entry<T>], size: Int) -> Bool {
  size <= a.size and size <= b.size and every at in 0..size { identical(a[at], b[at]) }
}

pub spec fn last_term<T>(log: [Entry<T>]) -> Int {
  if log.size == 0 { 0 } else { log[log.size - 1].term }
}

pub spec fn is_end_of<T>(end: LogEnd, log: [Entry<T>]) -> Bool {
  end.term == last_term(log) and end.size == log.size
}

pub spec fn is_as_recent(end: LogEnd, term: Int, size: Int) -> Bool {
  end.term > term or end.term == term and end.size >= size
}

// Says that a node has done nothing, or has only gone on leading in the same term.
pub spec fn carries_on<T: Copy + Owned>(
  before: Node<T>,
  after: Node<T>,
  sent: [Message<T>],
) -> Bool {
  if before.role != :leader { return identical(after, before) and sent.size == 0 }
  after.role == :leader
    and after.term == before.term
    and after.committed >= before.committed
    and is_lawful(before, none, after, sent)
}

// A step, along with whatever a leader logs straight after it, is a step too.
pub proof fn steps_join<T: Copy + Owned>(
  before: Node<T>,
  heard: Message<T>?,
  middle: Node<T>,
  after: Node<T>,
  first: [Message<T>],
  second: [Message<T>],
) {
  require is_lawful(before, heard, middle, first), carries_on(middle, after, second)
  claim is_lawful(before, heard, after, first + second)

  if middle.role == :leader {
    prove votes_lawfully(before, heard, after)
    prove commits_lawfully(before, heard, after)
  }
}
