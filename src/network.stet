// A simulated network, which delays, reorders, loses and repeats messages, and can be split.
import random
import ./raft { NodeId }
import ./scenario { Percent }
import ./scheduler { Envelope }

type Packet { arrives_at: Duration, envelope: Envelope }

pub type Network {
  pub loss: Percent = 0,
  pub repeats: Percent = 0,
  pub longest_delay: Duration = 50ms,
  rng: random.Rng,
  in_flight: Heap<Packet> = Heap(),

  // Nodes can only talk within their group. All are in group 0 until some are isolated.
  groups: List<Int>,
  last_group: Int = 0,
}

pub spec fn Network.is_carrying(self, envelope: Envelope) -> Bool {
  any packet in @in_flight.items() { identical(packet.envelope, envelope) }
}

pub fn Network.new(node_count: Size, take rng: random.Rng) -> Network {
  Network { rng, groups: List.filled(node_count, 0) }
}

// Lets these nodes talk to each other, and to no others.
pub fn Network.isolate(edit self, nodes: [NodeId]) {
  @last_group += 1
  for node in nodes { @groups[node] = @last_group }
}

pub fn Network.heal(edit self) {
  for edit group in @groups { group = 0 }
}

pub fn Network.send(edit self, take envelope: Envelope, now: Duration) {
  // The network never makes up a message or changes one.
  claim every other: Envelope {
    if @is_carrying(other) { (old self).is_carrying(other) or identical(other, envelope) }
  }

  if not @can_carry(envelope) { return }
  if @happens(@repeats) { @send_copy(envelope, now) }
  @send_copy(envelope, now)
}

pub fn Network.next_arrival(self) -> Duration? { @in_flight.peek()?.arrives_at }

// Takes the message that arrives next. Returns none if a split has cut it off on its way.
pub fn Network.deliver(edit self) -> Envelope? {
  claim if result is some(envelope) { (old self).is_carrying(envelope) }
  claim every envelope: Envelope {
    if @is_carrying(envelope) { (old self).is_carrying(envelope) }
  }

  packet = @in_flight.pop(arrives_before) else panic("no message is in flight")
  if @can_carry(packet.envelope) { packet.envelope } else { none }
}

fn Network.send_copy(edit self, take envelope: Envelope, now: Duration) {
  if @happens(@loss) { return }
  delay = @rng.between(0, @longest_delay.ms()) * 1ms
  @in_flight.push(Packet { arrives_at: now + delay, envelope }, arrives_before)
}

fn Network.can_carry(self, envelope: Envelope) -> Bool {
  @groups[envelope.message.from] == @groups[envelope.message.to]
}

fn Network.happens(edit self, chance: Percent) -> Bool { @rng.below(100) < chance }

fn arrives_before(a: Packet, b: Packet) -> Bool { a.arrives_at < b.arrives_at }
