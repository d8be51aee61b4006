// A simulated network, which delays, reorders, loses and repeats messages, and can be split.
import random
import ./raft { NodeId }
import ./scenario { Percent }
import ./scheduler { Message }

type Packet { arrives_at: Duration, message: Message }

pub type Network {
  pub loss: Percent = 0,
  pub repeats: Percent = 0,
  pub longest_delay: Duration = 50ms,
  rng: random.Rng,
  in_flight: Heap<Packet> = Heap(),

  // Nodes can only talk within their group. All are in group 0 until some are isolated.
  groups: List<Int>,
  last_group: Int = 0,
}

pub spec fn Network.is_carrying(self, message: Message) -> Bool {
  any packet in @in_flight.items() { identical(packet.message, message) }
}

pub fn Network.new(node_count: Size, take rng: random.Rng) -> Network {
  Network { rng, groups: List.filled(node_count, 0) }
}

// Lets these nodes talk to each other, and to no others.
pub fn Network.isolate(edit self, nodes: [NodeId]) {
  @last_group += 1
  for node in nodes { @groups[node] = @last_group }
}

pub fn Network.heal(edit self) {
  for edit group in @groups { group = 0 }
}

pub fn Network.send(edit self, take message: Message, now: Duration) {
  // The network never makes up a message or changes one.
  claim every other: Message {
    if @is_carrying(other) { (old self).is_carrying(other) or identical(other, message) }
  }

  if not @can_carry(message) { return }
  if @happens(@repeats) { @send_copy(message, now) }
  @send_copy(message, now)
}

pub fn Network.next_arrival(self) -> Duration? { @in_flight.peek()?.arrives_at }

// Takes the message that arrives next. Returns none if a split has cut it off on its way.
pub fn Network.deliver(edit self) -> Message? {
  claim if result is some(message) { (old self).is_carrying(message) }
  claim every message: Message {
    if @is_carrying(message) { (old self).is_carrying(message) }
  }

  packet = @in_flight.pop(arrives_before) else panic("no message is in flight")
  if @can_carry(packet.message) { packet.message } else { none }
}

fn Network.send_copy(edit self, take message: Message, now: Duration) {
  if @happens(@loss) { return }
  delay = @rng.between(0, @longest_delay.ms()) * 1ms
  @in_flight.push(Packet { arrives_at: now + delay, message }, arrives_before)
}

fn Network.can_carry(self, message: Message) -> Bool {
  @groups[message.from] == @groups[message.to]
}

fn Network.happens(edit self, chance: Percent) -> Bool { @rng.below(100) < chance }

fn arrives_before(a: Packet, b: Packet) -> Bool { a.arrives_at < b.arrives_at }
