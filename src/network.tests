import ./scheduler { Message, Surroundings }

// Sends this many messages at time 0, each numbered by its term.
fn Network.send_many(edit self, from: NodeId, to: NodeId, count: Size) {
  now = Surroundings { elapsed: 0s, wall_clock: Moment.from_ms(0), requested: [] }
  for term in 0..count {
    @send(now.stamp(Message { from, to, term, body: :vote }, none), 0s)
  }
}

// Returns the numbers of the messages that arrive, in the order that they do.
fn Network.drain(edit self) -> List<Int> {
  var arrived = List<Int>(), last = 0s
  while @next_arrival() is some(at) {
    expect last <= at <= @longest_delay
    last = at
    if @deliver() is some(envelope) { arrived.push(envelope.message.term) }
  }

  arrived
}

test "a healthy network delivers everything once, though not in order" {
  var network = Network(2, random.new(1))
  network.send_many(0, 1, 100)
  arrived = network.drain()
  expect arrived.sorted() == List.filled_by(100, number => number) and not arrived.is_sorted()
}

fn arrivals_of_1000(loss: Percent, repeats: Percent) -> Int {
  var network = Network { ..Network(2, random.new(1)), loss, repeats }
  network.send_many(0, 1, 1000)
  network.drain().size
}

test "messages are lost and repeated at the rates that are set" {
  expect arrivals_of_1000(100, 0) == 0 and arrivals_of_1000(0, 100) == 2000
  expect 650 < arrivals_of_1000(30, 0) < 750
}

test "isolated nodes reach only each other, until the network heals" {
  (from, to) = (each(0..4), each(0..4))
  var network = Network(4, random.new(1))
  network.isolate([0, 1])
  network.isolate([2])
  network.send_many(from, to, 1)
  network.heal()
  expect network.drain().size == if from == to or max(from, to) == 1 { 1 } else { 0 }
  network.send_many(from, to, 1)
  expect network.drain().size == 1
}

test "a split cuts off what's already on its way" {
  var network = Network(2, random.new(1))
  network.send_many(0, 1, 1)
  network.isolate([0])
  expect network.drain().is_empty()
}
