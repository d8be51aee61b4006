// One scheduler: a Raft node, with a timer that wakes it, an agenda that follows its log, and a
// timekeeper that reads the clocks. While it leads, it logs what the planner chooses.
import random
import ./agenda { Agenda, longest_lag }
import ./calendar { Command }
import ./clocks { is_reading_of }
import ./job { Rule }
import ./minutes { Minute }
import ./planner
import ./raft { NodeId }
import ./raft_rules { carries_on, is_lawful, spares_committed, steps_join }
import ./replay { is_planned, replay, same_entries_replay_alike }
import ./timekeeper { Reading, Timekeeper }
import ./timer { Timer }

// A catch-up can be large, so logs and messages share one copy of it.
pub type Message = raft.Message<Frozen<Command>>
pub type Entry = raft.Entry<Frozen<Command>>
pub type Node = raft.Node<Frozen<Command>>

// A message as it travels, with what its sender's clocks showed.
pub data Envelope {
  message: Message,
  wall_clock: Moment,
  sent_at: Duration,    // on the sender's steady clock
  asked_at: Duration?,  // the `sent_at` of the message that led to this one, if any did
}

spec fn Envelope.is_answer_in(self, term: raft.Term) -> Bool {
  @message.term == term and @message.body is :accepted(_)
}

// What a scheduler can see, apart from its messages.
pub data Surroundings {
  elapsed: Duration,  // a steady clock for timers, which setting the wall clock doesn't move
  wall_clock: Moment,
  requested: [Rule],  // every rule that the operator has asked for so far, in order
}

// Wraps a message that a scheduler sends now, on being woken or on hearing another.
pub fn Surroundings.stamp(self, take message: Message, heard: Envelope?) -> Envelope {
  Envelope { message, wall_clock: @wall_clock, sent_at: @elapsed, asked_at: heard?.sent_at }
}

pub type Scheduler {
  pub readonly node: Node,
  pub readonly timer: Timer,  // This says when to call `wake`.

  // The result of the first `applied` entries of the log, which are all committed.
  agenda: Agenda = Agenda(),
  applied: Size = 0,
  // The followers that have answered since this leader's last heartbeat.
  in_touch: Set<NodeId> = Set(),
  pub readonly timekeeper: Timekeeper,
}
  claim @timekeeper.clocks.readings.size == @node.peers.size
  claim @applied <= @node.committed and identical(replay(@node.log, @applied), @agenda.calendar)

  // No entry is applied twice, so a failover costs no more for the log being long.
  claim every method { @applied >= old @applied }

  // Each settlement that a leader logs is the plan for all of the entries before it.
  claim every method {
    if @node.role == :leader {
      every at in old @node.log.size..@node.log.size { is_planned(@node.log, at) }
    }
  }

// Makes a scheduler that starts at 0 on the steady clock.
pub fn Scheduler.new(id: NodeId, node_count: Size, take rng: random.Rng) -> Scheduler {
  var scheduler = Scheduler {
    node: raft.Node<Frozen<Command>>(id, node_count),
    timer: Timer(rng),
    timekeeper: Timekeeper(node_count),
  }

  scheduler.set_timer(0s)
  scheduler
}

// Starts again after a crash, with what Raft had saved. The calendar only depends on the committed
// entries, so it's kept as their snapshot.
pub fn Scheduler.restart(edit self, elapsed: Duration) {
  claim is_lawful(old @node, none, @node, [])

  @node.restart()
  @in_touch.clear()
  @timekeeper = Timekeeper(@node.peers.size)
  @set_timer(elapsed)
}

pub fn Scheduler.wake(edit self, now: Surroundings, edit outbox: List<Message>) {
  claim (old outbox).is_prefix_of(outbox)
  claim is_lawful(old @node, none, @node, outbox[old outbox.size..])
  claim if @node.log.size > old @node.log.size { @node.peers.size == 1 }
  claim if @is_leader() {
    settles_by_clocks(@node.log, old @node.log.size, @timekeeper)
  }

  claim identical(@timekeeper.clocks, old @timekeeper.clocks) or @knows_only_own_clock(now)

  if @is_leader() and @timer.has_reminder() {
    @timer.clear_reminder()
    @remind_silent_nodes(edit outbox)
  } else {
    @start_round(now, edit outbox)
  }
}

// A node that recovered just after the heartbeat passed it would otherwise be taken as silent, and
// leave the start of a catch-up to a slower clock.
fn Scheduler.remind_silent_nodes(self, edit outbox: List<Message>) {
  require @is_leader()
  claim (old outbox).is_prefix_of(outbox)
  claim is_lawful(@node, none, @node, outbox[old outbox.size..])

  if not @timekeeper.has_run_in_doubt(@agenda) { return }
  for id, reading in @timekeeper.clocks.readings {
    if reading is none { @node.repeat_heartbeat(id, edit outbox) }
  }
}

// Sends a heartbeat, or stands for election.
fn Scheduler.start_round(edit self, now: Surroundings, edit outbox: List<Message>) {
  claim (old outbox).is_prefix_of(outbox)
  claim is_lawful(old @node, none, @node, outbox[old outbox.size..])
  claim @in_touch.is_empty()

  // It forgets every other node's clock, so one that's down or cut off has no say.
  claim @knows_only_own_clock(now)

  // A heartbeat loses no run that was put off, and a new leader starts with none.
  claim if (old self).is_leader() {
    @timekeeper.waits.carry_on_from(old @timekeeper.waits)
  } else {
    @timekeeper.waits.is_empty()
  }

  claim if @node.log.size > old @node.log.size { @node.peers.size == 1 }
  claim if @is_free_to_log() { @has_nothing_to_log(now) and @leaves_little_to_search() }
  claim if @is_leader() {
    settles_by_clocks(@node.log, old @node.log.size, @timekeeper)
  }

  @in_touch.clear()
  if @is_leader() {
    @node.send_heartbeat(edit outbox)
  } else {
    @timekeeper = Timekeeper(@node.peers.size)
    @node.start_election(edit outbox)
  }

  @timekeeper.start_round(@own_reading(now))
  @set_timer(now.elapsed)
  @work(now, edit outbox)
}

pub fn Scheduler.receive(
  edit self,
  envelope: Envelope,
  now: Surroundings,
  edit outbox: List<Message>,
) {
  proved require spares_committed(@node, envelope.message)
  claim (old outbox).is_prefix_of(outbox)
  claim is_lawful(old @node, envelope.message, @node, outbox[old outbox.size..])

  // A node counts as in touch only for its answer in this term, which a leader has been in since
  // it last woke.
  claim every id in @in_touch {
    (old @in_touch).has(id) or id == envelope.message.from and envelope.is_answer_in(@node.term)
  }

  claim if @node.role != :follower { @node.term == old @node.term }
  claim if envelope.is_answer_in(@node.term) { @in_touch.has(envelope.message.from) }

  // Such an answer, if it's news, gives a reading of its sender's clock and of this node's. Nothing
  // else changes what's known of the clocks.
  claim if envelope.is_answer_in(@node.term)
      and envelope.asked_at is some(asked_at)
      and (old @timekeeper.clocks).is_news(envelope.message.from, asked_at, now.elapsed) {
    every id, reading in @timekeeper.clocks.readings {
      if id == @node.id {
        is_reading_of(reading, now.wall_clock)
      } else if id == envelope.message.from {
        is_reading_of(reading, envelope.wall_clock)
      } else {
        reading == (old @timekeeper.clocks.readings)[id]
      }
    }
  } else {
    @timekeeper.clocks.readings == old @timekeeper.clocks.readings
  }

  // A leader logs a command only when it's in touch with a majority.
  claim if @is_leader() and not @has_majority_in_touch() {
    every at in old @node.log.size..@node.log.size { @node.log[at].command is none }
  }

  claim if @is_free_to_log() { @has_nothing_to_log(now) and @leaves_little_to_search() }
  claim if @is_leader() {
    settles_by_clocks(@node.log, old @node.log.size, @timekeeper)
  }

  message = envelope.message
  was_leader = @is_leader()
  puts_off_election = @node.receive(message, edit outbox)

  // The applied entries were committed, so the message has left them alone.
  proof same_entries_replay_alike(old @node.log, @node.log, @applied)
  if puts_off_election or @is_leader() != was_leader { @set_timer(now.elapsed) }
  if message.term == @node.term and message.body is :accepted(_) {
    @in_touch.add(message.from)

    // This answer may have committed a run, which then mustn't be put off again.
    @apply_committed()
    theirs = Reading { node: message.from, clock: envelope.wall_clock }
    @timekeeper.hear(theirs, @own_reading(now), envelope.asked_at, now.elapsed, edit @agenda)
  }

  spec middle = @node
  spec sent = outbox.size
  @work(now, edit outbox)
  proof steps_join(old @node, message, middle, @node, outbox[old outbox.size..sent], outbox[sent..])

  // Before `work`, a leader logged at most its first entry. The proof is slow without this.
  prove if @is_leader() {
    every at in old @node.log.size..middle.log.size { @node.log[at].command is none }
  }

  if @is_leader() and @timekeeper.has_run_in_doubt(@agenda) { @timer.set_reminder(now.elapsed) }
}

pub fn Scheduler.is_leader(self) -> Bool { @node.role == :leader }

spec fn Scheduler.has_majority_in_touch(self) -> Bool {
  2 * (@in_touch.size + 1) > @node.peers.size
}

spec fn Scheduler.knows_only_own_clock(self, now: Surroundings) -> Bool {
  every id, reading in @timekeeper.clocks.readings {
    if id == @node.id { is_reading_of(reading, now.wall_clock) } else { reading is none }
  }
}

// Says that this is a leader with a majority in touch, and with nothing in flight but rules.
spec fn Scheduler.is_free_to_log(self) -> Bool {
  @node.role == :leader and @has_majority_in_touch() and planner.has_only_rules_in_flight(@node)
}

spec fn Scheduler.has_nothing_to_log(self, now: Surroundings) -> Bool {
  planner.overlooks_nothing(@node, now.requested, @timekeeper, @agenda.calendar)
}

// Says that a node with only this log, such as the next leader, would have at most a day to search
// for each job's due times, however long ago the last one was.
spec fn Scheduler.leaves_little_to_search(self) -> Bool {
  @node.committed < @node.log.size or every _, job in @agenda.calendar.jobs {
    every time: Minute {
      if @timekeeper.calls_for(time) { time <= job.passed + longest_lag }
    }
  }
}

// Says that each settlement from position `first` on goes up to just the schedulers' time, or
// to that of a wait that's over. So no run is decided early, and none that's due in that minute is
// taken as missed.
pub spec fn settles_by_clocks(log: [Entry], first: Size, timekeeper: Timekeeper) -> Bool {
  every at in first..log.size {
    if log[at].command is some(command) and command is :settle(settlement) {
      timekeeper.calls_for(settlement.through)
    }
  }
}

fn Scheduler.set_timer(edit self, elapsed: Duration) {
  if @is_leader() { @timer.set_heartbeat(elapsed) } else { @timer.set_election(elapsed) }
}

fn Scheduler.own_reading(self, now: Surroundings) -> Reading {
  Reading { node: @node.id, clock: now.wall_clock }
}

// Applies what's newly committed, and logs what comes next if this node leads. That may be rules
// and then a settlement.
fn Scheduler.work(edit self, now: Surroundings, edit outbox: List<Message>) {
  claim (old outbox).is_prefix_of(outbox)
  claim carries_on(old @node, @node, outbox[old outbox.size..])
  claim if @node.log.size > old @node.log.size { @has_majority_in_touch() }
  claim if @is_free_to_log() { @has_nothing_to_log(now) and @leaves_little_to_search() }
  claim if @is_leader() {
    settles_by_clocks(@node.log, old @node.log.size, @timekeeper)
  }

  loop {
    // However many entries it logs, they add up to one lawful step.
    invariant carries_on(old @node, @node, outbox[old outbox.size..])

    // What's known of the clocks doesn't change while it logs.
    invariant settles_by_clocks(@node.log, old @node.log.size, @timekeeper)

    @apply_committed()
    if not @may_log() { return }
    command = planner.next_command(@node, now.requested, @timekeeper, edit @agenda) else return
    spec middle = @node
    spec sent = outbox.size
    @node.propose(Frozen.of(command), edit outbox)

    // The entries that the new one was planned from are unchanged.
    proof same_entries_replay_alike(middle.log, @node.log, middle.log.size)
    proof steps_join(old @node, none, middle, @node, outbox[old outbox.size..sent], outbox[sent..])
  }
}

inline fn Scheduler.apply_committed(edit self) {
  while @applied < @node.committed { @apply_next() }
}

fn Scheduler.apply_next(edit self) {
  require @applied < @node.committed

  if @node.log[@applied].command is some(command) { @agenda.apply(command) }
  @applied += 1
}

// A leader needs a fresh answer from a majority. Otherwise one that's cut off would log a run as on
// time, and that could be committed after the outage, even for a job whose policy is to skip.
fn Scheduler.may_log(self) -> Bool {
  claim result == (@node.role == :leader and @has_majority_in_touch())

  @is_leader() and @node.is_majority(@in_touch.size + 1)
}
