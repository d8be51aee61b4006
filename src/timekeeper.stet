// What a leader knows of the time. This keeps two things in step, which mustn't be confused:
// - A *doubt* is about this round's readings, in `clocks`. A silent node could still make their
//   time later. It's a reason to ask that node again, and the next heartbeat forgets it.
// - A *wait* is about a run that was put off, in `waits`. It begins with a doubt, or behind another
//   wait, and keeps that moment's time through later rounds, even those that nobody answers.
import ./agenda { Agenda }
import ./clocks { Clocks }
import ./minutes { Minute }
import ./raft { NodeId }
import ./waits { Waits }

// What one node's wall clock showed.
pub data Reading { node: NodeId, clock: Moment }

pub type Timekeeper { pub readonly clocks: Clocks, pub readonly waits: Waits = Waits() }

// Says that a leader is to settle up to `minute`: the schedulers' time, or that of a wait that's
// over.
pub spec fn Timekeeper.calls_for(self, minute: Minute) -> Bool { @waits.call_for(@clocks, minute) }

pub fn Timekeeper.new(node_count: Size) -> Timekeeper { Timekeeper { clocks: Clocks(node_count) } }

// Forgets the last round's readings, but not the waits.
pub fn Timekeeper.start_round(edit self, own: Reading) {
  @clocks.start_round()
  @clocks.note(own.node, own.clock)
  @waits.start_round()
}

// Takes in a follower's answer to a message from `asked_at`. That and `now` are on the steady
// clock.
pub fn Timekeeper.hear(
  edit self,
  theirs: Reading,
  own: Reading,
  asked_at: Duration?,
  now: Duration,
  edit agenda: Agenda,
) {
  // This is first, or an answer that comes after an outage could still decide a wait from before
  // it.
  if not @waits.is_empty() { @waits.forget_outages(now) }

  // The readings are next, since they may start or end a wait.
  if asked_at is some(asked) and @clocks.is_news(theirs.node, asked, now) {
    @clocks.note_answer(theirs.node, asked, theirs.clock)
    @clocks.note(own.node, own.clock)
    if not @waits.is_empty() {
      @waits.note(theirs.node, theirs.clock, now)
      @waits.note(own.node, own.clock, now)
    }
  }

  if @has_new_minute(agenda) or not @waits.is_empty() { @review_waits(now, edit agenda) }
}

// Starts a wait if a run needs one, and only then ends those that are over. That's because a run
// that's just held behind another may have a sure time, and then its own wait is over at once.
fn Timekeeper.review_waits(edit self, now: Duration, edit agenda: Agenda) {
  if @waits.time_to_put_off(@clocks) is some(time) {
    if agenda.needs_settlement(time) {
      @waits.put_off(time, @clocks, now)
    } else {
      agenda.mark_quiet(time)
    }
  }

  // A wait that has nothing left to settle mustn't hold up the later ones.
  @waits.forget_through(agenda.quiet_through)
  @waits.decide(@clocks)
}

// Returns true if a majority's clocks are past the quiet minutes. Most heartbeats bring no new one,
// and this is quicker than working out the schedulers' time.
pub fn Timekeeper.has_new_minute(self, agenda: Agenda) -> Bool {
  @clocks.has_majority_at(agenda.quiet_through + 1)
}

// Returns true if this round's time is in doubt, and a run that's due by then isn't committed yet.
// That run's wait may be over already.
pub fn Timekeeper.has_run_in_doubt(self, agenda: Agenda) -> Bool {
  @has_new_minute(agenda) and @clocks.time_in_doubt() is some(time) and agenda.has_run_by(time)
}
