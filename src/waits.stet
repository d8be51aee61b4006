// The runs that a leader has put off, because a silent node's clock could still change the
// schedulers' time. Each is decided by the time at which its wait began, however that wait ends.
import ./clocks { Clocks }
import ./minutes { Minute }
import ./raft { NodeId }

// A leader that hears from no majority for longer than this has had an outage.
const longest_wait = 60s

// How many rounds a wait has seen, where each heartbeat starts a new one.
pub type Stage =
  | first_round   // It only ends once no silent node could change its time.
  | second_round  // A majority's answers end it, and can't make its time later.
  | later_round   // No majority ended it in time. One still can, and can make its time later.
  | decided       // It's over, and is only left to be logged.

table after_heartbeat(stage: Stage) -> Stage {
  :first_round                  => :second_round
  :second_round or :later_round => :later_round
  :decided                      => :decided
}

pub data Wait {
  began: Duration,  // on the leader's steady clock
  clocks: Clocks,   // what they showed then, as far as the answers so far tell
  minute: Minute,   // the schedulers' time that this gives
  stage: Stage = :first_round,
}

pub type Waits { pub readonly all: List<Wait> = [] }
  claim every wait in @all { wait.clocks.have_reached(wait.minute) }

// Says that a leader is to settle up to `minute`. A majority's clocks show that they've reached it,
// and no earlier run is still waiting. It's either the schedulers' time, whatever the silent nodes
// would say, or that of a wait that's over.
pub spec fn Waits.call_for(self, clocks: Clocks, minute: Minute) -> Bool {
  clocks.have_reached(minute)
    and (every wait in @all { wait.stage == :decided or wait.minute >= minute })
    and (clocks.is_time(minute) and not clocks.could_pass(minute)
      or any wait in @all { wait.stage == :decided and wait.minute == minute })
}

// Says that these are the same waits, and that each has now seen a heartbeat.
pub spec fn Waits.carry_on_from(self, earlier: Waits) -> Bool {
  @all.size == earlier.all.size and every at, wait in earlier.all {
    identical(@all[at], Wait { ..wait, stage: after_heartbeat(wait.stage) })
  }
}

// Says that the wait goes on, for the same minute or a later one.
pub spec fn Waits.still_include(self, wait: Wait) -> Bool {
  any kept in @all { kept.began == wait.began and kept.minute >= wait.minute }
}

pub fn Waits.new() -> Waits { Waits {} }

pub fn Waits.is_empty(self) -> Bool { @all.is_empty() }

// The schedulers' time, if runs up to it have to wait: either it's in doubt, or they're behind
// others.
pub fn Waits.time_to_put_off(self, clocks: Clocks) -> Minute? {
  if @all.any(wait => wait.stage != :decided) { clocks.time() } else { clocks.time_in_doubt() }
}

pub fn Waits.put_off(edit self, minute: Minute, clocks: Clocks, now: Duration) {
  proved require clocks.is_time(minute)

  if @all.all(wait => wait.minute != minute) { @all.push(Wait { began: now, clocks, minute }) }
}

pub fn Waits.start_round(edit self) {
  for edit wait in @all { wait.stage = after_heartbeat(wait.stage) }
}

pub fn Waits.forget_outages(edit self, now: Duration) {
  claim every wait in old @all {
    if now - wait.began <= 60s { @still_include(wait) }
  }

  claim every wait in @all { wait.stage == :decided or now - wait.began <= 60s }

  @all.retain(wait => wait.stage == :decided or now - wait.began <= longest_wait)
}

pub fn Waits.forget_through(edit self, settled: Minute) {
  @all.retain(wait => wait.minute > settled)
}

// Takes in a reading that has come `now`. If it shows that the schedulers' time has gone back to an
// earlier minute, the runs aren't due yet after all.
pub fn Waits.note(edit self, id: NodeId, clock: Moment, now: Duration) {
  claim every wait in old @all {
    if clock.micros() >= minutes.in_micros(wait.minute) { @still_include(wait) }
  }

  for edit wait in @all {
    if wait.stage != :decided { wait.note(id, clock, now) }
  }

  prove every at, wait in old @all {
    @all[at].began == wait.began
      and @all[at].minute == wait.minute
      and (clock.micros() < minutes.in_micros(wait.minute)
        or @all[at].clocks.have_reached(wait.minute))
  }

  @all.retain(wait => wait.clocks.has_majority_at(wait.minute))
}

// Updates what this node's clock counts as having shown when the wait began.
fn Wait.note(edit self, id: NodeId, clock: Moment, now: Duration) {
  claim if (old @clocks).have_reached(@minute) and clock.micros() >= minutes.in_micros(@minute) {
    @clocks.have_reached(@minute)
  }

  match @clocks.readings[id] {
    // It was silent then, so its clock counts without the time that has passed since.
    none => @clocks.note(id, clock - (now - @began))

    // Any other counts as it was, unless it has been set back.
    some(shown) => if minutes.containing(clock) < shown { @clocks.note(id, clock) }
  }
}

// Ends each wait that has had its answers, or has seen a heartbeat. Only this round's readings can
// bear out a minute, since a clock may have been corrected.
pub fn Waits.decide(edit self, clocks: Clocks) {
  claim every wait in old @all { @still_include(wait) }

  // A wait that has seen a heartbeat is over as soon as a majority's clocks are that far on.
  claim every wait in @all {
    if wait.stage != :first_round and clocks.have_reached(wait.minute) { wait.stage == :decided }
  }

  for edit wait in @all {
    if wait.stage == :decided { continue }

    // The answers may show that the time was later. That's too late at the heartbeat which ends the
    // wait, where a fate would otherwise depend on which answer came first.
    if wait.stage != :second_round
        and wait.clocks.time() is some(time)
        and clocks.has_majority_at(time) {
      wait.minute = time
    }

    is_over = wait.stage != :first_round or wait.clocks.sure_time() is not none
    if is_over and clocks.has_majority_at(wait.minute) { wait.stage = :decided }
  }
}

// The first minute later than `after` that a leader is to settle up to.
pub fn Waits.next_time(self, clocks: Clocks, after: Minute) -> Minute? {
  claim if result is some(next) { next > after and @call_for(clocks, next) }
  claim every minute: Minute {
    if minute > after and @call_for(clocks, minute) { result is some(next) and next <= minute }
  }

  // No run that was put off is passed over, which would make it late.
  claim every wait in @all {
    if result is some(next) { wait.minute <= after or wait.minute >= next }
  }

  sure = clocks.sure_time()
  var first: Minute? = if sure is some(time) and time > after { time } else { none }
  for at, wait in @all {
    invariant if first is some(next) {
      next > after
        and (sure == next or any done in @all { done.stage == :decided and done.minute == next })
    }

    invariant if sure is some(time) and time > after { first is some(next) and next <= time }
    invariant every done in @all[..at] {
      if done.stage == :decided and done.minute > after {
        first is some(next) and next <= done.minute
      }
    }

    if wait.stage == :decided and wait.minute > after {
      first = min(wait.minute, first else wait.minute)
    }
  }

  next = try first
  is_held = @all.any(wait => wait.stage != :decided and wait.minute < next)
  if is_held or not clocks.has_majority_at(next) { none } else { next }
}
