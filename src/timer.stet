// When a scheduler next acts of its own accord. All times here are on its steady clock.
import random

const heartbeat_interval = 5s
const least_election_timeout = 15s  // Each timeout is drawn from this up to twice as long.

// A round starts with a leader's heartbeat, or with another node's election. Between two
// heartbeats, a leader can also ask for a reminder.
pub type Timer {
  next_round_at: Duration = 0s,
  pub readonly wake_at: Duration = 0s,  // for the reminder if there is one, or else for that round
  rng: random.Rng,
}

pub fn Timer.new(take rng: random.Rng) -> Timer { Timer { rng } }

pub fn Timer.set_heartbeat(edit self, now: Duration) { @set_next_round(now + heartbeat_interval) }

pub fn Timer.set_election(edit self, now: Duration) {
  timeout = least_election_timeout + @rng.below(least_election_timeout.ms()) * 1ms
  @set_next_round(now + timeout)
}

fn Timer.set_next_round(edit self, at: Duration) {
  @next_round_at = at
  @clear_reminder()
}

// Asks to be woken halfway between two heartbeats, unless that time has come already.
pub fn Timer.set_reminder(edit self, now: Duration) {
  halfway = @next_round_at - heartbeat_interval / 2
  if now < halfway { @wake_at = halfway }
}

pub fn Timer.has_reminder(self) -> Bool { @wake_at < @next_round_at }

pub fn Timer.clear_reminder(edit self) { @wake_at = @next_round_at }
