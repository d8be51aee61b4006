// What a leader knows of the nodes' clocks, and the schedulers' time that this gives: the latest
// minute that the clocks of a majority of all the nodes have reached.
import ./minutes { Minute, in_micros }
import ./raft { NodeId }

// A clock may have been corrected while its reading was on the way, so one that takes longer than
// this doesn't count. A candidate waits no longer for its votes, so any network that can elect a
// leader can tell it the time.
pub const longest_round_trip = 30s

// A round lasts from one heartbeat to the next, and only its own readings count in it.
pub type Clocks {
  pub readonly readings: List<Minute?>,  // by node, and none for one that's been silent
  // When each node's newest reading was asked for, on the leader's steady clock.
  pub readonly last_asked: List<Duration>,
  ceiling: Minute = minutes.earliest,  // This saves counting the readings at a later minute.
}
  claim every reading in @readings {
    if reading is some(shown) { shown <= @ceiling }
  }

pub spec fn is_reading_of(reading: Minute?, clock: Moment) -> Bool {
  reading is some(minute) and in_micros(minute) <= clock.micros() < in_micros(minute + 1)
}

// Says that the clocks of a majority of all the nodes were seen to have reached `minute`.
pub spec fn Clocks.have_reached(self, minute: Int) -> Bool {
  2 * @readings.count(reading => reading is some(shown) and shown >= minute) > @readings.size
}

pub spec fn Clocks.is_time(self, minute: Minute) -> Bool {
  @have_reached(minute) and not @have_reached(minute + 1)
}

// Says that the silent nodes' answers could still make the time later than `minute`.
pub spec fn Clocks.could_pass(self, minute: Minute) -> Bool {
  2 * @readings.count(reading => reading is none or reading is some(shown) and shown > minute)
    > @readings.size
}

pub fn Clocks.new(node_count: Size) -> Clocks {
  Clocks { readings: List.filled(node_count, none), last_asked: List.filled(node_count, 0s) }
}

// Returns true if an answer that comes `now` is neither too late nor overtaken by a newer one.
pub fn Clocks.is_news(self, from: NodeId, asked_at: Duration, now: Duration) -> Bool {
  asked_at >= @last_asked[from] and now - asked_at <= longest_round_trip
}

pub fn Clocks.note_answer(edit self, from: NodeId, asked_at: Duration, clock: Moment) {
  @last_asked[from] = asked_at
  @note(from, clock)
}

pub fn Clocks.note(edit self, id: NodeId, clock: Moment) {
  minute = minutes.containing(clock)
  @readings[id] = minute
  @ceiling = max(@ceiling, minute)
}

pub fn Clocks.start_round(edit self) {
  claim every reading in @readings { reading is none }

  for edit reading in @readings { reading = none }
  @ceiling = minutes.earliest
}

// The schedulers' time, once no further answer could change it. Going by the first majority to
// answer would let a slow clock split a catch-up in two, and `latest` would fire in each.
pub fn Clocks.sure_time(self) -> Minute? {
  claim every minute: Minute {
    (result == minute) == (@is_time(minute) and not @could_pass(minute))
  }

  time = try @time()
  if @is_in_doubt(time) { none } else { time }
}

// The schedulers' time so far, if the silent nodes' answers could still make it later.
pub fn Clocks.time_in_doubt(self) -> Minute? {
  time = try @time()
  if @is_in_doubt(time) { time } else { none }
}

// The schedulers' time by the readings so far, or none if they're from no majority.
pub fn Clocks.time(self) -> Minute? {
  claim every minute: Minute { (result == minute) == @is_time(minute) }

  var time: Minute = minutes.earliest
  if not @has_majority_at(time) { return none }
  while @has_majority_at(time + 1) {
    invariant @have_reached(time)

    time = @first_reading_after(time) else panic("a majority's clocks are later")
  }

  time
}

fn Clocks.first_reading_after(self, minute: Minute) -> Minute? {
  claim every reading in @readings {
    if reading is some(shown) and shown > minute { result is some(next) and next <= shown }
  }

  var first: Minute? = none
  for reading in @readings {
    if reading is some(shown) and shown > minute { first = min(shown, first else shown) }
  }

  first
}

pub fn Clocks.has_majority_at(self, minute: Int) -> Bool {
  claim result == @have_reached(minute)

  if minute > @ceiling { return false }
  @readings.count(reading => reading is some(shown) and shown >= minute) > @readings.size / 2
}

fn Clocks.is_in_doubt(self, time: Minute) -> Bool {
  @readings.count(reading => not (reading is some(shown) and shown <= time)) > @readings.size / 2
}
