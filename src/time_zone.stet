// What a zone's clock shows in each minute, by the copy of IANA's rules that's built in.
import time
import tzdata
import zone
import ./minutes { LocalMinute, Minute, Offset, max_offset }

// Before this year, some offsets had seconds.
pub const first_year = 1973

// A zone's offset from one minute on, until the next stretch.
data Stretch { from: Minute, offset: Offset }

// The stretches are listed up to the year 9999, so that a proof can see that a clock only jumps
// between them. That makes thousands, so all copies of a zone share one list.
pub type TimeZone { name: Text, stretches: Frozen<List<Stretch>> }
  claim are_in_order(@stretches)

spec fn are_in_order(stretches: [Stretch]) -> Bool {
  opaque
  stretches.first()?.from == minutes.earliest and every j in 0..stretches.size {
    every i in 0..j { stretches[i].from < stretches[j].from }
  }
}

// Comparing two logs needn't go through the lists.
pub TimeZone is Equal {
  fn equals(self, other: TimeZone) -> Bool { @name == other.name }
}

pub fn TimeZone.utc() -> TimeZone {
  claim every minute: Minute { result.local(minute) == minute }

  TimeZone { name: "UTC", stretches: Frozen.of([Stretch { from: minutes.earliest, offset: 0 }]) }
}

// Finds a zone by its exact IANA name. It's right from a month before `first_year`, since a job
// that starts in that year goes by how far the clock had been before.
pub fn TimeZone.find(name: Str) -> TimeZone? {
  rules = try tzdata.load(name)
  var at = time.Date { year: first_year - 1, month: 12, day: 1 }.start_of_day()
  var stretches: List<Stretch> = [Stretch { from: minutes.earliest, offset: offset_at(rules, at) }]
  while rules.next_change(at) is some(change) {
    at = change
    from = minutes.first_from(at)
    if from <= stretches[stretches.size - 1].from { panic("each change is in a later minute") }
    stretches.push(Stretch { from, offset: offset_at(rules, at) })
  }

  TimeZone { name, stretches: Frozen.of(stretches) }
}

fn offset_at(rules: zone.Zone, at: Moment) -> Offset {
  seconds = rules.offset_at(at).seconds
  if seconds % 60 != 0 { panic("offsets have been whole minutes since January 1972") }
  seconds / 60
}

fn TimeZone.stretch_at(self, minute: Minute) -> Stretch {
  claim never panics
  claim result.from <= minute

  @stretches[@stretches.partition_point(stretch => stretch.from <= minute) - 1]
}

pub fn TimeZone.local(self, minute: Minute) -> LocalMinute { minute + @stretch_at(minute).offset }

// The latest time that the clock shows from `first` to `last`, both included.
pub fn TimeZone.furthest(self, first: Minute, last: Minute) -> LocalMinute {
  require first <= last
  claim never panics
  claim terminates
  claim every minute: Minute {
    if first <= minute <= last { @local(minute) <= result }
  }

  claim any minute: Minute { first <= minute <= last and @local(minute) == result }

  // Only the end of an earlier stretch can be further on, and only that of a recent one.
  var furthest = @local(last), searched_from = @stretch_at(last).from
  while searched_from > first and searched_from + max_offset > furthest {
    invariant searched_from <= last
    invariant every minute: Minute {
      if searched_from <= minute <= last { @local(minute) <= furthest }
    }

    decreases searched_from - first

    furthest = max(furthest, @local(searched_from - 1))
    searched_from = @stretch_at(searched_from - 1).from
  }

  furthest
}

// Shows the local time with its offset, as in 2027-03-14 03:00 -04:00.
pub fn TimeZone.format(self, minute: Minute) -> Text {
  local = @local(minute)
  (moment, years_later) = minutes.look_alike(local)
  year = time.date(moment).year + years_later
  "{year.zero_pad(4)}-{zone.format("%m-%d %R", moment)} {format_offset(local - minute)}"
}

fn format_offset(offset: Offset) -> Text {
  sign = if offset < 0 { "-" } else { "+" }
  "{sign}{(offset.abs() / 60).zero_pad(2)}:{(offset.abs() % 60).zero_pad(2)}"
}
