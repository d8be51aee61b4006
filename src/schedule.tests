import random
import tasks
import ./minutes { Minute }

// Some forms of each of cron's five fields. Together, they give schedules that are due every
// minute, once in decades, and never.
const forms: List<List<Text>> = [
  ["*", "0", "*/7", "5-20/3,59"],
  ["*", "0", "9-17", "23"],
  ["*", "?", "1", "29", "31", "L", "*/12", "*/28", "1-31"],
  ["*", "2", "feb", "12", "*/6", "jun-aug"],
  ["*", "?", "7", "mon-fri", "*/7", "5L", "1#1", "1#5", "0-6"],
]

// Draws a schedule that a scenario would accept.
fn draw_schedule(edit rng: random.Rng) -> Schedule {
  loop {
    var fields = List<Text>()
    for choices in forms { fields.push(choices[rng.below(choices.size)]) }
    schedule = Schedule.parse(fields.join(" "))
    if not schedule.is_never_due() { return schedule }
  }
}

fn draw_midnight(edit rng: random.Rng) -> Minute {
  minutes.containing(Moment.epoch() + rng.between(-40_000, 80_000) * 24h)
}

test "searching a day is quick, however seldom the schedule is due" (seed: Int) {
  var rng = random.new(seed)
  schedule = draw_schedule(edit rng)
  midnight = draw_midnight(edit rng)
  _ = tasks.isolated(limits: tasks.Limits { cpu: :total(50ms) }, () => {
    List.filled_by(24 * 60, minute => schedule.is_due(midnight + minute))
  })
}

test "a schedule is due just when the library says that the whole of it is" (seed: Int) {
  var rng = random.new(seed)
  schedule = draw_schedule(edit rng)
  after = minutes.start(draw_midnight(edit rng))
  due = minutes.containing(schedule.cron.next(utc, after) else panic("it's due some time"))
  expect schedule.is_due(due)

  // Most of these differ from a due time in only one or two fields.
  for step in [1, 60, 24 * 60, 28 * 24 * 60] {
    for minute in due - 3 * step..=due + 3 * step by step {
      expect schedule.is_due(minute) == schedule.cron.fires_exactly_at(utc, minutes.start(minute))
    }
  }
}

test "a word is due when the fields that it stands for are" {
  (word, fields) = each(
    ("@hourly", "0 * * * *"),
    ("@daily", "0 0 * * *"),
    ("@weekly", "0 0 * * 0"),
    ("@monthly", "0 0 1 * *"),
    ("@yearly", "0 0 1 1 *"),
  )
  (short, long) = (Schedule.parse(word), Schedule.parse(fields))
  for minute in 0..32 * 24 * 60 by 30 { expect short.is_due(minute) == long.is_due(minute) }
}

// The library rewrites a schedule's fields, so this checks that it keeps what they begin with.
test "a schedule is fixed-time unless its minute or its hour begins with *" {
  fields = ["*", "*/1", "*/7", "*/7,5", "*,5", "5,*", "5,*/7", "0/1", "0-23", "0-23/2", "0"]
  (minute, hour) = (each(fields), each(fields))
  expect Schedule.parse("{minute} {hour} * * *").is_fixed_time
    == (minute[0] != '*' and hour[0] != '*')
}

test "every word but @hourly is fixed-time" {
  word = each("@hourly", "@daily", "@midnight", "@weekly", "@monthly", "@yearly", "@annually")
  expect Schedule.parse(word).is_fixed_time == (word != "@hourly")
}
