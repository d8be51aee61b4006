fn Clocks.note_all(edit self, readings: [Minute?]) {
  for id, reading in readings { @note(id, minutes.start(reading else continue)) }
}

fn sure_time_of(readings: List<Minute?>) -> Minute? {
  var clocks = Clocks(readings.size)
  clocks.note_all(readings)
  clocks.sure_time()
}

test sure_time_of {
  [7]                   => 7
  [9, 7]                => 7
  [9, 5, 7]             => 7
  [9, 5, 8, 7]          => 7
  [9, 9, 7, 5, 5]       => 7
  [7, none]             => none
  [7, none, none]       => none
  [7, none, 7]          => 7
  [7, none, 9]          => none
  [7, 7, none, none]    => none
  [5, 7, 9, none]       => none
  [7, 7, 9, none]       => 7
  [7, 7, 7, none, none] => 7
}

test "a time that's in doubt is put off for one round, and dropped if a clock is set back" {
  var clocks = Clocks(3)
  clocks.note_all([9, 7, none])
  expect clocks.confirmed_time() is none
  clocks.start_round()
  expect clocks.confirmed_time() is none

  second: Minute = each(6, 7, 8)
  clocks.note_all([9, second, none])
  expect clocks.confirmed_time() == if second >= 7 { 7 } else { none }
}

test "a time that was put off doesn't outlast a round with no majority" {
  var clocks = Clocks(3)
  clocks.note_all([9, 7, none])
  for _ in 0..2 { clocks.start_round() }
  clocks.note_all([9, 8, none])
  expect clocks.confirmed_time() is none
}

test "in any order of answers, a time that's sure is the one that all the clocks give" (
  first: u8,
  others: List<u8>,
) {
  shown = ([first] + others).map(number => Minute(number % 8))
  expected = shown.sorted()[(shown.size - 1) / 2]
  var clocks = Clocks(shown.size)
  for id, minute in shown {
    expect (clocks.sure_time() else expected) == expected
    clocks.note(id, minutes.start(minute))
  }

  expect clocks.sure_time() == expected
}
