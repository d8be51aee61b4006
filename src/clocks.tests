fn Clocks.note_all(edit self, readings: [Minute?]) {
  for id, reading in readings { @note(id, minutes.start(reading else continue)) }
}

fn sure_time_of(readings: List<Minute?>) -> Minute? {
  var clocks = Clocks(readings.size)
  clocks.note_all(readings)
  clocks.sure_time()
}

test sure_time_of {
  [7]                   => 7
  [9, 7]                => 7
  [9, 5, 7]             => 7
  [9, 5, 8, 7]          => 7
  [9, 9, 7, 5, 5]       => 7
  [7, none]             => none
  [7, none, none]       => none
  [7, none, 7]          => 7
  [7, none, 9]          => none
  [7, 7, none, none]    => none
  [5, 7, 9, none]       => none
  [7, 7, 9, none]       => 7
  [7, 7, 7, none, none] => 7
}

test "in any order of answers, a time that's sure is the one that all the clocks give" (
  first: u8,
  others: List<u8>,
) {
  shown = ([first] + others).map(number => Minute(number % 8))
  expected = shown.sorted()[(shown.size - 1) / 2]
  var clocks = Clocks(shown.size)
  for id, minute in shown {
    expect (clocks.sure_time() else expected) == expected
    clocks.note(id, minutes.start(minute))
  }

  expect clocks.sure_time() == expected
}
