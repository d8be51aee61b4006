// The printed table is compared with a model in whole_program.tests, and with examples in cases/.

fn pending_until(end: Str) -> Text {
  parsed = scenario.parse("""
    nodes a
    2027-03-01 00:00 crash all
    2027-03-01 00:00 job tick all * * * * *
    2027-03-01 {end} end
    """)
  records = unsettled_before(final_calendar(simulation.run(parsed, 1)), parsed.end)
  records.map(record => zone.format("%R", minutes.start(record.due))).join(" ")
}

test pending_until {
  "00:00"        => ""
  "00:00:00.001" => "00:00"
  "00:01"        => "00:00"
  "00:01:30"     => "00:00 00:01"
  "00:01:59.999" => "00:00 00:01"
}
