// What the command prints for jobs that go by local time, or move to another zone.
import server/scenarios
import /src/main { expect_output, expect_refusal, expect_table }

with scenarios

test "a fixed time that the clocks jump over is due at the jump, and no other is" {
  events = """
    2027-03-13 00:00 job billing skip 30 2 * * * in America/New_York
    2027-03-13 00:00 job sweep all 0,30 2,3 14 3 * in America/New_York
    2027-03-13 00:00 job poll all */30 2 * * * in America/New_York
    2027-03-13 00:00 job noon all 0 12 14 * *
    2027-03-15 12:00 end
    """
  output = """
    DUE               LOCAL                    JOB      POLICY  FATE   COMMITTED            BY
    2027-03-13 07:00  2027-03-13 02:00 -05:00  poll     all     fired  2027-03-13 07:00:04  bo
    2027-03-13 07:30  2027-03-13 02:30 -05:00  billing  skip    fired  2027-03-13 07:30:04  bo
    2027-03-13 07:30  2027-03-13 02:30 -05:00  poll     all     fired  2027-03-13 07:30:04  bo
    2027-03-14 07:00  2027-03-14 03:00 -04:00  billing  skip    fired  2027-03-14 07:00:04  bo
    2027-03-14 07:00  2027-03-14 03:00 -04:00  sweep    all     fired  2027-03-14 07:00:04  bo
    2027-03-14 07:30  2027-03-14 03:30 -04:00  sweep    all     fired  2027-03-14 07:30:04  bo
    2027-03-14 12:00  2027-03-14 12:00 +00:00  noon     all     fired  2027-03-14 12:00:04  bo
    2027-03-15 06:00  2027-03-15 02:00 -04:00  poll     all     fired  2027-03-15 06:00:04  bo
    2027-03-15 06:30  2027-03-15 02:30 -04:00  billing  skip    fired  2027-03-15 06:30:04  bo
    2027-03-15 06:30  2027-03-15 02:30 -04:00  poll     all     fired  2027-03-15 06:30:04  bo

    10 due times: 10 fired, 0 fired late, 0 skipped, 0 pending
    """
  expect_table(events, output)
}

test "in a repeated hour, a fixed time is due once and any other twice" {
  events = """
    2027-10-31 00:00 job billing all 30 2 * * * in Europe/Berlin
    2027-10-31 00:00 job poll skip 30 * * * * in Europe/Berlin
    2027-10-31 01:10 policy billing latest
    2027-10-31 01:10 policy poll all
    2027-10-31 01:10 job newer all 30 2,3 * * * in Europe/Berlin
    2027-10-31 03:00 end
    """
  output = """
    DUE               LOCAL                    JOB      POLICY  FATE   COMMITTED            BY
    2027-10-31 00:30  2027-10-31 02:30 +02:00  billing  all     fired  2027-10-31 00:30:04  bo
    2027-10-31 00:30  2027-10-31 02:30 +02:00  poll     skip    fired  2027-10-31 00:30:04  bo
    2027-10-31 01:30  2027-10-31 02:30 +01:00  poll     all     fired  2027-10-31 01:30:04  bo
    2027-10-31 02:30  2027-10-31 03:30 +01:00  newer    all     fired  2027-10-31 02:30:04  bo
    2027-10-31 02:30  2027-10-31 03:30 +01:00  poll     all     fired  2027-10-31 02:30:04  bo

    5 due times: 5 fired, 0 fired late, 0 skipped, 0 pending
    """
  expect_table(events, output)
}

test "the day that counts is the named time's, even if the jump crosses midnight" {
  events = """
    2027-03-27 00:00 job saturday all 30 23 * * 6 in America/Nuuk
    2027-03-27 00:00 job sunday all 30 23 * * 0 in America/Nuuk
    2027-03-27 00:00 job weekly all @weekly in Asia/Kathmandu
    2027-03-29 12:00 end
    """
  output = """
    DUE               LOCAL                    JOB       POLICY  FATE   COMMITTED            BY
    2027-03-27 18:15  2027-03-28 00:00 +05:45  weekly    all     fired  2027-03-27 18:15:04  bo
    2027-03-28 01:00  2027-03-28 00:00 -01:00  saturday  all     fired  2027-03-28 01:00:04  bo
    2027-03-29 00:30  2027-03-28 23:30 -01:00  sunday    all     fired  2027-03-29 00:30:04  bo

    3 due times: 3 fired, 0 fired late, 0 skipped, 0 pending
    """
  expect_table(events, output)
}

test "a `job` line starts afresh, and without `in` means UTC" {
  events = """
    2027-03-01 00:00 job billing all 0 7 * * *
    2027-03-01 00:00 job digest all 0 2 * * * in Europe/Berlin
    2027-03-01 05:00 job billing all 0 2 * * * in America/New_York
    2027-03-01 05:00 job digest all 0 2 * * *
    2027-03-02 03:00 end
    """
  output = """
    DUE               LOCAL                    JOB      POLICY  FATE   COMMITTED            BY
    2027-03-01 01:00  2027-03-01 02:00 +01:00  digest   all     fired  2027-03-01 01:00:04  bo
    2027-03-01 07:00  2027-03-01 02:00 -05:00  billing  all     fired  2027-03-01 07:00:04  bo
    2027-03-02 02:00  2027-03-02 02:00 +00:00  digest   all     fired  2027-03-02 02:00:04  bo

    3 due times: 3 fired, 0 fired late, 0 skipped, 0 pending
    """
  expect_table(events, output)
}

test "an unknown zone is refused by its name and line" {
  input = """
    nodes ada bo cy
    2027-03-01 00:00 job billing all 0 2 * * * in Europe/Atlantis
    2027-03-02 00:00 end
    """
  expect_refusal(input, "line 2: there's no zone named `Europe/Atlantis`")
}

test "a local date may be in the year 10000" {
  input = """
    nodes ada
    9999-12-31 00:00 crash all
    9999-12-31 00:00 job party all 0 2 * 1 sat in Asia/Tokyo
    9999-12-31 23:59 end
    """
  output = """
    DUE               LOCAL                     JOB    POLICY  FATE     COMMITTED  BY
    9999-12-31 17:00  10000-01-01 02:00 +09:00  party  all     pending

    1 due time: 0 fired, 0 fired late, 0 skipped, 1 pending
    """
  expect_output(input, output)
}

test "going west repeats no time, however many changes follow" {
  events = """
    2027-03-01 00:00 job billing all 0 2 * * *
    2027-03-01 03:00 zone billing America/New_York
    2027-03-01 04:00 policy billing skip
    2027-03-01 05:00 zone billing America/Chicago
    2027-03-02 12:00 end
    """
  output = """
    DUE               LOCAL                    JOB      POLICY  FATE   COMMITTED            BY
    2027-03-01 02:00  2027-03-01 02:00 +00:00  billing  all     fired  2027-03-01 02:00:04  bo
    2027-03-02 08:00  2027-03-02 02:00 -06:00  billing  skip    fired  2027-03-02 08:00:04  bo

    2 due times: 2 fired, 0 fired late, 0 skipped, 0 pending
    """
  expect_table(events, output)
}

test "going east over a time makes it due once, but not in a job's first minute" {
  events = """
    2027-03-01 00:00 job billing skip 0 2 * * * in America/New_York
    2027-03-01 00:00 job fresh all 0 2 * * *
    2027-03-01 00:00 zone fresh Asia/Tokyo
    2027-03-01 05:00:30 zone billing Europe/Berlin
    2027-03-02 12:00 end
    """
  output = """
    DUE               LOCAL                    JOB      POLICY  FATE   COMMITTED            BY
    2027-03-01 05:01  2027-03-01 06:01 +01:00  billing  skip    fired  2027-03-01 05:01:04  bo
    2027-03-01 17:00  2027-03-02 02:00 +09:00  fresh    all     fired  2027-03-01 17:00:04  bo
    2027-03-02 01:00  2027-03-02 02:00 +01:00  billing  skip    fired  2027-03-02 01:00:04  bo

    3 due times: 3 fired, 0 fired late, 0 skipped, 0 pending
    """
  expect_table(events, output)
}

test "a move in an outage starts at its date, and pending rows show it too" {
  events = """
    2027-03-13 00:00 crash all
    2027-03-13 00:00 job backup latest 30 2 * * * in America/New_York
    2027-03-13 00:00 job digest skip 30 2 * * * in America/New_York
    2027-03-14 05:00 zone digest Europe/Berlin
    2027-03-14 09:30 recover all
    2027-03-14 12:00 crash all
    2027-03-14 13:00 zone backup Asia/Tokyo
    2027-03-15 12:00 end
    """
  output = """
    DUE               LOCAL                    JOB     POLICY  FATE        COMMITTED            BY
    2027-03-13 07:30  2027-03-13 02:30 -05:00  backup  latest  skipped     2027-03-14 09:30:21  cy
    2027-03-13 07:30  2027-03-13 02:30 -05:00  digest  skip    skipped     2027-03-14 09:30:21  cy
    2027-03-14 05:00  2027-03-14 06:00 +01:00  digest  skip    skipped     2027-03-14 09:30:21  cy
    2027-03-14 07:00  2027-03-14 03:00 -04:00  backup  latest  fired late  2027-03-14 09:30:21  cy
    2027-03-14 17:30  2027-03-15 02:30 +09:00  backup  latest  pending
    2027-03-15 01:30  2027-03-15 02:30 +01:00  digest  skip    pending

    6 due times: 0 fired, 1 fired late, 3 skipped, 2 pending
    """
  expect_table(events, output)
}

test "moves that fast clocks put off to one minute count as one, and change no earlier row" {
  events = """
    2027-03-01 00:00 job billing all 0 2,5 * * *
    2027-03-01 00:30 clock all 1h
    2027-03-01 01:10 clock all 0s
    2027-03-01 01:20 zone billing Asia/Tokyo
    2027-03-01 01:40 zone billing Europe/Berlin
    2027-03-01 12:00 end
    """
  output = """
    DUE               LOCAL                    JOB      POLICY  FATE   COMMITTED            BY
    2027-03-01 02:00  2027-03-01 02:00 +00:00  billing  all     fired  2027-03-01 01:00:04  bo
    2027-03-01 04:00  2027-03-01 05:00 +01:00  billing  all     fired  2027-03-01 04:00:04  bo

    2 due times: 2 fired, 0 fired late, 0 skipped, 0 pending
    """
  expect_table(events, output)
}
