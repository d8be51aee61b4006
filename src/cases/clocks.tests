// What the command prints when some of the nodes' clocks are wrong.
import server/scenarios
import /src/main { expect_table }

with scenarios

test "a leader whose clock is a year ahead for a minute skips nothing" {
  events = """
    2027-03-01 00:00 job digest skip 0 2 * * *
    2027-03-01 12:00 clock leader 1y
    2027-03-01 12:01 clock all 0s
    2027-03-03 12:00 end
    """
  output = """
    DUE               JOB     POLICY  FATE   COMMITTED            BY
    2027-03-01 02:00  digest  skip    fired  2027-03-01 02:00:04  bo
    2027-03-02 02:00  digest  skip    fired  2027-03-02 02:00:04  bo
    2027-03-03 02:00  digest  skip    fired  2027-03-03 02:00:04  bo

    3 due times: 3 fired, 0 fired late, 0 skipped, 0 pending
    """
  expect_table(events, output)
}

test "a leader whose clock is days behind holds nothing back" {
  events = """
    2027-03-01 00:00 job digest skip 0 2 * * *
    2027-03-01 12:00 clock leader -72h
    2027-03-05 12:00 end
    """
  output = """
    DUE               JOB     POLICY  FATE   COMMITTED            BY
    2027-03-01 02:00  digest  skip    fired  2027-03-01 02:00:04  bo
    2027-03-02 02:00  digest  skip    fired  2027-03-02 02:00:04  bo
    2027-03-03 02:00  digest  skip    fired  2027-03-03 02:00:04  bo
    2027-03-04 02:00  digest  skip    fired  2027-03-04 02:00:04  bo
    2027-03-05 02:00  digest  skip    fired  2027-03-05 02:00:04  bo

    5 due times: 5 fired, 0 fired late, 0 skipped, 0 pending
    """
  expect_table(events, output)
}

test "five nodes go by the middle clock" {
  events = """
    2027-03-01 00:00 job billing all 0 2 * * *
    2027-03-01 01:30 clock leader ada 1h
    2027-03-01 01:30 clock bo cy -1h
    2027-03-02 12:00 end
    """
  output = """
    DUE               JOB      POLICY  FATE   COMMITTED            BY
    2027-03-01 02:00  billing  all     fired  2027-03-01 02:00:03  di
    2027-03-02 02:00  billing  all     fired  2027-03-02 02:00:03  di

    2 due times: 2 fired, 0 fired late, 0 skipped, 0 pending
    """
  expect_table(events, output, nodes: "ada bo cy di ed")
}

test "a majority that's ahead is believed" {
  events = """
    2027-03-01 00:00 job digest skip 0 2 * * *
    2027-03-01 00:30 clock followers 1h
    2027-03-01 01:30 clock all 0s
    2027-03-02 12:00 end
    """
  output = """
    DUE               JOB     POLICY  FATE   COMMITTED            BY
    2027-03-01 02:00  digest  skip    fired  2027-03-01 01:00:04  bo
    2027-03-02 02:00  digest  skip    fired  2027-03-02 02:00:04  bo

    2 due times: 2 fired, 0 fired late, 0 skipped, 0 pending
    """
  expect_table(events, output)
}

test "with two of three nodes up, the slower clock holds the jobs back" {
  events = """
    2027-03-01 00:00 job digest skip 0 2 * * *
    2027-03-01 12:00 crash cy
    2027-03-01 12:00 clock ada -1h
    2027-03-02 02:30 end
    """
  output = """
    DUE               JOB     POLICY  FATE     COMMITTED            BY
    2027-03-01 02:00  digest  skip    fired    2027-03-01 02:00:04  bo
    2027-03-02 02:00  digest  skip    pending

    2 due times: 1 fired, 0 fired late, 0 skipped, 1 pending
    """
  expect_table(events, output)
}

test "after an outage with one slow clock, `latest` fires just once" {
  events = """
    2027-03-01 00:00 job backup latest 0 2 * * *
    2027-03-01 00:00 job digest skip 0 2 * * *
    2027-03-01 00:00 clock {each("ada", "cy")} -1890m
    2027-03-01 00:00 crash all
    2027-03-04 09:30 recover all
    2027-03-04 12:00 end
    """
  output = """
    DUE               JOB     POLICY  FATE        COMMITTED            BY
    2027-03-01 02:00  backup  latest  skipped     2027-03-04 09:30:21  cy
    2027-03-01 02:00  digest  skip    skipped     2027-03-04 09:30:21  cy
    2027-03-02 02:00  backup  latest  skipped     2027-03-04 09:30:21  cy
    2027-03-02 02:00  digest  skip    skipped     2027-03-04 09:30:21  cy
    2027-03-03 02:00  backup  latest  skipped     2027-03-04 09:30:21  cy
    2027-03-03 02:00  digest  skip    skipped     2027-03-04 09:30:21  cy
    2027-03-04 02:00  backup  latest  fired late  2027-03-04 09:30:21  cy
    2027-03-04 02:00  digest  skip    skipped     2027-03-04 09:30:21  cy

    8 due times: 0 fired, 1 fired late, 7 skipped, 0 pending
    """
  expect_table(events, output)
}

test "the clock of a node that's down has no say" {
  events = """
    2027-03-01 00:00 job digest skip 0 2 * * *
    2027-03-01 12:00 clock ada 48h
    2027-03-01 12:10 crash ada
    2027-03-01 12:20 clock cy 48h
    2027-03-01 12:30 clock all 0s
    2027-03-01 12:40 recover ada
    2027-03-02 01:00 end
    """
  output = """
    DUE               JOB     POLICY  FATE   COMMITTED            BY
    2027-03-01 02:00  digest  skip    fired  2027-03-01 02:00:04  bo

    1 due time: 1 fired, 0 fired late, 0 skipped, 0 pending
    """
  expect_table(events, output)
}

test "a run that fast clocks fire early can read `fired late`" {
  events = """
    2027-03-01 00:00 job billing all 0 2 * * *
    2027-03-01 01:00 clock all 48h
    2027-03-01 01:10 clock all 0s
    2027-03-01 01:20 policy billing skip
    2027-03-03 12:00 end
    """
  output = """
    DUE               JOB      POLICY  FATE        COMMITTED            BY
    2027-03-01 02:00  billing  all     fired late  2027-03-01 01:00:04  bo
    2027-03-02 02:00  billing  all     fired late  2027-03-01 01:00:04  bo
    2027-03-03 02:00  billing  skip    fired       2027-03-03 02:00:04  bo

    3 due times: 1 fired, 2 fired late, 0 skipped, 0 pending
    """
  expect_table(events, output)
}
